// The bends and straights that a fitter would order, in the order of their letters.
import fields
import extra/data_table
import ../rules/chain { Chain }
import ../rules/plan { Loop, corner_name }
import ../words

data Piece { name: Text, detail: Text, length: Int }
Piece is fields.Fields

fn list_pieces(chain: Chain, route: Loop) -> List<Piece> {
  var pieces = List<Piece>()
  for index, leg in chain.track.legs {
    if not leg.bend.is_straight() {
      pieces.push(Piece {
        name: "Bend {corner_name(index)}",
        detail: words.arc(leg.bend),
        length: chain.bends[index],
      })
    }

    detail = if index == route.take_up { "Take-up" } else { "" }
    pieces.push(Piece {
      name: "Straight {route.straight_name(index)}",
      detail,
      length: chain.straights[index],
    })
  }

  pieces
}

pub view Pieces(chain: Chain, route: Loop) {
  var query = data_table.Query { page_size: 100 }
  live pieces = list_pieces(chain, route)
  live columns = [
    data_table.column("name", "Piece"),
    data_table.column("detail", "Detail", sortable: false),
    data_table.column("length", "Length, mm", numeric: true),
  ]
  live table =
    data_table.table(@pieces, piece => piece.name, @columns, @query, on.query: @query = value)

  <p id="total">
    "These add up to {words.chain_mm(chain.length())}, or {chain.links.with_commas()} links"
    " of {words.chain_mm(chain.link.units)}."
  </p>
  <data_table.Table id="pieces" class="schedule" table={@table} label="Pieces" cards={false}>
    view cell(piece, field) {
      match field {
        "length" => "{words.chain_figure(piece.length)}"
        else => "{@table.cell_text(piece, field)}"
      }
    }
  </data_table.Table>
}
