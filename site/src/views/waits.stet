// Each seat's wait from the kitchen.
import fields
import extra/data_table
import ../rules/belt { Belt }
import ../rules/service { Service }
import ../words
import ./seats { wait_hue }

data Row { seat: Int, distance: Int, wait: Int }
Row is fields.Fields

// This is more seats than the largest room could hold.
const one_page = 2000

pub view Waits(belt: Belt, service: Service) {
  var query = data_table.Query { page_size: one_page }
  live rows = service.seats.map(it => Row { seat: it.number, distance: it.distance, wait: it.wait })
  live longest = service.longest_wait() else 0
  live columns = [
    data_table.column("seat", "Seat", numeric: true),
    data_table.column("distance", "From kitchen", numeric: true),
    data_table.column("wait", "Wait"),
  ]
  live table =
    data_table.table(@rows, row => "{row.seat}", @columns, @query, on.query: @query = value)

  if service.mean_wait() is some(mean) {
    <p id="mean-wait">"A plate takes {words.clock(mean)} on average to come from the kitchen."</p>
  }
  if service.spread is some(spread) {
    <p id="plate-wait">"A diner waits up to {words.clock(spread.wait(belt))} between plates."</p>
  }
  <data_table.Table
    id="waits"
    class="schedule"
    table={@table}
    label="Waits"
    empty="There are no seats."
    cards={false}
  >
    view cell(row, field) {
      match field {
        "seat" => "{row.seat}"
        "distance" => "{words.metres(row.distance)}"
        else => <Wait seconds={row.wait} longest={@longest}/>
      }
    }
  </data_table.Table>
}

view Wait(seconds: Int, longest: Int) {
  <span class="wait">
    <span>{words.clock(seconds)}</span>
    <span
      class="bar"
      style.width="{100 * seconds / max(longest, 1)}%"
      style.background-color="oklch(0.78 0.12 {wait_hue(seconds, longest)})"
    ></span>
  </span>
}
