// The row of figures above the floor plan.
import ../editor
import ../rules/service { Service }
import ../words

pub view Figures() {
  <dl class="figures">
    if editor.survey.chain() is some(chain) {
      <Figure
        id="links"
        name="Chain links"
        figure={chain.links.with_commas()}
        note={words.chain_mm(chain.length())}
      />
    } else {
      <Figure id="links" name="Chain links"/>
    }
    if editor.survey.service() is some(service) {
      <ServiceFigures service={service}/>
    } else {
      <Figure id="spacing" name="Plate spacing"/>
      <Figure id="seats" name="Seats"/>
      <Figure id="wait" name="Longest wait"/>
      <Figure id="laps" name="Laps per plate"/>
    }
  </dl>
}

view ServiceFigures(service: Service) {
  live belt = editor.plan.belt
  live shortest = service.spread?.shortest else service.pitch
  live longest = service.spread?.longest else service.pitch

  <Figure
    id="spacing"
    name="Plate spacing"
    figure={words.chain_mm(@shortest * @belt.link.units)}
    note="{words.links_apart(@shortest, @longest)} · {service.plates.size.with_noun("plate")}"
  />
  <Figure
    id="seats"
    name="Seats"
    figure="{service.seats.size}"
    note="{editor.plan.counter.seat_width.with_commas()} mm each"
  />
  if service.longest_wait() is some(wait) {
    <Figure id="wait" name="Longest wait" figure={words.clock(wait)} note="from the kitchen"/>
  } else {
    <Figure id="wait" name="Longest wait"/>
  }
  <Figure
    id="laps"
    name="Laps per plate"
    figure={service.laps.with_commas()}
    note="{words.clock(service.lap_seconds)} a lap"
  />
}

view Figure(id: HtmlName, name: Str, figure: Str = "–", note: Str = "") {
  <div id={id}>
    <dt>{name}</dt>
    <dd class="figure">{figure}</dd>
    <dd class="note">{note}</dd>
  </div>
}
