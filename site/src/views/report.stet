// The details below the floor plan.
import page
import ../editor
import ./close_up { CloseUp }
import ./pieces { Pieces }
import ./waits { Waits }

pub view Report() {
  var least_height = 0.0

  // If the report shrank in the middle of a drag, the page might scroll under the pointer.
  task hold_height {
    restart on editor.is_dragging

    @least_height = if editor.is_dragging { page.rect(".report")?.height else 0.0 } else { 0.0 }
  }

  <div class="report" style.min-height="{@least_height}px">
    if editor.survey.service() is some(service) {
      <section class="panel" aria-labelledby="waits-heading">
        <h2 id="waits-heading">"Each seat's wait"</h2>
        <Waits belt={editor.plan.belt} service={service}/>
      </section>
      <section class="panel" aria-labelledby="bend-heading">
        <h2 id="bend-heading">"Plates on the tightest bend"</h2>
        <CloseUp belt={editor.plan.belt} service={service}/>
      </section>
      <section class="panel" aria-labelledby="pieces-heading">
        <h2 id="pieces-heading">"Pieces of track"</h2>
        <Pieces chain={service.chain} route={editor.plan.route}/>
      </section>
    } else {
      <p class="pending muted">
        "Waits, plate spacing and pieces of track are listed here once the layout is accepted."
      </p>
    }
  </div>
}
