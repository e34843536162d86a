// The details below the floor plan.
import ../editor
import ./close_up { CloseUp }
import ./pieces { Pieces }
import ./waits { Waits }

pub view Report() {
  live service = editor.survey.service

  <div class="report">
    <section class="panel" aria-labelledby="waits-heading">
      <h2 id="waits-heading">"Each seat's wait"</h2>
      if @service is some(service) { <Waits service={service}/> } else { <Pending/> }
    </section>
    <section class="panel" aria-labelledby="bend-heading">
      <h2 id="bend-heading">"Plates on the tightest bend"</h2>
      if @service is some(service) {
        <CloseUp belt={editor.plan.belt} service={service}/>
      } else {
        <Pending/>
      }
    </section>
    <section class="panel" aria-labelledby="pieces-heading">
      <h2 id="pieces-heading">"Pieces of track"</h2>
      if @service is not none and editor.survey.chain is some(chain) {
        <Pieces chain={chain} route={editor.plan.route}/>
      } else {
        <Pending/>
      }
    </section>
  </div>
}

view Pending() {
  <p class="pending muted">"This is worked out once the layout is accepted."</p>
}
