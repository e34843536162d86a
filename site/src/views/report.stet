// The details below the floor plan.
import ../editor
import ./waits { Waits }

pub view Report() {
  <div class="report">
    <section class="panel" aria-labelledby="waits-heading">
      <h2 id="waits-heading">"Each seat's wait"</h2>
      if editor.survey.service is some(service) { <Waits service={service}/> } else { <Rejected/> }
    </section>
  </div>
}

view Rejected() {
  <p class="muted">"This comes back once the layout is accepted."</p>
}
