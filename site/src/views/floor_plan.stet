// The room as seen from above.
import ../editor
import ./fixtures { KitchenArea, PillarBlock }
import ./scenery { Belt, Counter, FaultMarkers, Floor }
import ./seats { Seats }

pub view FloorPlan() {
  live room = editor.plan.room

  // Labels and handles are measured in these, so that they look the same size in any room.
  live unit = max(@room.width, @room.depth * 3 / 2) / 100
  live margin = 100 + 3 * @unit

  <svg
    id="plan"
    class.rejected={editor.survey.service is none}
    viewBox="{-@margin} {-@margin} {@room.width + 2 * @margin} {@room.depth + 2 * @margin}"
    font-size={@unit * 3 / 2}
    role="group"
    aria-label="Floor plan"
  >
    <Floor room={@room}/>
    <Counter survey={editor.survey}/>
    <KitchenArea kitchen={@room.kitchen}/>
    if editor.survey.service is some(service) { <Seats service={service}/> }
    for index, pillar in @room.pillars key index { <PillarBlock index={index} pillar={pillar}/> }
    <Belt survey={editor.survey}/>
    <FaultMarkers survey={editor.survey}/>
  </svg>
}
