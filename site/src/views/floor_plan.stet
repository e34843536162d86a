// The room as seen from above.
import ../editor
import ./dishes { Dishes }
import ./fixtures { Doorway, KitchenArea, PillarBlock }
import ./handles { Handles, Straights, TakeUp }
import ./plates { Plates }
import ./scenery { Aisles, Belt, Counter, FaultMarkers, Floor }
import ./seats { Seats }
import ./viewport { Viewport }

pub view FloorPlan() {
  <Viewport><Drawing/></Viewport>
}

view Drawing() {
  live room = editor.plan.room

  // Labels and handles are measured in these, so that they look the same size in any room.
  live unit = max(@room.width, @room.depth * 3 / 2) / 100
  live margin = 100 + 3 * @unit

  <svg
    id="plan"
    class.rejected={not editor.survey.is_accepted()}
    viewBox="{-@margin} {-@margin} {@room.width + 2 * @margin} {@room.depth + 2 * @margin}"
    font-size={@unit * 3 / 2}
    role="group"
    aria-label="Floor plan"
  >
    <g role="presentation" on.click={viewport.click_floor()}>
      <Floor room={@room}/>
      if editor.survey.service() is some(service) and not service.walkable.is_empty() {
        <Aisles walkable={service.walkable} width={@room.aisle}/>
      }
      <Counter survey={editor.survey}/>
    </g>
    <KitchenArea kitchen={@room.kitchen}/>
    for index, door in @room.doors key index { <Doorway index={index} door={door} room={@room}/> }
    if editor.survey.service() is some(service) {
      <Seats survey={editor.survey} service={service} unit={@unit}/>
    }
    <TakeUp survey={editor.survey} unit={@unit}/>
    <Belt survey={editor.survey}/>
    <Dishes plate={editor.plan.belt.plate}/>
    if editor.survey.service() is some(service) {
      <Plates plan={editor.plan} service={service}/>
    }
    <Straights survey={editor.survey}/>
    for index, pillar in @room.pillars key index { <PillarBlock index={index} pillar={pillar}/> }
    <FaultMarkers survey={editor.survey}/>
    <Handles plan={editor.plan} unit={@unit}/>
  </svg>
}
