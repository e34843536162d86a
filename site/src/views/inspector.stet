// Exact measurements and actions for whatever is chosen on the floor plan.
import ../editor { change }
import ../rules/plan {
  DoorWidth, KitchenSide, PillarSize, Position, Radius, Wall, corner_name, most_corners,
}
import ../words
import ./field { NumberField, limits }

pub view Inspector() {
  <section id="inspector" class="panel inspector" aria-label="What's chosen" tabindex="-1">
    match editor.chosen {
      some(:corner(index) | :bend(index)) => <CornerDetails key={index} index={index}/>
      some(:straight(index)) => <StraightDetails index={index}/>
      some(:pillar(index)) => <PillarDetails key={index} index={index}/>
      some(:door(index)) => <DoorDetails key={index} index={index}/>
      some(:kitchen | :kitchen_size) => <KitchenDetails/>
      none => <Instructions/>
    }
  </section>
}

view Instructions() {
  <h2>"Shape the loop"</h2>
  <ul class="instructions">
    <li><span class="sign for-corner"></span>"Drag a letter to move a corner."</li>
    <li><span class="sign for-bend"></span>"Drag a diamond to set a bend's radius."</li>
    <li><span class="sign for-straight"></span>"Click a straight to add a corner to it."</li>
    <li><span class="sign for-pillar"></span>"Straights, pillars and the kitchen move too."</li>
    <li><span class="sign for-door"></span>"Drag a door along its wall."</li>
  </ul>
  <p class="hint">"Arrows nudge, finely with Shift. Enter edits."</p>
}

view RemovableHeading(title: Str) {
  <header>
    <h2>{title}</h2>
    <button class="small" disabled={not editor.can_remove} on.click={editor.remove_chosen()}>
      "Remove"
    </button>
  </header>
}

view PlaceFields(x: Position, y: Position, on.x: Position, on.y: Position) {
  <NumberField label="From west wall" within={limits<Position>} value={x} on.change={on.x(value)}/>
  <NumberField label="From north wall" within={limits<Position>} value={y} on.change={on.y(value)}/>
}

view CornerDetails(index: Size) {
  corner = editor.plan.route.corners.get(index) else return

  <RemovableHeading title="Corner {corner_name(index)}"/>
  <div class="fields">
    <PlaceFields
      x={corner.x}
      y={corner.y}
      on.x={change(it => it.route.corners[index].x = value)}
      on.y={change(it => it.route.corners[index].y = value)}
    />
    <NumberField
      label="Bend radius"
      within={limits<Radius>}
      value={corner.radius}
      on.change={change(it => it.route.corners[index].radius = value)}
    />
    <p class="hint beside">{words.bend(editor.survey, index)}</p>
  </div>
}

view StraightDetails(index: Size) {
  live route = editor.plan.route
  live is_take_up = @route.take_up == index

  <h2>"Straight {@route.straight_name(index)}"</h2>
  <p>
    if editor.survey.chain()?.straights.get(index) is some(length) {
      "It's {words.chain_mm(length)} between its bends. "
    }
    if @is_take_up {
      "It slides sideways to take up the chain's slack."
    } else {
      "Drag it to move both of its corners."
    }
  </p>
  <div class="row">
    <button
      class="small"
      disabled={@route.corners.size == most_corners}
      on.click={add_corner(index)}
    >
      "Add a corner"
    </button>
    <button class="small" disabled={@is_take_up} on.click={editor.take_up_in(index)}>
      "Take up slack here"
    </button>
  </div>
  if @route.corners.size == most_corners {
    <p class="hint">"A loop has {most_corners} corners at most."</p>
  }
}

// The new corner gets the focus, ready for the arrow keys.
fn add_corner(straight: Size) {
  editor.add_corner(straight)
  Window.focus("corner-{straight + 1}")
}

view PillarDetails(index: Size) {
  pillar = editor.plan.room.pillars.get(index) else return

  <RemovableHeading title="Pillar {index + 1}"/>
  <div class="fields">
    <PlaceFields
      x={pillar.x}
      y={pillar.y}
      on.x={change(it => it.room.pillars[index].x = value)}
      on.y={change(it => it.room.pillars[index].y = value)}
    />
    <NumberField
      label="Pillar size"
      within={limits<PillarSize>}
      value={pillar.size}
      on.change={change(it => it.room.pillars[index].size = value)}
    />
    <label class="beside">
      <input
        type="checkbox"
        role="switch"
        checked={pillar.is_round}
        on.change={change(it => it.room.pillars[index].is_round = checked)}
      />
      "Round"
    </label>
  </div>
}

view DoorDetails(index: Size) {
  door = editor.plan.room.doors.get(index) else return

  <RemovableHeading title="Door {index + 1}"/>
  <div class="fields">
    <label class="field">
      <span>"Wall"</span>
      <select value={door.wall} on.change={change(it => it.room.doors[index].wall = value)}>
        <option value={Wall.north.name}>"North"</option>
        <option value={Wall.east.name}>"East"</option>
        <option value={Wall.south.name}>"South"</option>
        <option value={Wall.west.name}>"West"</option>
      </select>
    </label>
    <NumberField
      label={if door.wall.runs_across() { "From west wall" } else { "From north wall" }}
      within={limits<Position>}
      value={door.position}
      on.change={change(it => it.room.doors[index].position = value)}
    />
    <NumberField
      label="Door width"
      within={limits<DoorWidth>}
      value={door.width}
      on.change={change(it => it.room.doors[index].width = value)}
    />
  </div>
}

view KitchenDetails() {
  live kitchen = editor.plan.room.kitchen

  <header><h2>"Kitchen"</h2></header>
  <div class="fields">
    <PlaceFields
      x={@kitchen.x}
      y={@kitchen.y}
      on.x={change(it => it.room.kitchen.x = value)}
      on.y={change(it => it.room.kitchen.y = value)}
    />
    <NumberField
      label="Kitchen width"
      within={limits<KitchenSide>}
      value={@kitchen.width}
      on.change={change(it => it.room.kitchen.width = value)}
    />
    <NumberField
      label="Kitchen depth"
      within={limits<KitchenSide>}
      value={@kitchen.depth}
      on.change={change(it => it.room.kitchen.depth = value)}
    />
  </div>
}
