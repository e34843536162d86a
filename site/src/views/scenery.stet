// The parts of the floor plan that are only there to be looked at.
import ../rules/geometry { Point }
import ../rules/grid
import ../rules/landings { Landing }
import ../rules/plan { Room }
import ../rules/seating
import ../rules/survey { Survey }
import ../words
import ./grip { Hit }
import ./paths

pub const wall_thickness = 90

pub view Floor(room: Room) {
  <defs>
    <pattern id="metre" width="1000" height="1000" patternUnits="userSpaceOnUse">
      <path class="grid" d="M 0 0 H 1000 V 1000 H 0 Z"/>
      <path class="grid faint" d="M 500 0 V 1000 M 0 500 H 1000"/>
    </pattern>
    <pattern id="tiles" width="200" height="200" patternUnits="userSpaceOnUse">
      <rect class="tile" width="200" height="200"/>
    </pattern>
    <clipPath id="indoors"><rect width={room.width} height={room.depth}/></clipPath>
  </defs>
  <rect
    class="walls"
    x={-wall_thickness}
    y={-wall_thickness}
    width={room.width + 2 * wall_thickness}
    height={room.depth + 2 * wall_thickness}
    rx="40"
  />
  <rect id="floor" class="floor" width={room.width} height={room.depth}/>
  <rect fill="url(#metre)" width={room.width} height={room.depth}/>
  <text class="dimension" x={room.width / 2} y={-wall_thickness} dy="-0.5em">
    {words.metres(room.width)}
  </text>
  <text
    class="dimension"
    transform="rotate(-90)"
    x={-room.depth / 2}
    y={-wall_thickness}
    dy="-0.5em"
  >
    {words.metres(room.depth)}
  </text>
}

// All the floor that a walker can cover. Where its centre can go is darker, and that narrows to
// nothing at a pinch, even one that can be reached from both sides.
pub view Aisles(walkable: [(Point, Point)], width: Int) {
  live lines = walkable.map(((from, to)) => "M {from.x} {from.y} H {to.x}").join(" ")

  <path class="aisles" d={@lines} stroke-width={width}/>
  <path class="aisle-middles" d={@lines} stroke-width={grid.node_step}/>
}

// The counter is a wide stroke along the track, whose inner half is then painted over.
pub view Counter(survey: Survey) {
  live outline = paths.outline(survey.track)
  live width = 2 * seating.counter_edge(survey.plan)

  <g clip-path="url(#indoors)">
    <path class="counter-edge" d={@outline} stroke-width={@width}/>
    <path class="counter" d={@outline} stroke-width={@width - 40}/>
    <path class="staff-side" d={@outline}/>
  </g>
}

// It's drawn over the doors, so a press on it there is for its straight, and not for the door.
pub view Belt(survey: Survey) {
  live outline = paths.outline(survey.track)
  live belt = survey.plan.belt

  <path class="rails" data-hit={Hit.shape} d={@outline} stroke-width={@belt.width()}/>
  <path id="belt" class="belt" d={@outline} stroke-width={@belt.width_between_rails()}/>
}

// Rings each place where the layout goes wrong.
pub view FaultMarkers(survey: Survey) {
  live kitchen = survey.plan.room.kitchen

  for i, fault in survey.faults key i {
    match fault {
      :crosses_itself(at) | :hits_wall(at) => <circle class="fault" cx={at.x} cy={at.y} r="320"/>
      :hits_pillar(index) => {
        pillar = survey.plan.room.pillars[index]
        <circle class="fault" cx={pillar.x} cy={pillar.y} r={pillar.size * 3 / 4 + 100}/>
      }
      :same_spot(corner) => {
        at = survey.plan.route.corners[corner]
        <circle class="fault" cx={at.x} cy={at.y} r="320"/>
      }
      :too_tight(corner) => {
        at = survey.track.legs[corner].bend.pose(0.5).at
        <circle class="fault" cx={at.x} cy={at.y} r="320"/>
      }
      :misses_kitchen | :grazes_kitchen => <rect
        class="fault"
        x={@kitchen.x}
        y={@kitchen.y}
        width={@kitchen.width}
        height={@kitchen.depth}
      />
      :door_blocked(index) => {
        box = Landing(survey.plan.room.doors[index], survey.plan.room).shape().core
        <rect
          class="fault"
          x={box.left}
          y={box.top}
          width={box.right - box.left}
          height={box.bottom - box.top}
        />
      }
      :cannot_close => {}
    }
  }
}
