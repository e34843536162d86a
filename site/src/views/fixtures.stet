// The kitchen, the pillars and the doors.
import ../rules/plan { Door, Kitchen, Pillar, Room, landing_depth }
import ../rules/track { Pose }
import ../rules/vector { Vector }
import ./grip { Grip, Hit }
import ./paths
import ./scenery { wall_thickness }

pub view KitchenArea(kitchen: Kitchen) {
  live is_tall = kitchen.depth > kitchen.width

  <Grip
    part={:kitchen}
    class="kitchen"
    aria-label="Kitchen"
    transform="translate({kitchen.x} {kitchen.y})"
  >
    <rect width={kitchen.width} height={kitchen.depth} fill="url(#tiles)"/>
    <text
      transform={
        if @is_tall {
          "translate(0 {kitchen.depth / 2}) rotate(-90)"
        } else {
          "translate({kitchen.width / 2} 0)"
        }
      }
      dy="1.3em"
    >
      "KITCHEN"
    </text>
  </Grip>
}

pub view PillarBlock(index: Size, pillar: Pillar) {
  <Grip
    part={:pillar(index)}
    class="pillar"
    aria-label="Pillar {index + 1}"
    transform="translate({pillar.x} {pillar.y})"
  >
    <rect
      data-hit={Hit.shape}
      x={F64(-pillar.size) / 2.0}
      y={F64(-pillar.size) / 2.0}
      width={pillar.size}
      height={pillar.size}
      rx={if pillar.is_round { pillar.size } else { 0 }}
    />
    <text>"P{index + 1}"</text>
  </Grip>
}

// A gap in the wall, and the landing inside it.
pub view Doorway(index: Size, door: Door, room: Room) {
  live sill = Vector.of(room.inside_door(door, 0))
  live middle = Vector.of(room.inside_door(door, landing_depth / 2))
  live side = F64(-door.width) / 2.0

  <Grip part={:door(index)} class="door" aria-label="Door {index + 1}">
    <g transform={paths.placement(Pose { at: @sill, forward: @middle - @sill })}>
      <rect
        class="landing"
        data-hit={Hit.shape}
        y={@side}
        width={landing_depth}
        height={door.width}
      />
      <rect
        class="opening"
        data-hit={Hit.shape}
        x={-wall_thickness}
        y={@side}
        width={wall_thickness}
        height={door.width}
      />
    </g>
    <text x={@middle.x} y={@middle.y}>"D{index + 1}"</text>
  </Grip>
}
