// The kitchen and the pillars.
import ../rules/plan { Kitchen, Pillar }
import ./grip { Grip }

pub view KitchenArea(kitchen: Kitchen) {
  live is_tall = kitchen.depth > kitchen.width

  <Grip
    part={:kitchen}
    class="kitchen"
    aria-label="Kitchen"
    transform="translate({kitchen.x} {kitchen.y})"
  >
    <rect width={kitchen.width} height={kitchen.depth} fill="url(#tiles)"/>
    <text
      transform={
        if @is_tall {
          "translate(0 {kitchen.depth / 2}) rotate(-90)"
        } else {
          "translate({kitchen.width / 2} 0)"
        }
      }
      dy="1.3em"
    >
      "KITCHEN"
    </text>
  </Grip>
}

pub view PillarBlock(index: Size, pillar: Pillar) {
  <Grip
    part={:pillar(index)}
    class="pillar"
    aria-label="Pillar {index + 1}"
    transform="translate({pillar.x} {pillar.y})"
  >
    <rect
      x={F64(-pillar.size) / 2.0}
      y={F64(-pillar.size) / 2.0}
      width={pillar.size}
      height={pillar.size}
      rx={if pillar.is_round { pillar.size } else { 0 }}
    />
    <text>"P{index + 1}"</text>
  </Grip>
}
