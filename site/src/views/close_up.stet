// Two plates on the tightest bend, at the spacing that was found and at one link closer.
import ../rules/belt { Belt, in_mm, units_per_mm }
import ../rules/plan { corner_name, most_radius }
import ../rules/service { Service }
import ../rules/spacing
import ../words

pub view CloseUp(belt: Belt, service: Service) {
  live radius = service.tightest.radius
  live pitch = service.pitch

  <p id="tightest">
    "Bend {corner_name(service.tightest.corner)} is the tightest, at a radius of {@radius.with_commas()} mm."
    " Plates come closer there than they do on a straight."
  </p>
  <div class="close-ups">
    <PlatePair belt={belt} radius={@radius} links={@pitch} pitch={@pitch}/>
    if @pitch > 1 {
      <PlatePair belt={belt} radius={@radius} links={@pitch - 1} pitch={@pitch}/>
    }
  </div>
  <p id="advice">
    if spacing.radius_for(belt, @pitch, @radius) is some(least) {
      "Plates can ride as close as {@pitch.with_noun("link")} apart,"
      " down to a radius of {least.with_commas()} mm."
    }
    if spacing.radius_for(belt, @pitch - 1, most_radius) is some(wider) {
      " Widen every bend to {wider.with_commas()} mm, and plates can ride a link closer."
    }
  </p>
}

// The bend's centre is at the origin, and the plates are on either side of its top.
view PlatePair(belt: Belt, radius: Int, links: Int, pitch: Int) {
  live link_angle = (in_mm(belt.link.units) / F64(radius)).to_degrees()
  live half_angle = @link_angle * F64(links) / 2.0
  live between_rails = belt.width_between_rails()

  // Both pictures are framed for the wider pair, so that they're to the same scale.
  live reach = (pitch * belt.link.units / units_per_mm + belt.plate) * 3 / 5

  <figure class.too-close={links < pitch}>
    <svg
      viewBox="{-@reach} {-radius - @reach * 3 / 5} {2 * @reach} {@reach * 3 / 2}"
      aria-hidden="true"
    >
      <circle class="rails" r={radius} stroke-width={belt.width()}/>
      <circle class="belt" r={radius} stroke-width={@between_rails}/>
      for link in -links..=2 * links {
        angle = @link_angle * F64(link) - @half_angle
        if angle.abs() < 170.0 {
          <path
            class="joint"
            d="M 0 {-radius - @between_rails / 2} v {@between_rails}"
            transform="rotate({angle})"
          />
        }
      }
      for side in [-1, 1] {
        <g transform="rotate({@half_angle * F64(side)}) translate(0 {-radius})">
          <use href={if side < 0 { "#dish-salmon" } else { "#dish-egg" }}/>
        </g>
      }
      if links < pitch {
        for side in [-1, 1] {
          <circle
            class="clash"
            cy={-radius}
            r={F64(belt.plate) / 2.0}
            transform="rotate({@half_angle * F64(side)})"
          />
        }
      }
    </svg>
    <figcaption>
      <strong>"{links.with_noun("link")} apart"</strong>
      <span>
        {words.clearance(spacing.gap_on_bend(belt, links, radius), belt.gap, links == pitch)}
      </span>
    </figcaption>
  </figure>
}
