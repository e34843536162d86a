// What moves: the chain's links and the plates on them.
import icons { Icon }
import ../editor
import ../playback
import ../rules/belt { in_mm }
import ../rules/chain { Chain }
import ../rules/plan { Plan }
import ../rules/service { Service }
import ../rules/timing
import ../words
import ./dishes { dish_on }
import ./paths

// With more plates than this, each is too small to make out and they'd be slow to draw in full.
const most_detailed_plates = 350

pub view Plates(plan: Plan, service: Service) {
  live ridden = playback.seconds * F64(plan.belt.speed)
  live poses = service.plate_poses(@ridden)
  live outline = paths.outline(service.chain.track)
  live link = in_mm(service.chain.link.units)

  <g class="moving">
    <path
      class="joints"
      d={@outline}
      stroke-width={plan.belt.width_between_rails()}
      stroke-dasharray="6 {@link - 6.0}"
      stroke-dashoffset={(3.0 - service.along(service.exit, @ridden)).floor_mod(@link)}
    />
    for plate, pose in @poses key plate {
      dish = dish_on(plate)
      if service.plates.size <= most_detailed_plates {
        <use class="plate" href="#dish-{dish.name}" transform={paths.placement(pose)}/>
      } else {
        <circle
          class="plate dish {dish.name}"
          r={plan.belt.plate / 2}
          transform={paths.placement(pose)}
        />
      }
    }
    if @poses.first() is some(marked) {
      <circle
        class="marked"
        r={plan.belt.plate / 2 + 45}
        transform="translate({paths.pair(marked.at)})"
      />
    }
  </g>
}

pub view PlaybackBar() {
  <div class="playback">
    <button
      class="small icon"
      aria-label={if playback.is_playing { "Pause" } else { "Play" }}
      disabled={not editor.survey.is_accepted()}
      on.click={playback.toggle()}
    >
      <Icon name={if playback.is_playing { icons.pause } else { icons.play }}/>
    </button>
    <div class="segmented" role="group" aria-label="Pace">
      for times in [1, 5, 25] {
        <button
          class="small"
          aria-pressed={playback.pace == times}
          on.click={playback.set_pace(times)}
        >
          "{times}×"
        </button>
      }
    </div>
    if editor.survey.service() is some(service) {
      <MarkedPlate chain={service.chain} laps={service.laps}/>
      if service.longest_wait() is some(longest) {
        <p class="wait-scale">"Wait 0:00" <span></span> {words.clock(longest)}</p>
      }
    } else {
      <p id="marked-plate" class="muted">"The belt is stopped."</p>
    }
  </div>
}

view MarkedPlate(chain: Chain, laps: Int) {
  live seconds = playback.seconds.floor().to_int_clamped(0)
  live progress = timing.progress(@seconds, chain.length(), editor.plan.belt)

  <p id="marked-plate">
    <span class="sign for-marked"></span>
    if laps == 0 {
      "Marked plate: {words.clock(@progress.age)} old, with no fresh lap"
    } else {
      "Marked plate: {words.clock(@progress.age)} old, lap {@progress.lap} of {laps}"
    }
  </p>
}
