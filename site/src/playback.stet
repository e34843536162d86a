// Runs the belt.
import ./editor

pub var is_playing = not Window.matches_media("(prefers-reduced-motion: reduce)")
pub var pace = 1  // How many times faster than life.

// Since the marked plate first left the kitchen.
pub var seconds = 0.0

pub fn toggle() { @is_playing = not @is_playing }

pub fn set_pace(times: Int) {
  @pace = times
  @is_playing = true
}

task run_belt {
  run while @is_playing and editor.survey.is_accepted() and not editor.is_dragging

  var last_frame = await Window.next_frame()
  loop {
    now = await Window.next_frame()

    // A hidden tab gets no frames, so a long gap counts as a short one.
    @seconds += min(now - last_frame, 250.0) / 1000.0 * F64(@pace)
    last_frame = now
  }
}

// Laps that were ridden on another layout mean nothing on this one.
task start_over {
  restart on editor.plan

  @seconds = 0.0
}
