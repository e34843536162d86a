// Says whether the layout is accepted, and if not, why.
import icons { Icon }
import widgets/toasts
import ../editor
import ../rules/edits
import ../words

pub view Verdict() {
  live survey = editor.survey
  live warning = words.warning(@survey)
  live cut_off = words.cut_off(@survey)
  live too_many = words.too_many_plates(@survey)

  <div
    class="verdict"
    class.is-rejected={@survey.service is none}
    class.has-warning={@warning is not none or @cut_off is not none or @too_many is not none}
  >
    <Icon name={if @survey.service is none { icons.circle_x } else { icons.circle_check }}/>
    <p id="verdict" role="status">
      if @survey.service is none {
        <strong>"Rejected. "</strong>
        {@survey.faults.map(fault => words.explain(fault, @survey)).join(" ")}
      } else {
        <strong>"Accepted. "</strong>
        {@warning else words.take_up(@survey)}
        if @cut_off is some(sentence) { " {sentence}" }
        if @too_many is some(sentence) { " {sentence}" }
      }
    </p>
    if @survey.chain is none {
      <button class="small" on.click={move_take_up()}>"Find a straight that can"</button>
    }
    if @survey.plan.room.doors.is_empty() {
      <p class="hint">"Aisles aren't checked until there's a door."</p>
    }
  </div>
}

fn move_take_up() {
  if edits.best_take_up(editor.plan) is some(straight) {
    editor.take_up_in(straight)
  } else {
    toasts.show("No straight can. Open out the loop first.", kind: :warning)
  }
}
