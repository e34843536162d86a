// Says whether the layout is accepted, and if not, why.
import icons { Icon }
import widgets/toasts
import ../editor
import ../rules/edits
import ../words

pub view Verdict() {
  live survey = editor.survey
  live is_rejected = not @survey.is_accepted()

  <div
    class="verdict"
    class.is-rejected={@is_rejected}
    class.has-warning={not words.warnings(@survey).is_empty()}
  >
    <Icon name={if @is_rejected { icons.circle_x } else { icons.circle_check }}/>
    <p id="verdict" role="status">
      if @is_rejected { <strong>"Rejected. "</strong> } else { <strong>"Accepted. "</strong> }
      {words.verdict(@survey)}
    </p>
    if @survey.chain() is none {
      <button class="small" on.click={move_take_up()}>"Find a straight that can"</button>
    }
    if @survey.plan.room.doors.is_empty() {
      <p class="hint">"Aisles aren't checked until there's a door."</p>
    }
  </div>
}

fn move_take_up() {
  if edits.best_take_up(editor.plan) is some(straight) {
    editor.take_up_in(straight)
  } else {
    toasts.show("No straight can. Open out the loop first.", kind: :warning)
  }
}
