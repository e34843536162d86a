// The plan that's being worked on, which is saved at each change.
import storage
import extra/undo
import ./rules/edits
import ./rules/plan { Plan }
import ./rules/survey { Survey }
import ./samples { Sample }

live saved =
  storage.slot("sushi-belt-plan", Sample.namba.plan(), on.outside_change: @history.clear())

var history = undo.History<Plan>.new(max_steps: 200)

pub live plan = @saved.value
pub live survey = Survey(@plan)
pub live can_undo = @history.can_undo()
pub live can_redo = @history.can_redo()

// Makes one step that can be undone.
pub fn change(make_change: fn(edit Plan)) {
  var next = copy @plan
  make_change(edit next)
  edits.pull_indoors(edit next)
  if next == @saved.value { return }
  @history.record(@saved.value)
  @saved.set(next)
}

pub fn undo_step() {
  var earlier = copy @saved.value
  if @history.undo(edit earlier) { @saved.set(earlier) }
}

pub fn redo_step() {
  var later = copy @saved.value
  if @history.redo(edit later) { @saved.set(later) }
}

pub fn take_up_in(straight: Size) { change(plan => plan.route.take_up = straight) }
