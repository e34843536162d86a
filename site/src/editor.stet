// The plan that's being worked on, which is saved at each change.
import storage
import extra/undo
import widgets/dialog
import ./rules/edits { Part }
import ./rules/plan { Plan }
import ./rules/survey { Survey }
import ./rules/vector { Vector }
import ./samples { Sample }

// A drag changes only its own draft, until it's dropped.
data Drag { part: Part, draft: Plan? = none }

live saved =
  storage.slot("sushi-belt-plan", Sample.namba.plan(), on.outside_change: forget_changes())

var history = undo.History<Plan>.new(max_steps: 200)
var drag: Drag? = none
var last_chosen: Part? = none

pub live plan = @drag?.draft else @saved.value
pub live is_dragging = @drag is not none

// Undo may have taken away what was chosen.
pub live chosen = if @last_chosen is some(part) and edits.has_part(@plan, part) {
  some(part)
} else {
  none
}

pub live chosen_corner = if @chosen is some(:corner(index) | :bend(index)) {
  some(index)
} else {
  none
}

pub live survey = Survey(@plan)

pub live can_remove = @chosen is some(:pillar(_) | :door(_))
  or (@chosen_corner is not none and @plan.route.corners.size > 3)

pub live can_undo = @history.can_undo()
pub live can_redo = @history.can_redo()

// Makes one step that can be undone. If a drag is under way, the step includes it and ends it.
pub fn change(make_change: fn(edit Plan)) {
  var next = copy @plan
  make_change(edit next)
  save(next)
}

fn save(take next: Plan) {
  @drag = none
  edits.pull_indoors(edit next)
  if next == @saved.value { return }
  @history.record(@saved.value)
  @saved.set(next)
}

pub fn undo_step() {
  if @is_dragging { return cancel_drag() }
  var earlier = copy @saved.value
  if @history.undo(edit earlier) { @saved.set(earlier) }
}

pub fn redo_step() {
  cancel_drag()
  var later = copy @saved.value
  if @history.redo(edit later) { @saved.set(later) }
}

// Undo doesn't outlast a reload, so the owner is asked before any work of theirs is replaced.
pub action open(other: Plan, title: Text) {
  queue if running

  if other != @plan and not Sample.all.any(sample => sample.plan() == @plan) {
    detail = "It replaces the layout that's saved in this browser."
    if not await dialog.confirm("Open {title}?", detail: detail, accept: "Open") { return }
  }

  change(plan => plan = other)
  choose(none)
}

pub fn take_up_in(straight: Size) { change(plan => plan.route.take_up = straight) }

pub fn add_corner(straight: Size) {
  change(plan => plan.route = edits.with_corner_in(plan.route, straight))
  choose(Part.corner(straight + 1))
}

pub fn add_pillar() {
  change(plan => edits.add_pillar(edit plan))
  choose(Part.pillar(@plan.room.pillars.size - 1))
}

pub fn add_door() {
  change(plan => edits.add_door(edit plan))
  choose(Part.door(@plan.room.doors.size - 1))
}

pub fn remove_chosen() {
  if not @can_remove { return }
  match copy @chosen {
    some(:pillar(index)) => change(plan => _ = plan.room.pillars.remove(index))
    some(:door(index)) => change(plan => _ = plan.room.doors.remove(index))
    some(:corner(index) | :bend(index)) =>
      change(plan => plan.route = edits.without_corner(plan.route, index))
    else => {}
  }

  choose(none)
}

// Another tab has saved a plan, which Undo mustn't overwrite.
fn forget_changes() {
  cancel_drag()
  @history.clear()
}

pub fn choose(part: Part?) { @last_chosen = part }

pub fn grab(part: Part) {
  choose(part)
  @drag = Drag { part }
}

// The offset is from where the part was grabbed. Nothing moves until that's further than `slop`, so
// that a click only chooses.
pub fn drag_by(offset: Vector, grid: Int, slop: F64) {
  held = copy @drag else return
  if held.draft is none and offset.length() < slop { return }
  var draft = copy @saved.value
  edits.move_part(edit draft, held.part, offset, grid)
  @drag = Drag { ..held, draft }
}

pub fn drop() { save(@plan) }

pub fn cancel_drag() { @drag = none }

pub fn nudge(part: Part, offset: Vector) {
  choose(part)
  change(plan => edits.move_part(edit plan, part, offset, 1))
}
