// The plan, which is kept in the browser. Each change to it is one step that can be undone.
import storage
import extra/undo
import ../rules/example
import ../rules/plan as plans { Plan }

var history = undo.History<Plan>.new(max_steps: 200)

// Undoing past another tab's change would erase it.
live slot = storage.slot(
  "plan",
  example.three_dams(),
  from_text: plans.read,
  on.outside_change: @history.clear(),
)

pub live plan = @slot.value
pub live diagram = @plan.diagram
pub live is_unreadable = @slot.is_unreadable
pub live can_undo = @history.can_undo()
pub live can_redo = @history.can_redo()

pub fn change<E>(make_change: fn(edit Plan) fails E) fails E {
  @slot.read_again()
  var changed = copy @slot.value
  make_change(edit changed)
  if changed == @slot.value { return }

  // The next visit would find the example in its place.
  if not changed.is_readable() { panic("this change would make the plan unreadable") }
  @history.record(@slot.value)
  @slot.set(changed)
}

pub fn step_back() {
  @slot.read_again()
  var earlier = copy @slot.value
  if @history.undo(edit earlier) { @slot.set(earlier) }
}

pub fn step_forward() {
  @slot.read_again()
  var later = copy @slot.value
  if @history.redo(edit later) { @slot.set(later) }
}
