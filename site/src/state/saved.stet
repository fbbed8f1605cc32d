// The plan, which is kept in the browser. Each change to it is one step that can be undone.
import storage
import extra/undo
import widgets/toasts
import ../rules/example
import ../rules/plan as plans { Plan }

var history = undo.History<Plan>.new(max_steps: 200)

// Undoing past another tab's change would erase it.
live slot = storage.slot(
  "plan",
  example.three_dams(),
  from_text: plans.read,
  on.outside_change: @history.clear(),
)

// The text of each saved plan that couldn't be read. The slot sets one aside at the next change.
pub var unread = find_unread()
live other_tabs = storage.watch("plan", on.outside_change: @unread = find_unread())

pub live plan = @slot.value
pub live diagram = @plan.diagram
pub live is_unreadable = @slot.is_unreadable
pub live can_undo = @history.can_undo()
pub live can_redo = @history.can_redo()

// They're set aside as "plan.unread", then "plan.unread.2", and so on.
fn find_unread() -> List<Text> {
  var texts = List<Text>()
  for key in Storage.keys(:local) {
    text = Storage.get(:local, key) else continue
    is_unread = key.starts_with("plan.unread") or (key == "plan" and plans.read(text) is none)
    if is_unread and not texts.has(text) { texts.push(text) }
  }

  texts
}

// Returns whether the plan changed.
pub fn change<E>(make_change: fn(edit Plan) fails E) -> ignorable Bool fails E {
  if had_to_catch_up() { return false }
  var changed = copy @slot.value
  make_change(edit changed)
  if changed == @slot.value { return false }

  // The next visit would find the example in its place.
  if not changed.is_readable() { panic("this change would make the plan unreadable") }
  @history.record(@slot.value)
  @slot.set(changed)
  true
}

pub fn step_back() {
  if had_to_catch_up() { return }
  var earlier = copy @slot.value
  if @history.undo(edit earlier) { @slot.set(earlier) }
}

pub fn step_forward() {
  if had_to_catch_up() { return }
  var later = copy @slot.value
  if @history.redo(edit later) { @slot.set(later) }
}

// A tab that was frozen hasn't heard of the others' changes. What the clerk does there is based on
// old figures, and on ids that may now be other places', so it isn't safe to carry out.
fn had_to_catch_up() -> Bool {
  shown = copy @slot.value
  @slot.read_again()
  @unread = find_unread()
  if @slot.value == shown { return false }
  toasts.show(
    "Another tab had changed the plan, so your change wasn’t made. Look it over, and try again.",
    kind: :warning,
    duration: 12s,
  )

  true
}
