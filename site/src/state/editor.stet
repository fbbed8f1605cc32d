// Which place is being worked on, and the changes that can be made to the diagram.
import browser
import unicode
import widgets/toasts
import ../rules/diagram { Id, Kind, Place, Refusal }
import ../rules/drawing
import ../rules/units { TravelHours }
import ./saved

pub table Panel | label: Str {
  shutdown      | "Shutdown"
  place         | "Places"
  prices        | "Prices"
}

pub var panel = Panel.shutdown
var selected_id: Id? = none

pub live selected: Place? = if @selected_id is some(id) { saved.diagram.place(id) } else { none }

pub fn open_panel(opened: Panel) { @panel = opened }

pub fn select(id: Id?) {
  @selected_id = id
  if id is not none { @panel = :place }
}

// A press on the map comes before the focus moves, and a field that's taken away while it has the
// focus loses what was typed in it. So this leaves the field first.
pub action select_pressed(id: Id) {
  restart if running

  if document.active_element?.as<HTMLElement>() is some(field) { field.blur() }
  await next_draw()
  select(id)
}

pub fn add_place(kind: Kind) {
  saved.change(plan => select(drawing.add_place(edit plan.diagram, kind, @selected_id)))
}

// Returns whether the plan changed.
pub fn change_place(id: Id, make_change: fn(edit Place)) -> ignorable Bool {
  saved.change(plan => plan.diagram.change(id, make_change))
}

pub fn remove_place(id: Id) {
  name = copy saved.diagram.name(id)
  if not saved.change(plan => plan.remove_place(id)) { return }
  toasts.show("Removed {name}. Undo brings it back.")
  select(none)
}

pub fn connect(from: Id, to: Id, hours: TravelHours? = none) {
  saved.change(plan => {
    plan.diagram.connect(from, to)
    if hours is some(travel) { plan.diagram.set_travel(from, travel) }
  }) catch refusal {
    toasts.show(explain(refusal), kind: :warning, duration: 8s)
  }
}

pub fn disconnect(from: Id, to: Id) { saved.change(plan => plan.diagram.disconnect(from, to)) }

fn explain(refusal: Refusal) -> Text {
  match refusal {
    :missing => "That place has been removed."
    :uphill => "That would send water back to where it came from."
    :wrong_kinds(:pond, _) => "A pond lets its water out through a station or a spillway."
    :wrong_kinds(_, :tributary) => "Nothing flows into a tributary. Lead both to the same pond."
    :wrong_kinds(_, to) => "A {unicode.lower(to.label)} is fed by a pond. For a weir with no storage, use a pond that holds 0 m³."
  }
}
