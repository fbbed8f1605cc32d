// Nothing that's entered is lost. Each test here tries every field that can be typed in.
import test_tabs { BrowserTab, css, role, wait }
import ./helpers {
  flow_cell, marker, open_plan, price_cell, save_in_other_tab, saved_plan, type_in_cell, wire,
}
import ./rules/diagram { Place }
import ./rules/fixtures { small_plan, stream, top_pond, top_spillway, top_station, weir }
import ./rules/plan { Plan }

with test_tabs

type Entry =
  | hours
  | days_after
  | leftover_price
  | lead_in
  | pond_name
  | capacity
  | starting
  | lowest_level
  | reserve
  | turbines
  | flow_each
  | yield
  | lowest_price
  | travel
  | flow
  | weekday
  | weekend

// Types the entry, and leaves the focus in its field.
fn Entry.begin(self, tab: BrowserTab) {
  match self {
    :hours => type_for_shutdown(tab, "Stopped for", "5")
    :days_after => type_for_shutdown(tab, "Follow the water for", "2")
    :leftover_price => type_for_shutdown(tab, "Leftover water sells at", "3")
    :lead_in => type_for_shutdown(tab, "Lead-in", "4")
    :pond_name => type_at(tab, top_pond, "Name", "Tarn")
    :capacity => type_at(tab, top_pond, "Capacity", "70000")
    :starting => type_at(tab, top_pond, "Starting storage", "400")
    :lowest_level => type_at(tab, top_pond, "Lowest level", "100")
    :reserve => type_at(tab, top_pond, "Reserved for the riverbed", "2")
    :turbines => type_at(tab, top_station, "Turbines", "3")
    :flow_each => type_at(tab, top_station, "Limit of each", "7")
    :yield => type_at(tab, top_station, "Energy from the water", "1.2")
    :lowest_price => type_at(tab, top_station, "Lowest selling price", "1.5")
    :travel => type_at(tab, top_station, "Travel time", "4")
    :flow => {
      tab.click(marker(stream))
      type_in_cell(tab, flow_cell("March"), "12.5")
    }
    :weekday => {
      tab.click(role(:tab, "Prices"))
      type_in_cell(tab, price_cell("01:00", :weekday), "8")
    }
    :weekend => {
      tab.click(role(:tab, "Prices"))
      type_in_cell(tab, price_cell("01:00", :weekend), "9")
    }
  }
}

fn type_for_shutdown(tab: BrowserTab, field: Str, text: Str) {
  tab.click(role(:tab, "Shutdown"))
  tab.type(field, text)
}

fn type_at(tab: BrowserTab, place: Int, field: Str, text: Str) {
  tab.click(marker(place))
  tab.type(field, text)
}

// The small plan, as it should be once these have been entered. Its top pond starts with some
// water, so that it can be given a lowest level.
fn plan_with(entries: [Entry]) -> Plan {
  var plan = small_plan()
  plan.diagram.change(top_pond, place => if edit place.works is :pond(it) { it.starting = 200 })
  for entry in entries {
    match entry {
      :hours => plan.shutdown.hours = 5
      :days_after => plan.shutdown.days_after = 2
      :leftover_price => plan.shutdown.leftover_price = 3
      :lead_in => plan.shutdown.lead_in = 4
      :travel => plan.diagram.set_travel(top_station, 4)
      :weekday => plan.prices.weekday[1] = 8
      :weekend => plan.prices.weekend[1] = 9
      else => for id in [stream, top_pond, top_station] {
        plan.diagram.change(id, place => put(entry, edit place))
      }
    }
  }

  plan
}

fn put(entry: Entry, edit place: Place) {
  if entry == :pond_name and place.id == top_pond { place.name = "Tarn" }
  if edit place.works is :tributary(it) and entry == :flow { it.flows[2] = 12.5 }
  if edit place.works is :pond(it) {
    if entry == :capacity { it.capacity = 70_000 }
    if entry == :starting { it.starting = 400 }
    if entry == :lowest_level { it.lowest_level = 100 }
    if entry == :reserve { it.reserve = 2 }
  }

  if edit place.works is :station(it) {
    if entry == :turbines { it.turbines = 3 }
    if entry == :flow_each { it.flow_each = 7 }
    if entry == :yield { it.yield = 1.2 }
    if entry == :lowest_price { it.lowest_price = 1.5 }
  }
}

test "an entry is kept, whatever is pressed next, by mouse or by finger" {
  set_time_limit(120s)
  entry = Entry.all[each(0..Entry.all.size)]
  targets: List<Text> = [
    marker(weir),
    marker(weir, part: ".port"),
    wire(top_spillway, weir, part: ".travel"),
    role(:tab, if entry is :weekday | :weekend { "Shutdown" } else { "Prices" }),
  ]

  tab = open_plan(plan_with([]))
  for target in targets {
    for is_finger in [false, true] {
      entry.begin(tab)
      if is_finger { tab.tap(target) } else { tab.click(target) }
      expect saved_plan(tab) == plan_with([entry])
      tab.click("Undo")
      expect saved_plan(tab) == plan_with([])

      // Two quick presses on a wire would zoom the map.
      wait(1s)
    }
  }
}

test "an entry is added to all that another tab entered while it was being typed" {
  set_time_limit(120s)
  entry = Entry.all[each(0..Entry.all.size)]
  theirs = plan_with(Entry.all.filter(other => other != entry))
  tab = open_plan(plan_with([]))
  entry.begin(tab)
  save_in_other_tab(tab, theirs)
  tab.press("enter")
  expect saved_plan(tab) == plan_with(Entry.all)
}

test "a tab that's behind changes nothing, says so, and takes the entry the second time" {
  set_time_limit(120s)
  entry = Entry.all[each(0..Entry.all.size)]
  theirs = plan_with(Entry.all.filter(other => other != entry))
  tab = open_plan(plan_with([]))
  entry.begin(tab)
  save_in_other_tab(tab, theirs, is_heard: false)
  tab.press("enter")
  expect saved_plan(tab) == theirs and tab.has_text(css(".toasts"), "Another tab")

  entry.begin(tab)
  tab.press("enter")
  expect saved_plan(tab) == plan_with(Entry.all)
}

// What's saved is then older than what's shown, but that's no other tab's doing.
test "entries add up while the browser has no room, and are saved once it has" {
  set_time_limit(120s)
  tab = open_plan(plan_with([]))
  for entry in Entry.all {
    tab.set_storage_full(entry != :weekend)
    entry.begin(tab)
    tab.press("enter")
  }

  expect saved_plan(tab) == plan_with(Entry.all)
}
