import test_tabs { BrowserTab, css }
import ../helpers { marker, open_plan, saved_plan, wire }
import ../rules/diagram { Diagram }
import ../rules/fixtures { low_station, small_plan, top_pond, top_spillway, top_station, weir }
import ../rules/sketches { sketched }

with test_tabs

test "a travel time is still there after the arrow keys have passed over Not wired" {
  tab = open_plan(small_plan())
  tab.click(marker(top_spillway))
  tab.press_in("Flows to", "up")
  expect tab.count(wire(top_spillway, weir)) == 0
  tab.press("down")
  expect tab.texts(wire(top_spillway, weir, part: "text")) == ["2 h"]
}

test "the arrow keys in one pond's list leave another pond its station" {
  tab = open_plan(small_plan())
  tab.click(marker(top_pond))
  tab.press_in("Its station", "down")
  expect tab.count(wire(weir, low_station)) == 1
}

// A pond's own wires have no travel time.
fn wires_of(river: Diagram) -> List<(Int, Int, Int)> {
  river.wires
    .map(
      it => (
        Int(it.from),
        Int(it.to),
        if river.kind(it.from) == Kind.pond { 0 } else { Int(it.hours) },
      )
    )
    .sorted()
}

// Goes to the top of a list, down to its bottom, and back to the choice that it had.
fn look_through(tab: BrowserTab, list: Str) {
  (first, length) = (tab.value(list), tab.count(css("aside option")))
  tab.focus(list)
  for key in ["up", "down"] {
    for _ in 0..length { tab.press(key) }
  }

  for _ in 0..length {
    if tab.value(list) != first { tab.press("up") }
  }
}

test "looking through any wiring list leaves the river as it was" {
  set_time_limit(120s)
  var plan = sketched(each(0..4))
  plan.starts = []
  tab = open_plan(plan)
  for place in plan.diagram.places {
    tab.press_in(marker(place.id), "enter")
    lists: List<Text> = match place.kind() {
      :pond => ["Its station", "Its spillway"]
      :outlet => []
      else => ["Flows to"]
    }

    for list in lists {
      look_through(tab, list)
      expect wires_of((try saved_plan(tab)).diagram) == wires_of(plan.diagram)
    }
  }
}

test "a station that one pond has let go of can be chosen by another" {
  tab = open_plan(small_plan())
  for (pond, choice) in [(weir, "Not wired"), (top_pond, "Low Station")] {
    tab.press_in(marker(pond), "enter")
    tab.type("Its station", choice)
  }

  expect tab.count(wire(top_pond, low_station)) == 1 and tab.count(wire(top_pond, top_station)) == 0
}
