import test_tabs { BrowserTab, css, wait }
import ../helpers { drag, flow_cell, marker, open_plan, type_in_cell, wire }
import ../rules/fixtures { small_plan, stream, top_pond, weir }

with test_tabs

const map = css("#map")

fn position(tab: BrowserTab, id: Int) -> Text? { tab.attribute(marker(id, part: ""), "transform") }

test "a place is dragged in one step, and stays on the sheet" {
  tab = open_plan(small_plan())
  drag(tab, (310.0, 310.0), (260.0, 110.0))
  expect position(tab, top_pond) == "translate(250 100)" and tab.value("Name") == "Top Pond"
  drag(tab, (250.0, 100.0), (2.0, 2.0))
  expect position(tab, top_pond) == "translate(60 45)"
  tab.click("Undo")
  expect position(tab, top_pond) == "translate(250 100)"
}

test "a place follows the pointer when the map is zoomed in" {
  tab = open_plan(small_plan())
  tab.click("Zoom in")
  wait(1s)
  drag(tab, (700.0, 300.0), (640.0, 240.0))
  expect position(tab, weir) == "translate(640 240)"
}

test "a click selects a place, and changes nothing" {
  tab = open_plan(small_plan())
  drag(tab, (500.0, 150.0), (502.0, 151.0))
  expect tab.value("Name") == "Top Station" and tab.is_disabled("Undo")
}

test "a wire is pulled from a dot to another place" {
  tab = open_plan(small_plan())
  drag(tab, (148.0, 300.0), (700.0, 300.0))
  expect tab.count(wire(stream, weir)) == 1 and tab.count(wire(stream, top_pond)) == 0
  expect tab.texts(css(".verdict strong"))[0] == "Nu 0"
}

test "a wire that can't be made says why, and one that's dropped on nothing is forgotten" {
  tab = open_plan(small_plan())
  drag(tab, (948.0, 150.0), (300.0, 300.0))
  expect tab.is_visible("That would send water back to where it came from.")
  drag(tab, (148.0, 300.0), (500.0, 150.0))
  expect tab.has_text(css(".toasts"), "A station is fed by a pond.")
  drag(tab, (148.0, 300.0), (100.0, 60.0))
  expect tab.is_disabled("Undo") and tab.count(css(".pulled")) == 0
}

test "a touch that's interrupted puts the place back" {
  tab = open_plan(small_plan())
  tab.finger_down(map, 300.0, 300.0)
  tab.finger_move(map, 200.0, 100.0)
  expect position(tab, top_pond) == "translate(200 100)"
  tab.cancel_touch()
  expect position(tab, top_pond) == "translate(300 300)" and tab.is_disabled("Undo")
}

test "the arrow keys move the place that has the focus" {
  tab = open_plan(small_plan())
  tab.press_in("Stream, 10.0 m³/s", "right")
  tab.press("up")
  expect position(tab, stream) == "translate(110 290)"
}

test "Delete removes a place, and the keys undo and redo that" {
  tab = open_plan(small_plan())
  tab.click("Stream, 10.0 m³/s")
  tab.press("delete")
  expect tab.count(css(".place")) == 5
  tab.press("ctrl+z")
  expect tab.count(css(".place")) == 6 and tab.count(wire(stream, top_pond)) == 1
  tab.press("ctrl+shift+z")
  expect tab.count(css(".place")) == 5
}

test "Escape gives up a drag" {
  tab = open_plan(small_plan())
  tab.point_at(map, 148.0, 300.0)
  tab.pointer_down()
  tab.point_at(map, 700.0, 300.0)
  expect tab.texts(css(".target .name")) == ["Top Pond", "Weir"]
  tab.press("escape")
  tab.pointer_up()
  expect tab.is_disabled("Undo") and tab.count(css(".target")) == 0
}

test "a figure that's half typed goes to its own place when another is pressed" {
  tab = open_plan(small_plan())
  tab.click(marker(top_pond))
  tab.type("Capacity", "70000")
  tab.click(marker(weir))
  expect tab.value("Capacity") == "0" and tab.texts(css("#map .reading"))[1] == "64,800 m³"
}

test "a flow that's half typed is kept when another place is pressed" {
  tab = open_plan(small_plan())
  tab.click(marker(stream))
  type_in_cell(tab, flow_cell("March"), "12.5")
  tab.click(marker(weir))
  expect tab.value("Name") == "Weir" and tab.texts(css("#map .reading"))[0] == "12.5 m³/s"
}

test "a figure that's half typed is kept when a finger presses a place" {
  tab = open_plan(small_plan())
  tab.type("Stopped for", "5")
  tab.tap(marker(weir))
  expect tab.value("Name") == "Weir"
  expect tab.is_visible("Stopping 2 turbines at Top Station for 5 hours")
}
