import test_tabs { css }
import ../helpers { marker, open_plan, wire }
import ../rules/example { blank }

test "a pond, a station and a spillway that are added in turn make one dam" with test_tabs {
  tab = open_plan(blank())
  for kind in ["pond", "station", "spillway"] { tab.click("Add {kind}") }
  (pond, station, spillway) = (1, 2, 3)
  expect tab.count(wire(pond, station)) == 1 and tab.count(wire(pond, spillway)) == 1

  tab.click("Undo")
  expect tab.texts(css("#map .name")) == ["Pond 1", "Station 1"] and tab.count(css(".reach")) == 1
  tab.click("Redo")
  tab.click(marker(station))
  tab.click("Add spillway")
  expect tab.value("Name") == "Spillway 2"
  expect tab.count(css(".reach")) == 2 and tab.count(wire(pond, spillway)) == 1
}
