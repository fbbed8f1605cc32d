import json
import test_tabs { BrowserTab, css, open_tab }
import ../helpers { enter, inspect, open_plan, rows, save_in_other_tab, wire }
import ../rules/diagram { Point }
import ../rules/fixtures { small_plan, top_pond, top_spillway, weir, with_pond }
import ../rules/works { Pond }

with test_tabs

fn best_cost(tab: BrowserTab) -> Text { tab.texts(css(".verdict strong"))[0] }

// With room for all 64,800 m³, only the low station loses: 64,800 m³ at half a kWh and Nu 1.
test "a bigger pond turns spilled water into held water" {
  tab = open_plan(small_plan())
  inspect(tab, "Top Pond")
  enter(tab, "Capacity", "70,000")
  expect best_cost(tab) == "Nu 32,400"
  tab.click("Undo")
  expect best_cost(tab) == "Nu 47,200" and tab.value("Capacity") == "50000"
  tab.click("Redo")
  expect best_cost(tab) == "Nu 32,400" and tab.is_disabled("Redo")
}

test "a pond can't start with more than it holds" {
  tab = open_plan(small_plan())
  inspect(tab, "Top Pond")
  enter(tab, "Starting storage", "50001")
  expect tab.is_visible("The pond holds only 50,000 m³.") and tab.value("Starting storage") == "0"
  enter(tab, "Starting storage", "40000")
  enter(tab, "Capacity", "30000")
  expect tab.value("Starting storage") == "30000"
  expect tab.has_text(css("main"), "Each starts with the same 30,000 m³")
}

test "a reserve that takes the whole stream leaves the turbines nothing" {
  tab = open_plan(small_plan())
  inspect(tab, "Top Pond")
  enter(tab, "Reserved for the riverbed", "10")
  tab.click("Without")
  expect tab.texts(css("#map .reading"))[2..4] == ["0.0 MW", "riverbed 10.0 m³/s"]
  expect best_cost(tab) == "Nu 0"
}

test "a station's figures set its power" {
  tab = open_plan(small_plan())
  inspect(tab, "Top Station")
  enter(tab, "Turbines", "1")
  enter(tab, "Limit of each", "2.5")
  enter(tab, "Energy from the water", "1.2")
  enter(tab, "Name", "Chubachu")
  expect tab.is_visible("At its limit, the station makes 10.8 MW.")
  expect tab.is_visible("Stopping 1 turbine at Chubachu for 2 hours")
  enter(tab, "Name", "  ")
  expect tab.is_visible("Stopping 1 turbine at Chubachu for 2 hours")

  tab.click("Without")
  tab.type("Hour", "0")
  expect tab.texts(css("#map .reading"))[2] == "10.8 MW"
  enter(tab, "Lowest selling price", "50")
  expect tab.texts(css("#map .reading"))[2] == "0.0 MW"
}

test "a place can be led only to those below it, or to nowhere" {
  tab = open_plan(small_plan())
  inspect(tab, "Top Spillway")
  expect tab.texts(css("aside option")) == ["Not wired", "Weir"]
  enter(tab, "Travel time", "5")
  expect tab.texts(wire(top_spillway, weir, part: "text")) == ["5 h"]
  tab.type("Flows to", "Not wired")
  expect tab.count(wire(top_spillway, weir)) == 0
    and tab.has_text(css(".loose-end"), "leads nowhere")
  tab.type("Flows to", "Weir")
  expect tab.count(wire(top_spillway, weir)) == 1 and tab.count(css(".loose-end")) == 0
}

// Nothing that leaves the top station reaches the weir before the run ends. So the weir loses no
// earnings, but 14,800 m³ less is on its way there, which is worth half a kWh each.
test "the longest travel time is taken in full, and a longer one is turned down" {
  tab = open_plan(small_plan())
  inspect(tab, "Top Station")
  enter(tab, "Travel time", "72")
  enter(tab, "Travel time", "73")
  expect tab.is_visible("Enter whole hours, from 0 to 72.")
  expect rows(tab, "#dams")[1]
    == "Low Station | 0.00 | −7,400.00 | +14,800 | 0 | 2,340,000 | 2,325,200 | 0 | 0"
  expect best_cost(tab) == "Nu 22,200"
}

// The stream brings just what the riverbed is owed.
test "a pond with no spillway still gives the riverbed its water" {
  tab = open_plan(small_plan())
  inspect(tab, "Top Pond")
  tab.type("Its spillway", "Not wired")
  enter(tab, "Reserved for the riverbed", "10")
  tab.click("Without")
  expect tab.texts(css("#map .reading"))[2] == "0.0 MW" and best_cost(tab) == "Nu 0"
}

test "removing the station that's to be shut down asks for another" {
  tab = open_plan(small_plan())
  inspect(tab, "Top Station")
  tab.click("Remove")
  expect tab.is_visible("Choose the station to shut down.") and tab.count(css(".reach")) == 4
  tab.click("Add station")
  expect tab.is_visible("Choose the station to shut down.") and tab.value("Name") == "Station 1"
  tab.click("Undo")
  tab.click("Undo")
  expect best_cost(tab) == "Nu 47,200"
}

test "two tabs share a plan, and neither can undo the other's work" {
  first = open_plan(small_plan())
  second = open_tab("/")
  first.click("Add pond")
  second.click("Add outlet")
  first.click("Add tributary")
  first.click("Undo")
  expect first.is_disabled("Undo") and second.is_disabled("Undo")
  expect second.texts(css("#map .name"))[6..] == ["Pond 1", "Outlet 1"]
}

// Another tab has put a spillway in the pond's place, under the same id, and this one hasn't heard.
test "a figure for a place that has been replaced doesn't damage the plan" {
  var plan = small_plan()
  tab = open_plan(plan)
  inspect(tab, "Top Pond")
  plan.remove_place(top_pond)
  plan.diagram.connect(weir, plan.diagram.add("Sluice", Point { x: 900, y: 450 }, :spillway))
  save_in_other_tab(tab, plan, is_heard: false)
  enter(tab, "Capacity", "70,000")
  tab.reload()
  expect tab.count(css("[role=alert]")) == 0 and tab.stored(:local, "plan") == json.encode(plan)
}

test "a tab that's behind doesn't put a pond's old figures back" {
  tab = open_plan(small_plan())
  inspect(tab, "Top Pond")
  theirs = with_pond(small_plan(), "Top Pond", it => it.capacity = 77_000)
  save_in_other_tab(tab, theirs, is_heard: false)
  enter(tab, "Reserved for the riverbed", "2")
  expect tab.value("Capacity") == "77000"
}

// The new pond gets the old one's id.
test "a tab that's behind doesn't remove a place that it has never shown" {
  var plan = small_plan()
  tab = open_plan(plan)
  inspect(tab, "Top Pond")
  plan.remove_place(top_pond)
  lake = Pond { capacity: 9, starting: 0, reserve: 0 }
  _ = plan.diagram.add("Lake", Point { x: 300, y: 300 }, :pond(lake))
  save_in_other_tab(tab, plan, is_heard: false)
  tab.click("Remove")
  expect tab.texts(css("#map .name")).has("Lake") and not tab.has_text(css("body"), "Removed")
}
