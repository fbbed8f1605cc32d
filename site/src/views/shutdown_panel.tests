import json
import test_tabs { css }
import ../helpers { enter, open_plan, open_stored, rows, save_in_other_tab }
import ../rules/fixtures { low_station, small_plan, top_station }

with test_tabs

test "the verdict names the cheapest date, and the list ranks them all" {
  tab = open_plan(small_plan())
  expect tab.texts(css(".verdict p")) == [
    "Stopping 2 turbines at Top Station for 2 hours",
    "costs Nu 47,200 if it starts on Sat 6 Mar 2027, 00:00 That beats the next date by Nu 47,200.",
  ]
  expect tab.texts(css(".dates .cost")) == ["Nu 47,200", "Nu 94,400", "Nu 194,000"]
  expect tab.attribute(css(".dates li:nth-child(2) .bar"), "style") == "width: 48%;"
}

// With one turbine left, the pond holds back 21,600 m³ and spills none. The weir can't use any of
// the surge afterward, so it loses the 10,800 kWh that it went without.
test "stopping fewer turbines costs less, and is still there after a reload" {
  tab = open_plan(small_plan())
  tab.type("Turbines stopped", "1 of 2")
  tab.reload()
  expect tab.texts(css(".dates .cost"))[..2] == ["Nu 10,800", "Nu 21,600"]
}

test "each setting changes the cost" {
  tab = open_plan(small_plan())
  enter(tab, "Follow the water for", "0")
  enter(tab, "Leftover water sells at", "0")
  expect tab.texts(css(".dates .cost"))[..2] == ["Nu 81,000", "Nu 162,000"]
  tab.type("Station to shut down", "Low Station")
  enter(tab, "Stopped for", "3")
  expect tab.texts(css(".verdict .question")) == ["Stopping 1 turbine at Low Station for 3 hours"]
  expect tab.texts(css(".dates .cost")) == ["Nu 54,000", "Nu 108,000", "Nu 108,000"]
}

test "a length that makes no sense is turned down, with the reason" {
  tab = open_plan(small_plan())
  rule = "Enter whole hours, from 1 to 2,160."
  for entry in ["0", "-3", "1.5", "soon", "99999", ""] {
    expect tab.texts(css(".rule")).is_empty()
    enter(tab, "Stopped for", entry)
    expect tab.texts(css(".rule")) == [rule]
    tab.focus("Follow the water for")
    expect tab.texts(css(".dates .cost"))[0] == "Nu 47,200"
  }
}

test "a date is added once, and can be removed" {
  tab = open_plan(small_plan())
  tab.click("Add date")
  expect tab.is_visible("Choose the day that the turbines stop.")
  for _ in 0..2 {
    tab.type("Day the turbines stop", "2027-02-06")
    tab.click("Add date")
  }

  expect tab.is_visible("That date and hour are already proposed.")
  expect tab.texts(css(".dates .when"))[..2] == ["Sat 6 Feb 2027, 06:00", "Sat 6 Mar 2027, 00:00"]
  expect tab.has_text(css(".verdict"), "The next date ties with it.")
  tab.click("Remove Sat 6 Feb 2027, 06:00")
  expect rows(tab, "#ranking").size == 3
}

test "with no station or no dates, the page says what it needs" {
  var plan = small_plan()
  plan.starts = []
  tab = open_plan(plan)
  expect tab.is_visible("Propose a date for the shutdown.")
  tab.type("Station to shut down", "None chosen")
  expect tab.is_visible("Choose the station to shut down.")
}

// Saturday loses Nu 81,000, and leaves 66,200 kWh to sell later.
test "a shutdown that saves water for a better price is called a gain" {
  tab = open_plan(small_plan())
  enter(tab, "Follow the water for", "0")
  enter(tab, "Leftover water sells at", "10")
  expect tab.has_text(css(".answer"), "gains Nu 581,000 estimate if it starts on Sat 6 Mar 2027")
  expect tab.texts(css(".dates .cost"))[..2] == ["−Nu 581,000", "−Nu 500,000"]
}

test "choosing a station that another tab has removed doesn't damage the plan" {
  var plan = small_plan()
  tab = open_plan(plan)
  plan.remove_place(low_station)
  save_in_other_tab(tab, plan, is_heard: false)
  tab.type("Station to shut down", "Low Station")
  tab.reload()
  expect tab.count(css("[role=alert]")) == 0 and tab.stored(:local, "plan") == json.encode(plan)
}

// The page gives ids from 1, but a file may have a 0.
test "a station whose id is 0 is used when it's chosen, and not when none is" {
  var text = json.encode(small_plan())
  for member in ["id", "from", "to", "station"] {
    text = text.replace("\"{member}\":{top_station},", "\"{member}\":0,")
  }

  tab = open_stored(text)
  expect tab.value("Station to shut down") == "0"
  expect tab.is_visible("Stopping 2 turbines at Top Station for 2 hours")
  expect tab.has_text(css(".missed"), "Top Station went without 64,800 m³")
  tab.type("Station to shut down", "None chosen")
  expect tab.texts(css("select:disabled option")) == ["1 of 1"]
}
