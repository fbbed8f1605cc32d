// The owner's cases for the page as a whole. Each begins from the example, and is entered as a
// clerk would enter it.
import test_tabs { BrowserTab, css, open_tab, role }
import ./helpers {
  columns, corner, drag, enter, flow_cell, flows, inspect, key_in, marker, parts, paste,
  picked_cost, price_cell, rows,
}
import ./rules/example { three_dams }
import ./rules/fixtures { id_of }

with test_tabs

fn set_reserve(tab: BrowserTab, dam: Str, reserve: Str) {
  inspect(tab, "{dam} Pond")
  enter(tab, "Reserved for the riverbed", reserve)
  tab.click(role(:tab, "Shutdown"))
}

fn ranking(tab: BrowserTab) -> List<Text> { columns(tab, "#ranking", ["Turbines stop", "Cost"]) }

fn workings_notes(tab: BrowserTab) -> List<Text> { tab.texts(css("section:has(#dams) .note")) }

// README.md gives this one as its example.
test "a first visit prices 13 March, and a lead-in makes it cheaper" {
  tab = open_tab("/")
  expect tab.texts(css(".question, .answer")) == [
    "Stopping 4 turbines at Gangri Station for 36 hours",
    "costs Nu 10.09 million estimate if it starts on Sat 13 Mar 2027, 06:00 That beats the next date by Nu 2.45 million.",
  ]

  enter(tab, "Lead-in", "48")
  expect tab.texts(css(".answer, .verdict .drawdown")) == [
    "costs Nu 6.96 million estimate if it starts on Sat 13 Mar 2027, 06:00 That beats the next date by Nu 2.78 million.",
    "Draw Gangri Pond down from 03:00 on Saturday 13 March 2027. It holds 76,800 m³ when the turbines stop, and this saves Nu 1.48 million.",
  ]
}

test "one date may be final, drawn down and flagged, with a part below zero" {
  tab = open_tab("/")
  set_reserve(tab, "Dorji", "30")
  tab.type("Turbines stopped", "3 of 4")
  enter(tab, "Stopped for", "24")
  enter(tab, "Lead-in", "12")
  expect columns(tab, "#ranking", ["Turbines stop", "Cost", "Drawdown, hours", "Saving"])[1]
    == "Sat 17 Apr 2027, 06:00 | 3,197,837.40 drier riverbed | 6 | 1,630,020.40"

  tab.click("Show Sat 17 Apr 2027, 06:00")
  expect workings_notes(tab) == [
    "With the shutdown on that date, Dorji Station’s riverbed gets 385,200 m³ less, in 7 hours.",
  ]
  expect parts(tab) == [
    "1,504,800 m³",
    "Sold beforehand 1,524,000 m³",
    "Lost over the spillway 0 m³",
    "Sold later −19,200 m³",
    "Still held at the end 0 m³",
  ]
}

test "a riverbed that's drier for just one hour is told of" {
  tab = open_tab("/")
  set_reserve(tab, "Pema", "15")
  tab.type("Turbines stopped", "1 of 4")
  enter(tab, "Stopped for", "24")
  tab.click("Show Sat 17 Apr 2027, 06:00")
  expect picked_cost(tab) == ["1,010,116.80"]
  expect workings_notes(tab)
    == ["With the shutdown on that date, Pema Station’s riverbed gets 9,000 m³ less, in 1 hour."]
}

test "all the missed water may go to the riverbed, which is then the last part" {
  tab = open_tab("/")
  set_reserve(tab, "Gangri", "40")
  tab.click("Show Tue 16 Feb 2027, 06:00")
  expect picked_cost(tab) == ["3,938,473.80"]
  expect tab.count(css("#ranking tr:has([aria-pressed=true]) [data-warning=riverbed]")) == 0
  expect parts(tab) == [
    "724,800 m³",
    "Lost over the spillway 0 m³",
    "Held, and sold later 0 m³",
    "Still held at the end 0 m³",
    "Given to the riverbed 724,800 m³",
  ]
}

test "a loose spillway changes the costs, and is the only place that's marked" {
  tab = open_tab("/")
  inspect(tab, "Gangri Spillway")
  tab.type("Flows to", "Not wired")
  expect ranking(tab)[0].starts_with("Sat 13 Mar 2027, 06:00 | 23,914,951.20")
  expect ranking(tab)[2].starts_with("Tue 16 Feb 2027, 06:00 | 32,390,219.00")
  expect tab.texts(css(".place:has(.loose) .name")) == ["Gangri Spillway"]
}

test "nothing is priced while the chosen station has no pond" {
  tab = open_tab("/")
  inspect(tab, "Gangri Pond")
  tab.type("Its station", "Not wired")
  expect tab.texts(css(".verdict p"))
    == ["Nothing is priced yet.", "Wire a pond to Gangri Station."]
  expect tab.texts(marker(id_of(three_dams(), "Gangri Station"), part: ".reading")) == ["no water"]

  tab.click(role(:tab, "Shutdown"))
  expect tab.count(css(".dates .when")) == 5 and tab.count(css(".dates .cost")) == 0
  expect tab.is_disabled("Search the year")
}

// A point of the sheet that's so far to the right of one of the example's places.
fn beside(name: Str, across: Int) -> (F64, F64) {
  plan = three_dams()
  place = plan.diagram.place(id_of(plan, name)) else panic("that's its id")
  (F64(place.at.x + across), F64(place.at.y))
}

test "a wire between the wrong kinds of place says why, and changes nothing" {
  (from, to, said) = each(
    ("Gangri Pond", "Dorji Pond", "A pond lets its water out through a station or a spillway."),
    ("Gangri Chhu", "Tsheri Chhu", "Nothing flows into a tributary. Lead both to the same pond."),
  )

  tab = open_tab("/")
  dot = beside(from, 48)
  drag(tab, dot, beside(to, 0))
  expect corner(tab) == said and tab.is_disabled("Undo")
}

test "a date before 2000 or after 2199 is refused" {
  tab = open_tab("/")
  tab.type("Day the turbines stop", each("1999-12-31", "2200-01-01"))
  tab.click("Add date")
  expect tab.is_visible("Choose a date from 2000 to 2199.") and tab.is_disabled("Undo")
}

test "Shift goes back through the prices, and each is its own step to undo" {
  tab = open_tab("/")
  tab.click(role(:tab, "Prices"))
  tab.click(price_cell("01:00", :weekend))
  key_in(tab, "3 shift+tab 4 shift+enter 5 enter")
  expect rows(tab, "#prices")[..2] == ["00:00 | 5.00 | 2.40", "01:00 | 4.00 | 3.00"]
  tab.click("Undo")
  expect rows(tab, "#prices")[..2] == ["00:00 | 2.60 | 2.40", "01:00 | 4.00 | 3.00"]
}

test "flows that are pasted with commas, quotes and carriage returns are one step to undo" {
  tab = open_tab("/")
  inspect(tab, "Gangri Chhu")
  tab.click(flow_cell("January"))
  paste(tab, "1,200.50\r\n\"2,000\"\r\n7\r\n")
  expect flows(tab)[..4] == ["1200.50", "2000.00", "7.00", "28.00"]
  tab.click("Undo")
  expect flows(tab)[..4] == ["22.00", "19.00", "20.00", "28.00"] and tab.is_disabled("Undo")
}
