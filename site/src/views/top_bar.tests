import json
import test_tabs { css, open_tab }
import ../helpers { csv_columns, dates_csv, hours_csv, open_plan, open_text, plan_file }
import ../rules/example { three_dams }
import ../rules/fixtures { small_plan, varied }

with test_tabs

test "a plan that's saved to a file opens in another browser" {
  text = plan_file(open_plan(small_plan()))
  other = open_tab("/", browser: "other")
  open_text(other, text)
  other.click("Replace the plan")
  expect other.texts(css(".dates .cost")) == ["Nu 47,200", "Nu 94,400", "Nu 194,000"]
}

test "a file that isn't a sound plan changes nothing" {
  tab = open_plan(small_plan())
  open_text(tab, json.encode(small_plan()).replace(`"starting":0`, `"starting":99999`))
  expect tab.has_text(css(".toasts"), "isn’t a plan") and tab.is_disabled("Undo")
}

test "the results are exported as they're shown" {
  tab = open_plan(small_plan())
  dates = dates_csv(tab)
  expect dates.size == 4
    and dates[3]
      == "3,2027-07-01 00:00,3182400.00,2988400.00,0.00,194000.00,107600,0,final,0,0,0,0.00"

  tab.click("Look at Mon 1 Mar 2027, 00:00")
  hours = hours_csv(tab)
  expect hours.size == 1 + 2 * 26 * 2
  expect hours[1] == "without,2027-03-01 00:00,Top Pond,36000,3600,32400,0,0,32400,2.00,64800.00"
  expect hours[55] == "with,2027-03-01 01:00,Top Pond,36000,3600,0,14800,50000,0,2.00,0.00"
}

test "the CSV of dates ends with whether each is final, the two shortfalls and the drawdown" {
  tab = open_plan(varied(three_dams(), reserves: [("Dorji", 15)]))
  dates = dates_csv(tab)
  last = [
    "Final or estimate",
    "Riverbed shortfall without (m³)",
    "Riverbed shortfall with (m³)",
    "Drawdown (hours)",
    "Saving (Nu)",
  ]

  expect dates[0].ends_with(last.join(","))
  expect csv_columns(dates, ["Turbines stop"] + last) == [
    "2027-03-13 06:00,estimate,0,113400,0,0.00",
    "2027-12-11 06:00,final,0,5400,0,0.00",
    "2027-02-16 06:00,estimate,12600,212600,0,0.00",
    "2027-04-17 06:00,final,0,3600,0,0.00",
    "2027-07-13 06:00,final,0,0,0,0.00",
  ]
}

test "a plan is replaced only once that's confirmed, and Undo brings it back" {
  tab = open_plan(small_plan())
  for (answer, places) in [("Cancel", 6), ("Replace the plan", 14)] {
    tab.click("New")
    tab.click("The example")
    tab.click(answer)
    expect tab.count(css(".place")) == places
  }

  tab.click("Undo")
  expect tab.count(css(".place")) == 6
}

// July brings 110 m³/s, so the turbines would run flat out, and the pond is full either way. That's
// 20 m³/s for 24 hours at 0.8 kWh, sold at a weekday's prices, which add up to Nu 90.60.
test "a river is built from an empty sheet, and priced" {
  tab = open_tab("/")
  tab.click("New")
  tab.click("An empty river")
  tab.click("Replace the plan")
  expect tab.is_visible("Draw a tributary, a pond and a station, and wire them together.")
  for kind in ["tributary", "pond", "station"] { tab.click("Add {kind}") }
  tab.click("Shutdown")
  tab.type("Station to shut down", "Station 1")
  tab.type("Day the turbines stop", "2027-07-06")
  tab.click("Add date")
  expect tab.texts(css(".verdict strong")) == ["Nu 5.22 million", "Tue 6 Jul 2027, 06:00"]
}
