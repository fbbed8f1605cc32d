// The lead-in is refused as it should be, and all that's shown of a run begins with it.
import test_tabs { css }
import ./helpers { enter, hours_csv, open_plan, rows, saved_plan }
import ./rules/example { three_dams }
import ./rules/fixtures { start_at, varied }

with test_tabs

test "a lead-in that isn't whole hours from 0 to 72 is refused with its rule" {
  tab = open_plan(three_dams())
  enter(tab, "Lead-in", each("-1", "−1", "1.5", "73"))
  expect tab.texts(css(".rule")) == ["Enter whole hours, from 0 to 72."]
  expect saved_plan(tab) == three_dams()
}

test "the timeline, the charts and the hourly CSV begin at the run's first hour" {
  tab = open_plan(varied(three_dams(), lead_in: 48))
  tab.click("Show Sat 11 Dec 2027, 06:00")
  expect tab.has_text(css("section:has(#ranking)"), "Each starts 48 hours before the turbines stop")
  expect tab.texts(css("#now > *")) == ["Sun 12 Dec 2027, 17:00", "Hour 84 of 132, at Nu 4.10/kWh"]
  tab.type("Hour", "0")
  expect tab.texts(css("#now > *")) == ["Thu 9 Dec 2027, 06:00", "Hour 1 of 132, at Nu 3.90/kWh"]
  expect tab.texts(css(".axis > :is(:first-child, :last-child)"))
    == ["Thu 9 Dec 2027, 06:00", "132 hours later"]

  hours = hours_csv(tab)
  expect hours.size == 1 + 2 * 132 * 3
  expect hours[1].starts_with("without,2027-12-09 06:00,Gangri Pond,")
  expect hours[2 * 132 * 3].starts_with("with,2027-12-14 17:00,Pema Pond,")
}

test "a run begins with the steady flow of its own first month" {
  var plan = varied(three_dams(), lead_in: 48)
  plan.starts = [start_at("2027-05-01", 6)]
  tab = open_plan(plan)
  expect tab.texts(css(".axis > :first-child")) == ["Thu 29 Apr 2027, 06:00"]
  expect rows(tab, "#account")[..2] == [
    "Stored at the start | 2,300,000 | 2,300,000 | 0",
    "Traveling at the start | 1,796,400 | 1,796,400 | 0",
  ]
}

test "the earliest date's runs begin in 1999" {
  var plan = varied(three_dams(), lead_in: 48)
  plan.starts = [start_at("2000-01-01", 0)]
  expect open_plan(plan).texts(css(".axis > :first-child")) == ["Thu 30 Dec 1999, 00:00"]
}
