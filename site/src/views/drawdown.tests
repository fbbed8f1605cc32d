import test_tabs { BrowserTab, css, open_tab }
import ../helpers { columns, csv_columns, dates_csv, enter, hours_csv, open_plan, rows }
import ../rules/example { three_dams }
import ../rules/fixtures { start_at, varied }

with test_tabs

const march = "Draw Gangri Pond down from 03:00 on Saturday 13 March 2027. It holds 76,800 m³ when the turbines stop, and this saves Nu 1.48 million."

const no_drawdown =
  "There’s no drawdown on that date, so Gangri Pond is run as usual until the turbines stop."

// By the headline, and then in the workings.
fn requests(tab: BrowserTab) -> List<Text> { tab.texts(css(".drawdown")) }

test "the headline has the best date's drawdown, and the workings have the chosen one's" {
  tab = open_tab("/")
  expect requests(tab).is_empty()
  enter(tab, "Lead-in", "48")
  expect requests(tab) == [march, march]
  tab.click("Show Sat 11 Dec 2027, 06:00")
  expect requests(tab) == [
    march,
    "Draw Gangri Pond down from 21:00 on Friday 10 December 2027. It holds 0 m³ when the turbines stop, and this saves Nu 5.30 million.",
  ]
}

test "the page says when there's no drawdown" {
  expect requests(open_plan(varied(three_dams(), lead_in: 2))) == [no_drawdown, no_drawdown]
  dry = open_plan(varied(three_dams(), lead_in: 48, reserves: [("Dorji", 15)]))
  expect requests(dry) == [no_drawdown, no_drawdown]
  expect columns(dry, "#ranking", ["Cost"])[0] == "6,829,128.00 estimate drier riverbed"
}

// On 12 June and 13 July, Gangri spills with every turbine working.
test "a monsoon shutdown costs what its turbine misses, and has no drawdown" {
  var plan = varied(three_dams(), turbines: 1, hours: 8, lead_in: 48)
  plan.starts.push(start_at("2027-06-12", 6))
  tab = open_plan(plan)
  expect columns(tab, "#ranking", [
    "Rank", "Turbines stop", "Cost", "Drawdown, hours", "Saving",
  ])[4..]
    == [
      "5 | Sat 12 Jun 2027, 06:00 | 1,762,560.00 | 0 | 0.00",
      "6 | Tue 13 Jul 2027, 06:00 | 2,441,145.60 | 0 | 0.00",
    ]

  tab.click("Show Sat 12 Jun 2027, 06:00")
  expect requests(tab)[1] == no_drawdown
  expect tab.texts(css(".missed strong")) == ["691,200 m³"]
  expect tab.texts(css("#fate .figure")) == ["0 m³", "691,200 m³", "0 m³", "0 m³"]

  dates = dates_csv(tab)
  expect dates[5].starts_with("5,2027-06-12 06:00,") and dates[5].contains(",1762560.00,")
  expect dates[5].ends_with(",final,0,0,0,0.00")

  // Until the turbine stops, each hour at each pond is as it would have been.
  hours = hours_csv(tab)
  without = hours.filter_map(it => it.strip_prefix("without,"))
  during = hours.filter_map(it => it.strip_prefix("with,"))
  expect during[..48 * 3] == without[..48 * 3] and during[48 * 3] != without[48 * 3]
}

test "the earliest date's drawdown begins in 1999" {
  var plan = varied(three_dams(), lead_in: 48)
  plan.starts = [start_at("2000-01-01", 0)]
  expect requests(open_plan(plan))[0].contains("from 12:00 on Friday 31 December 1999.")
}

test "the table of dates and its CSV end with each drawdown and saving" {
  tab = open_plan(varied(three_dams(), lead_in: 48))
  expect tab.texts(css("#ranking th")).join(" | ").ends_with("m³ | Drawdown, hours | Saving")
  expect columns(tab, "#ranking", ["Cost", "Drawdown, hours", "Saving"]) == [
    "6,955,824.80 estimate | 3 | 1,480,789.00",
    "9,734,382.60 | 9 | 5,303,080.20",
    "10,161,436.20 | 15 | 7,180,739.40",
    "12,072,658.80 estimate | 3 | 2,613,676.80",
    "46,989,849.60 | 0 | 0.00",
  ]

  dates = dates_csv(tab)
  expect dates[0].ends_with(",Drawdown (hours),Saving (Nu)")
  expect csv_columns(dates, ["Drawdown (hours)", "Saving (Nu)"])
    == ["3,1480789.00", "9,5303080.20", "15,7180739.40", "3,2613676.80", "0,0.00"]
}

test "the table can be sorted by saving, and keeps its rows when the lead-in goes" {
  tab = open_plan(varied(three_dams(), lead_in: 48))
  tab.click("Saving")
  expect tab.texts(css("#ranking td:first-child")) == ["5", "1", "4", "2", "3"]
  enter(tab, "Lead-in", "0")
  expect tab.count(css("#ranking th")) == 9
  expect tab.texts(css("#ranking td:first-child")) == ["1", "2", "3", "4", "5"]
}

// At 21:00 the price is good anyway, and from 22:00 only a drawdown keeps the turbines going.
test "the map, the charts and the hourly CSV have the chosen date's drawdown" {
  tab = open_plan(varied(three_dams(), lead_in: 48))
  tab.click("Show Sat 11 Dec 2027, 06:00")
  tab.type("Hour", "40")
  expect tab.texts(css("#now strong")) == ["Fri 10 Dec 2027, 22:00"]
  expect tab.is_visible("Gangri Station, 352.5 MW")
  tab.click("Without")
  expect not tab.is_visible("Gangri Station, 352.5 MW")

  tab.type("Hour", "47")
  tab.type("Dam to chart", "Gangri Station")
  expect tab.texts(css("[data-measure=stored] .with")) == ["0 m³ with"]
  hours = hours_csv(tab)
  expect hours.any(it => it.starts_with("with,2027-12-10 22:00,Gangri Pond,144000,12600,345600,"))
}

test "a press isn't lost when the entry before it brings a drawdown" {
  tab = open_plan(varied(three_dams(), reserves: [("Dorji", 15)]))
  tab.resize(each(1100, 1280, 1920), 800)
  before = tab.bounding_box("Add date")
  tab.type("Lead-in", "48")
  tab.click("Remove Tue 13 Jul 2027, 06:00")
  expect tab.count(css(".cautions > *")) == 3 and rows(tab, "#ranking").size == 4
  tab.click("Undo")
  expect tab.bounding_box("Add date") == before
}

test "the table's new columns show without scrolling on a laptop" {
  tab = open_plan(varied(three_dams(), lead_in: 48))
  tab.resize(1280, 800)
  last = tab.bounding_box(css("#ranking th:last-child"))
  expect last.x + last.width <= 1260.0
}
