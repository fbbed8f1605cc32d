// A pond's lowest level is entered and refused as it should be, and all that's shown follows it.
import json
import test_tabs { BrowserTab, css, open_tab }
import ./helpers {
  corner, costs, csv_columns, dates_csv, enter, hours_csv, inspect, open_plan, open_text, rows,
  save_in_other_tab, saved_plan,
}
import ./rules/example { three_dams }
import ./rules/fixtures { varied }
import ./rules/plan { Plan }

with test_tabs

fn at_gangri(plan: Plan) -> BrowserTab {
  tab = open_plan(plan)
  inspect(tab, "Gangri Pond")
  tab
}

fn figures(tab: BrowserTab) -> List<Text> {
  [tab.value("Capacity"), tab.value("Starting storage"), tab.value("Lowest level")]
}

test "a new pond has a level of 0" {
  tab = open_tab("/")
  tab.click("Add pond")
  expect figures(tab) == ["1000000", "500000", "0"]
}

test "a level that isn't a pond's whole m³ is refused with its rule" {
  tab = at_gangri(three_dams())
  enter(tab, "Lowest level", each("-1", "−1", "0.5", "10,000,000,001"))
  expect tab.texts(css(".rule")) == ["Enter whole m³, from 0 to the starting storage of 1,200,000."]
  expect saved_plan(tab) == three_dams()
}

test "a level may be the starting storage, and no more" {
  tab = at_gangri(three_dams())
  enter(tab, "Lowest level", "1,200,001")
  expect tab.is_visible("The lowest level can’t be above the starting storage of 1,200,000 m³.")
  expect tab.value("Lowest level") == "0" and saved_plan(tab) == three_dams()
  enter(tab, "Lowest level", "1,200,000")
  expect costs(tab)[3] == "13,842,562.60"
}

test "a starting storage may be the level, and no less" {
  tab = at_gangri(varied(three_dams(), levels: [("Gangri", 600_000)]))
  enter(tab, "Starting storage", "599,999")
  expect tab.is_visible("The pond can’t start below its lowest level of 600,000 m³.")
  expect figures(tab) == ["3000000", "1200000", "600000"] and tab.is_disabled("Undo")
  enter(tab, "Starting storage", "600000")
  expect figures(tab) == ["3000000", "600000", "600000"]
}

test "a saved plan with a level that would be refused isn't opened" {
  level = each("-1", "0.5", "1200001")
  text = json.encode(varied(three_dams(), levels: [("Gangri", 7)]))
    .replace(`"lowest_level":7`, `"lowest_level":` + level)
  tab = open_tab("/")
  open_text(tab, text)
  expect tab.has_text(css(".toasts"), "isn’t a plan") and tab.is_disabled("Undo")
  tab.store(:local, "plan", text)
  tab.reload()
  expect tab.has_text(css(".unread"), "couldn’t be read")
}

test "a lowered capacity takes down what no longer fits, says so, and is undone in one step" {
  (capacity, starting, level, said) = each(
    ("1200000", "1200000", "600000", ""),
    ("800000", "800000", "600000", "The starting storage was lowered to 800,000 m³, to fit."),
    ("600000", "600000", "600000", "The starting storage was lowered to 600,000 m³, to fit."),
    (
      "500000",
      "500000",
      "500000",
      "The starting storage and the lowest level were lowered to 500,000 m³, to fit.",
    ),
  )

  tab = at_gangri(varied(three_dams(), levels: [("Gangri", 600_000)]))
  enter(tab, "Capacity", capacity)
  expect figures(tab) == [capacity, starting, level] and corner(tab) == said
  tab.click("Undo")
  expect figures(tab) == ["3000000", "1200000", "600000"] and tab.is_disabled("Undo")
}

test "a tab that's behind doesn't say that it lowered a level" {
  tab = at_gangri(varied(three_dams(), levels: [("Gangri", 600_000)]))
  save_in_other_tab(tab, varied(three_dams(), levels: [("Gangri", 700_000)]), is_heard: false)
  enter(tab, "Capacity", "500,000")
  expect figures(tab) == ["3000000", "1200000", "700000"]
  expect tab.has_text(css(".toasts"), "Another tab") and not tab.has_text(css(".toasts"), "lowered")
}

test "the water below the level is stored water on the map, in the chart, the account and the CSV" {
  tab = open_plan(varied(three_dams(), levels: [("Gangri", 600_000)]))
  tab.click("Show Tue 16 Feb 2027, 06:00")
  tab.click("Without")
  tab.type("Dam to chart", "Gangri Station")
  for (hour, stored) in [("13", "757,200 m³"), ("14", "600,000 m³"), ("15", "600,000 m³")] {
    tab.type("Hour", hour)
    expect tab.is_visible("Gangri Pond, {stored}")
    expect tab.texts(css("[data-measure=stored] .without")) == ["{stored} without"]
  }

  expect rows(tab, "#account")[..2] == [
    "Stored at the start | 2,300,000 | 2,300,000 | 0",
    "Traveling at the start | 1,242,000 | 1,242,000 | 0",
  ]

  hours = hours_csv(tab)
  for line in [
    "without,2027-02-16 20:00,Gangri Pond,104400,12600,249000,0,600000,",
    "without,2027-02-16 21:00,Gangri Pond,104400,12600,91800,0,600000,",
  ] {
    expect hours.any(it => it.starts_with(line))
  }
}

test "the operator is asked to draw the pond down to its level, and the savings are smaller" {
  tab = open_plan(varied(three_dams(), lead_in: 48, levels: [("Gangri", 600_000)]))
  tab.click("Show Sat 11 Dec 2027, 06:00")
  expect tab.texts(css(".drawdown"))[1]
    == "Draw Gangri Pond down from 00:00 on Saturday 11 December 2027. It holds 600,000 m³ when the turbines stop, and this saves Nu 3.50 million."
  expect tab.texts(css(".missed strong")) == ["4,613,400 m³"]
  expect tab.texts(css("#fate .figure")) == ["2,068,800 m³", "2,330,400 m³", "214,200 m³", "0 m³"]

  headings = ["Turbines stop", "Cost (Nu)", "Final or estimate", "Drawdown (hours)", "Saving (Nu)"]
  expect csv_columns(dates_csv(tab), headings) == [
    "2027-03-13 06:00,8215741.00,estimate,3,2300646.60",
    "2027-12-11 06:00,11532844.60,final,6,3504618.20",
    "2027-02-16 06:00,12420915.60,estimate,3,2273534.40",
    "2027-04-17 06:00,13122837.00,final,9,4219338.60",
    "2027-07-13 06:00,46989849.60,final,0,0.00",
  ]
}
