import test_tabs { BrowserTab, css, open_tab }
import ../helpers { columns, enter, open_plan, picked_cost, rows }
import ../rules/example { three_dams }
import ../rules/fixtures { small_plan, varied, with_station }
import ../rules/works { Station }

with test_tabs

const may_change = "The costs and their order may change if the water is followed longer."

fn headline(tab: BrowserTab) -> List<Text> { tab.texts(css(".verdict :is(.mark, .note)")) }
fn table_costs(tab: BrowserTab) -> List<Text> { columns(tab, "#ranking", ["Cost"]) }

// What a screen reader calls each proposed date, and then the signs that it shows.
fn proposed(tab: BrowserTab) -> List<Text> {
  List.filled_by(tab.count(css(".dates li")), at => {
    button = ".dates li:nth-child({at + 1}) .plain"
    signs = Warning.all.filter(it => tab.count(css("{button} [data-warning={it.name}]")) == 1)
    "{tab.name_of(css(button))} | {signs.map(it => "{it.name}").join(" ")}"
  })
}

test "the example's two estimates are marked, until the water is followed for long enough" {
  tab = open_tab("/")
  expect headline(tab) == ["estimate", "2 dates are estimates. {may_change}"]
  expect table_costs(tab) == [
    "10,085,350.20 estimate",
    "12,532,452.40",
    "13,644,468.40",
    "16,423,302.80 estimate",
    "47,018,710.80",
  ]

  enter(tab, "Follow the water for", "7")
  expect headline(tab) == ["1 date is an estimate. {may_change}"]
  expect table_costs(tab).filter(it => it.contains("estimate")) == ["19,599,949.80 estimate"]

  enter(tab, "Follow the water for", "30")
  expect headline(tab).is_empty() and tab.count(css("[data-warning]")) == 0
}

test "a flag and an estimate are told apart in words, wherever the cost appears" {
  tab = open_plan(varied(three_dams(), reserves: [("Dorji", 15)]))
  expect headline(tab) == [
    "estimate",
    "drier riverbed",
    "2 dates are estimates. {may_change}",
    "With the shutdown on that date, Dorji Station’s riverbed gets 113,400 m³ less, in 9 hours.",
  ]
  expect proposed(tab) == [
    "Look at Sat 13 Mar 2027, 06:00, estimate, drier riverbed | estimate riverbed",
    "Look at Sat 11 Dec 2027, 06:00, drier riverbed | riverbed",
    "Look at Tue 16 Feb 2027, 06:00, estimate, drier riverbed | estimate riverbed",
    "Look at Sat 17 Apr 2027, 06:00, drier riverbed | riverbed",
    "Look at Tue 13 Jul 2027, 06:00 | ",
  ]
  expect table_costs(tab)[0] == "7,217,046.00 estimate drier riverbed"
  expect table_costs(tab).map(it => it.ends_with("drier riverbed"))
    == [true, true, true, true, false]

  // The headline is about the best date, whichever is being looked at.
  before = headline(tab)
  tab.click("Look at Tue 13 Jul 2027, 06:00")
  expect headline(tab) == before
}

// In the headline, and then in the workings.
fn riverbed_notes(tab: BrowserTab) -> List<Text> {
  tab.texts(css(".note:has([data-warning=riverbed])"))
}

test "the headline and the workings name only the riverbeds that are drier" {
  var plan = varied(three_dams(), reserves: [("Gangri", 40), ("Pema", 5)])
  plan.starts.truncate(1)
  expect riverbed_notes(open_plan(plan)).is_empty()

  said = "With the shutdown on that date, Pema Station’s riverbed gets 79,200 m³ less, in 4 hours."
  expect riverbed_notes(open_plan(varied(plan, reserves: [("Pema", 15)]))) == [said, said]
}

// The figures are the slow model's.
test "each riverbed that's drier has its own hours and water" {
  var plan = varied(three_dams(), reserves: [("Dorji", 15), ("Pema", 30)])
  plan.starts.truncate(1)
  expect riverbed_notes(open_plan(plan))[0]
    == "With the shutdown on that date, Dorji Station’s riverbed gets 212,600 m³ less, in 17 hours, and Pema Station’s riverbed gets 642,800 m³ less, in 20 hours."
}

test "a riverbed that's drier for some hours is flagged, though it gets more in all" {
  tab = open_plan(varied(three_dams(), reserves: [("Dorji", 30)]))
  expect proposed(tab).filter(it => not it.contains("drier riverbed"))
    == ["Look at Tue 13 Jul 2027, 06:00 | "]
  expect tab.has_text(css(".answer"), "Tue 16 Feb")
    and table_costs(tab)[0].starts_with("9,006,073.60")
  february =
    "With the shutdown on that date, Dorji Station’s riverbed gets 1,296,000 m³ less, in 20 hours."
  expect riverbed_notes(tab) == [february, february]

  tab.click("Show Sat 13 Mar 2027, 06:00")
  expect picked_cost(tab) == ["10,028,260.80"]
  expect riverbed_notes(tab) == [
    february,
    "With the shutdown on that date, Dorji Station’s riverbed gets 599,400 m³ less, in 9 hours.",
  ]
  expect rows(tab, "#dams")[1].ends_with("| 973,800 | 799,200")

  tab.click("Show Tue 13 Jul 2027, 06:00")
  expect riverbed_notes(tab) == [february]
}

// The turbines can take just what the stream leaves them, so the pond never empties again.
test "at 30 days, the page says that the water can't be followed longer" {
  station = Station { turbines: 2, flow_each: 4.5, yield: 1, lowest_price: 0 }
  tab = open_plan(varied(with_station(small_plan(), "Top Station", station), days_after: 29))
  expect tab.texts(css(".note")) == ["2 dates are estimates. {may_change}"]
  enter(tab, "Follow the water for", "30")
  expect tab.texts(css(".note"))
    == ["2 dates are estimates. The water can’t be followed longer than 30 days."]
}

test "a press isn't lost when the entry before it takes a warning away" {
  tab = open_plan(varied(three_dams(), reserves: [("Dorji", 15)]))
  tab.resize(each(1100, 1280, 1920), 800)
  before = tab.bounding_box("Add date")
  tab.type("Follow the water for", "30")
  tab.click("Remove Tue 13 Jul 2027, 06:00")
  expect tab.count(css("[data-warning=estimate]")) == 0 and tab.count(css(".dates li")) == 4
  tab.click("Undo")
  expect tab.bounding_box("Add date") == before
}

test "the table of dates says how spills are counted" {
  expect open_tab("/")
    .has_text(css("section:has(#ranking)"), "water that spills twice counts twice")
}
