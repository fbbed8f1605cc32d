import clock { FakeClock }
import test_tabs { BrowserTab, becomes_true, css, wait }
import ../helpers { columns, costs, open_plan }
import ../rules/example { three_dams }
import ../rules/fixtures { small_plan, start_at, varied }
import ../rules/plan { Plan }

// The page's clock starts in March 2027.
test "the year's dates are priced as proposed ones are, and a press proposes one" with test_tabs {
  tab = open_plan(small_plan())
  tab.click("Search the year")
  tab.type("Turbines stop at", "00:00")
  expect becomes_true(5s, () => tab.count(css(".quote")) == 84)
  expect tab.is_visible("Mon 12 Apr 2027, 00:00: Nu 94,400")
  expect tab.is_visible("Thu 8 Jul 2027, 00:00: Nu 194,000")

  // A shutdown on a Saturday or a Sunday is over before the weekend is, in every month but July.
  expect tab.count(css(".cheapest")) == 22

  tab.click("Sat 8 Jan 2028, 00:00: Nu 47,200")
  tab.click("Sat 12 Feb 2028, 00:00: Nu 47,200")
  tab.click("Sat 12 Feb 2028, 00:00: Nu 47,200")
  tab.click("Done")
  expect tab.texts(css(".dates .when"))[..3]
    == ["Sat 6 Mar 2027, 00:00", "Sat 8 Jan 2028, 00:00", "Mon 1 Mar 2027, 00:00"]
}

fn searched(plan: Plan) -> BrowserTab {
  tab = open_plan(plan)
  tab.click("Search the year")
  expect becomes_true(5s, () => tab.count(css(".quote")) == 84)
  tab
}

fn in_january() -> FakeClock { FakeClock { ms: start_at("2027-01-08", 6).moment().ms() } }

test "the search marks its own estimates, and counts them" with test_tabs, Clock = in_january() {
  set_time_limit(120s)
  var plan = three_dams()
  plan.shutdown.turbines = 1
  tab = searched(plan)
  expect tab.count(css(".quote [data-warning=estimate]")) == 19
  expect tab.texts(css(".finder .note")) == [
    "19 dates are estimates. The costs and their order may change if the water is followed longer.",
  ]
  expect tab.name_of(css(".cheapest")) == "Sat 13 Feb 2027, 06:00: Nu 218,138, estimate"

  plan.shutdown.days_after = 30
  longer = searched(plan)
  expect longer.count(css(".finder [data-warning]")) == 0
  expect longer.name_of(css(".cheapest")).starts_with("Sat 11 Dec 2027, 06:00")
  expect longer.is_visible("Sat 13 Feb 2027, 06:00: Nu 1.93 million")
}

test "the search flags the dates that leave a riverbed drier" with test_tabs {
  tab = searched(varied(three_dams(), reserves: [("Dorji", 15)]))
  expect tab.has_text(css(".finder .note"), "A flag marks a date")
  for (day, flags) in [("Sat 11 Dec", 1), ("Tue 13 Jul", 0)] {
    quote = ".quote[aria-label^='{day}']"
    expect tab.count(css("{quote} [data-warning=riverbed]")) == flags
    expect tab.name_of(css(quote)).ends_with("million, drier riverbed") == (flags == 1)
  }
}

test "the search flags a riverbed that's drier in any hour" with test_tabs, Clock = in_january() {
  set_time_limit(120s)
  (plan, flags) = each((varied(three_dams(), reserves: [("Dorji", 30)]), 36), (three_dams(), 0))
  tab = searched(varied(plan, turbines: 2, hours: 72))
  expect tab.count(css(".quote [data-warning=riverbed]")) == flags
}

test "the search gives each date its drawdown" with test_tabs, Clock = in_january() {
  set_time_limit(120s)
  tab = searched(varied(three_dams(), lead_in: 48))
  expect tab.count(css(".quote [data-warning=estimate]")) == 15
  expect tab.count(css(".quote [data-warning=riverbed]")) == 0
  expect tab.is_visible("Sat 11 Dec 2027, 06:00: Nu 9.73 million")
  expect tab.name_of(css(".cheapest")).starts_with("Sat 13 Feb 2027, 06:00")

  tab.click(css(".cheapest"))
  tab.click("Done")
  expect columns(tab, "#ranking", ["Turbines stop", "Drawdown, hours"])[0]
    == "Sat 13 Feb 2027, 06:00 | 0"
  expect costs(tab)[0] == "4,675,190.40"
}

test "the search draws no pond past its lowest level" with test_tabs, Clock = in_january() {
  set_time_limit(120s)
  tab = searched(varied(three_dams(), lead_in: 48, levels: [("Gangri", 600_000)]))
  expect tab.count(css(".quote [data-warning=estimate]")) == 14
  expect tab.name_of(css(".cheapest")).starts_with("Sat 13 Feb 2027, 06:00")

  tab.click(css(".cheapest"))
  tab.click("Done")
  expect columns(tab, "#ranking", ["Turbines stop", "Drawdown, hours"])[0]
    == "Sat 13 Feb 2027, 06:00 | 3"
  expect costs(tab)[0] == "6,602,184.80"
}

test "the search doesn't star the monsoon" with test_tabs, Clock = in_january() {
  set_time_limit(120s)
  tab = searched(varied(three_dams(), turbines: 1, hours: 8, lead_in: 48))
  expect tab.is_visible("Sat 12 Jun 2027, 06:00: Nu 1.76 million")
  expect tab.count(css(".quote [data-warning=estimate]")) == 34
  expect tab.name_of(css(".cheapest")) == "Fri 12 Mar 2027, 06:00: −Nu 373,939, estimate"

  tab.click(css(".cheapest"))
  tab.click("Done")
  expect columns(tab, "#ranking", ["Turbines stop", "Cost", "Drawdown, hours"])[0]
    == "Fri 12 Mar 2027, 06:00 | −373,939.20 estimate | 0"
}

test "the search can be closed while it works, and starts afresh the next time" with test_tabs {
  set_time_limit(120s)
  tab = open_plan(varied(small_plan(), lead_in: 72))
  tab.click("Search the year")
  wait(25ms)
  expect 0 < tab.count(css(".quote")) < 84
  if each(true, false) { tab.click("Done") } else { tab.press("escape") }
  wait(1s)
  expect tab.count(css(".finder, #notices *")) == 0
  tab.click("Search the year")
  expect becomes_true(5s, () => tab.count(css(".quote")) == 84)
}
