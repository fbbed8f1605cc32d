import test_tabs { css }
import ../helpers { open_plan, rows, small_plan }
import ../rules/example { reserving }
import ../rules/works { Pond }

with test_tabs

test "given a day, the held water is all sold" {
  tab = open_plan(small_plan())
  expect tab.texts(css(".missed strong")) == ["64,800 m³"]
  expect tab.texts(css("#fate dt, #fate .figure")) == [
    "Lost over the spillway",
    "14,800 m³",
    "Held, and sold later",
    "50,000 m³",
    "Still held at the end",
    "0 m³",
  ]
  expect tab.attribute(css(".parts [data-part=spilled]"), "style") == "flex-grow: 228;"
  expect rows(tab, "#dams") == [
    "Top Station | 14,800.00 | 0.00 | +14,800 | 0 | 36,000 | 36,000 | 0 | 0",
    "Low Station | 32,400.00 | 0.00 | +64,800 | 0 | 39,600 | 39,600 | 0 | 0",
  ]
}

test "as the turbines come back, the held water is still in the pond, and the account balances" {
  var plan = small_plan()
  plan.shutdown.days_after = 0
  tab = open_plan(plan)
  tab.click("Look at Mon 1 Mar 2027, 00:00, estimate")
  expect tab.is_visible("Spilled or held, from Mon 1 Mar 2027, 00:00")
  expect tab.texts(css("#fate .figure")) == ["14,800 m³", "0 m³", "50,000 m³"]
  expect rows(tab, "#dams") == [
    "Top Station | 129,600.00 | 75,000.00 | +14,800 | 0 | 36,000 | 86,000 | 0 | 0",
    "Low Station | 32,400.00 | −8,800.00 | 0 | 0 | 39,600 | 22,000 | 0 | 0",
  ]
  expect rows(tab, "#account") == [
    "Stored at the start | 0 | 0 | 0",
    "Traveling at the start | 75,600 | 75,600 | 0",
    "Brought by tributaries | 72,000 | 72,000 | 0",
    "Total to account for | 147,600 | 147,600 | 0",
    "Stored at the end | 0 | 50,000 | +50,000",
    "Traveling at the end | 75,600 | 58,000 | −17,600",
    "Gone downstream | 72,000 | 39,600 | −32,400",
    "Total accounted for | 147,600 | 147,600 | 0",
  ]
}

// The riverbed is owed 3,600 m³ an hour more than the stream brings. The turbines would have taken
// the 6,400 m³ that the first hour leaves, and it goes to the riverbed instead.
test "water that a shutdown saves for the riverbed is neither spilled nor held" {
  var plan = small_plan()
  plan.diagram.change(2, it => it.works =
    :pond(Pond { capacity: 50_000, starting: 10_000, reserve: 11 }))
  tab = open_plan(plan)
  expect tab.texts(css("#fate .figure")) == ["0 m³", "0 m³", "0 m³", "6,400 m³"]
  expect rows(tab, "#account")[0] == "Stored at the start | 10,000 | 10,000 | 0"

  // Without the shutdown, it's 3,600 m³ short in each of the other 25 hours.
  expect rows(tab, "#dams")[0].ends_with("| 10,000 | 36,000 | 36,000 | 90,000 | 83,600")
}

test "a station that had no water anyway misses none" {
  var plan = small_plan()
  plan.diagram.change(2, it => it.works = :pond(Pond { capacity: 0, starting: 0, reserve: 99 }))
  expect open_plan(plan).has_text(css(".missed"), "No water had to wait")
}

test "each dam's shortfall is shown for the chosen date, without the shutdown and with it" {
  tab = open_plan(reserving([("Gangri", 40), ("Pema", 15)]))
  tab.click("Show Tue 16 Feb 2027, 06:00")
  expect tab.texts(css("#dams :is(th, td):nth-child(n + 8)")).chunks(2).map(it => it.join(" | "))
    == [
      "Shortfall without, m³ | Shortfall with, m³",
      "2,851,200 | 2,126,400",
      "0 | 0",
      "415,800 | 435,600",
    ]
}
