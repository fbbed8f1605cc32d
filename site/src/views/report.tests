import test_tabs { css }
import ../helpers { columns, open_plan, parts, picked_cost, rows }
import ../rules/example { three_dams }
import ../rules/fixtures { short_stop_at_dorji, small_plan, varied, with_pond, with_station }
import ../rules/works { Pond, Station }

with test_tabs

test "given a day, the held water is all sold" {
  tab = open_plan(small_plan())
  expect tab.texts(css(".missed strong")) == ["64,800 m³"]
  expect tab.texts(css("#fate dt, #fate .figure")) == [
    "Lost over the spillway",
    "14,800 m³",
    "Held, and sold later",
    "50,000 m³",
    "Still held at the end",
    "0 m³",
  ]
  expect tab.attribute(css(".parts [data-part=spilled]"), "style") == "flex-grow: 228;"
  expect rows(tab, "#dams") == [
    "Top Station | 14,800.00 | 0.00 | +14,800 | 0 | 36,000 | 36,000 | 0 | 0",
    "Low Station | 32,400.00 | 0.00 | +64,800 | 0 | 39,600 | 39,600 | 0 | 0",
  ]
}

test "as the turbines come back, the held water is still in the pond, and the account balances" {
  var plan = small_plan()
  plan.shutdown.days_after = 0
  tab = open_plan(plan)
  tab.click("Look at Mon 1 Mar 2027, 00:00, estimate")
  expect tab.is_visible("Spilled or held, from Mon 1 Mar 2027, 00:00")
  expect tab.texts(css("#fate .figure")) == ["14,800 m³", "0 m³", "50,000 m³"]
  expect rows(tab, "#dams") == [
    "Top Station | 129,600.00 | 75,000.00 | +14,800 | 0 | 36,000 | 86,000 | 0 | 0",
    "Low Station | 32,400.00 | −8,800.00 | 0 | 0 | 39,600 | 22,000 | 0 | 0",
  ]
  expect rows(tab, "#account") == [
    "Stored at the start | 0 | 0 | 0",
    "Traveling at the start | 75,600 | 75,600 | 0",
    "Brought by tributaries | 72,000 | 72,000 | 0",
    "Total to account for | 147,600 | 147,600 | 0",
    "Stored at the end | 0 | 50,000 | +50,000",
    "Traveling at the end | 75,600 | 58,000 | −17,600",
    "Gone downstream | 72,000 | 39,600 | −32,400",
    "Total accounted for | 147,600 | 147,600 | 0",
  ]
}

// The riverbed is owed 3,600 m³ an hour more than the stream brings. The turbines would have taken
// the 6,400 m³ that the first hour leaves, and it goes to the riverbed instead.
test "water that a shutdown saves for the riverbed is neither spilled nor held" {
  plan = with_pond(small_plan(), "Top Pond", it => it = Pond {
    capacity: 50_000,
    starting: 10_000,
    reserve: 11,
  })

  tab = open_plan(plan)
  expect tab.texts(css("#fate .figure")) == ["0 m³", "0 m³", "0 m³", "6,400 m³"]
  expect rows(tab, "#account")[0] == "Stored at the start | 10,000 | 10,000 | 0"

  // Without the shutdown, it's 3,600 m³ short in each of the other 25 hours.
  expect rows(tab, "#dams")[0].ends_with("| 10,000 | 36,000 | 36,000 | 90,000 | 83,600")
}

test "a station that had no water anyway misses none" {
  plan =
    with_pond(small_plan(), "Top Pond", it => it = Pond { capacity: 0, starting: 0, reserve: 99 })
  expect open_plan(plan).has_text(css(".missed"), "No water had to wait")
}

test "each dam's shortfall is shown for the chosen date, without the shutdown and with it" {
  tab = open_plan(varied(three_dams(), reserves: [("Gangri", 40), ("Pema", 15)]))
  tab.click("Show Tue 16 Feb 2027, 06:00")
  expect columns(tab, "#dams", ["Shortfall without, m³", "Shortfall with, m³"])
    == ["2,851,200 | 2,126,400", "0 | 0", "415,800 | 435,600"]
}

test "with a lead-in, the water that was sold beforehand is one of the parts" {
  tab = open_plan(varied(three_dams(), lead_in: 48))
  tab.click("Show Sat 11 Dec 2027, 06:00")
  expect tab.texts(css(".missed"))
    == ["While it was stopped, Gangri Station went without 4,613,400 m³."]
  expect tab.texts(css("#fate :is(dt, .figure)")).chunks(2).map(it => it.join(" ")) == [
    "Sold beforehand 2,668,800 m³",
    "Lost over the spillway 1,730,400 m³",
    "Held, and sold later 214,200 m³",
    "Still held at the end 0 m³",
  ]
  expect tab.count(css(".parts :is(.zero, .below)")) == 0
}

test "a part that's below zero has its sign, its own words and its own side of the bar" {
  tab = open_plan(short_stop_at_dorji(2))
  tab.click("Show Tue 16 Feb 2027, 06:00")
  expect tab.texts(css(".missed strong")) == ["604,800 m³"]
  expect tab.texts(css("#fate .figure")) == ["1,209,600 m³", "0 m³", "−291,600 m³", "−313,200 m³"]
  expect tab.texts(css("#fate [data-part=still_held] > *"))
    == ["Held at the end", "−313,200 m³", "The pond ends lower than it would have."]

  // The parts come to 1,814,400 m³ without their signs.
  for (part, share) in [
    (".below[data-part=sold_later]:has(~ .zero)", 160),
    (".below[data-part=still_held]:has(~ .zero)", 172),
    (".zero ~ [data-part=sold_before]:not(.below)", 666),
  ] {
    expect tab.attribute(css(".parts {part}"), "style") == "flex-grow: {share};"
  }
}

// The top station never gets its price, and in March its pond takes 13 hours to fill. It then
// spills the 10,800 m³ an hour that its turbines can't take, which a drawdown would put off.
// On a Friday night that would pay, but it's no doing of the shutdown's, which is long over.
test "a shutdown that misses no water gains nothing from a later spill" {
  roomy = with_pond(small_plan(), "Top Pond", it => it.capacity = 421_200)
  waiting = Station { turbines: 2, flow_each: 3, yield: 1, lowest_price: 9 }
  plan = varied(with_station(roomy, "Top Station", waiting), lead_in: 3)
  tab = open_plan(plan)
  tab.click("Show Sat 6 Mar 2027, 00:00")
  expect tab.has_text(css(".missed"), "No water had to wait")
  expect tab.texts(css("#ranking :is(strong, .saving)")) == List.filled(6, "0.00")
}

test "water that waits for the working turbines is held, and sold during the stop" {
  (turbines, hours, cost, missed, during, later) = each(
    (2, 168, "22,479,588.00", "7,776,000", "7,776,000", "0"),
    (1, 36, "972,129.60", "518,400", "432,000", "86,400"),
  )

  tab = open_plan(varied(three_dams(), turbines: turbines, hours: hours))
  tab.click("Show Sat 17 Apr 2027, 06:00")
  expect picked_cost(tab) == [cost]
  expect parts(tab) == [
    "{missed} m³",
    "Lost over the spillway 0 m³",
    "Held, and sold during the stop {during} m³",
    "Held, and sold later {later} m³",
    "Still held at the end 0 m³",
  ]
}

test "one stop may sell water beforehand, spill some, and sell some during the stop and later" {
  tab = open_plan(varied(three_dams(), turbines: 3, hours: 72, lead_in: 48))
  tab.click("Show Sat 11 Dec 2027, 06:00")
  expect picked_cost(tab) == ["16,835,694.60"]
  expect parts(tab) == [
    "6,384,600 m³",
    "Sold beforehand 2,668,800 m³",
    "Lost over the spillway 2,054,400 m³",
    "Held, and sold during the stop 1,641,600 m³",
    "Held, and sold later 19,800 m³",
    "Still held at the end 0 m³",
  ]
}

test "with every turbine stopped, nothing is sold during the stop" {
  tab = open_plan(three_dams())
  expect picked_cost(tab) == ["10,085,350.20"]
  expect parts(tab) == [
    "2,073,600 m³",
    "Lost over the spillway 1,764,000 m³",
    "Held, and sold later 203,400 m³",
    "Still held at the end 106,200 m³",
  ]
}

test "no water has to wait for a stop in which the station would have stood idle" {
  tab = open_plan(varied(three_dams(), turbines: 4, hours: 2))
  tab.click("Show Sat 13 Mar 2027, 06:00")
  expect picked_cost(tab) == ["0.00"] and parts(tab).is_empty()
  expect tab.has_text(css(".missed"), "No water had to wait")
}
