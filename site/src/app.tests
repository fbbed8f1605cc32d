import test_tabs { css, open_tab }
import ./helpers { costs, enter, open_plan, rows }
import ./rules/calendar { Prices }
import ./rules/fixtures { largest_plan, small_plan, start_at, studied, varied, with_station }
import ./rules/ranking { rank }
import ./rules/sketches { sketched }
import ./rules/works { Station }
import ./views/words

with test_tabs

test "a first visit ranks the example's five dates" {
  expect rows(open_tab("/"), "#ranking").size == 5
}

// In March the top station loses the 14,800 m³ that its pond spills, and the low one loses 64,800.
// In July they lose 86,400 and 21,200.
test "the dates are ranked, with every figure as it was worked out by hand" {
  tab = open_plan(small_plan())
  expect rows(tab, "#ranking") == [
    "1 | Sat 6 Mar 2027, 00:00 | 1,310,400.00 | 1,263,200.00 | 47,200.00 | 0.00 | 47,200.00 | +79,600 | 0",
    "2 | Mon 1 Mar 2027, 00:00 | 2,620,800.00 | 2,526,400.00 | 94,400.00 | 0.00 | 94,400.00 | +79,600 | 0",
    "3 | Thu 1 Jul 2027, 00:00 | 3,182,400.00 | 2,988,400.00 | 194,000.00 | 0.00 | 194,000.00 | +107,600 | 0",
  ]
}

// Stopped for 13 hours from 23:00, the low station loses 234,000 kWh, and has no pond to hold any.
test "a station with no storage loses all that it would have made" {
  var plan = varied(small_plan(), station: "Low Station", hours: 13, days_after: 0)
  plan.starts = [start_at("2027-03-05", 23)]
  expect rows(open_plan(plan), "#ranking") == [
    "1 | Fri 5 Mar 2027, 23:00 | 705,600.00 | 453,600.00 | 252,000.00 | 0.00 | 252,000.00 | +468,000 | 0",
  ]
}

// The pond keeps 50,000 m³ that's good for 1.5 kWh each, and 17,600 less is bound for the weir.
test "leftover water is shown, and its worth comes off the cost" {
  var plan = small_plan()
  plan.shutdown.days_after = 0
  expect rows(open_plan(plan), "#ranking")[1]
    == "2 | Mon 1 Mar 2027, 00:00 | 201,600.00 | 39,600.00 | 162,000.00 | 66,200.00 | 95,800.00 estimate | +14,800 | +32,400"
}

// Saturday loses the top station Nu 64,800, and its pond keeps 50,000 m³ at a kWh each. The low
// station can take no water, so it adds nothing to that.
test "leftover water is worth nothing at a station that can't take it" {
  idle = Station { turbines: 1, flow_each: 0, yield: 0.5, lowest_price: 0 }
  plan = varied(with_station(small_plan(), "Low Station", idle), days_after: 0)
  expect open_plan(plan)
    .has_text(css(".answer"), "costs Nu 14,800 estimate if it starts on Sat 6 Mar")
}

// The page runs as JavaScript, and the rules' own tests don't.
test "the page ranks generated plans as the rules do" {
  plan = sketched(each(0..8))
  ranked = rank(studied(plan), plan.starts)
  expect rows(open_plan(plan), "#ranking") == List.filled_by(ranked.size, at => {
    (found, dams) = (ranked[at], ranked[at].taken.dams)
    (normal, shut) = (dams.sum(it => it.normal.earnings), dams.sum(it => it.shut.earnings))
    money = [normal, shut, normal - shut, dams.sum(it => it.worth), found.taken.cost]
    water = [
      dams.sum(it => it.shut.spilled - it.normal.spilled),
      dams.sum(it => it.shut.leftover - it.normal.leftover),
    ]
    marks = (if found.is_final { "" } else { " estimate" })
      + (if found.taken.is_flagged() { " drier riverbed" } else { "" })
    drawdown = if plan.shutdown.lead_in == 0 {
      ""
    } else {
      " | {found.taken.drawdown} | {words.amount(found.saving)}"
    }

    "{at + 1} | {words.start(found.start)} | {money.map(words.amount).join(" | ")}{marks} | {water.map(words.change).join(" | ")}{drawdown}"
  })
}

// An hour makes 12 × 19,999.97 × 3,600 × 9.999 = 8,639,123,041 whole kWh, and 2,159 hours of that
// at Nu 99.99 are more chhertum than a JavaScript number holds exactly.
test "the page prices the largest figures to the chhertum" {
  station = Station { turbines: 12, flow_each: 19_999.97, yield: 9.999, lowest_price: 0 }
  var plan = with_station(largest_plan(), "Station", station)
  plan.prices = Prices { weekday: List.filled(24, 99.99), weekend: List.filled(24, 99.99) }
  plan.shutdown.hours = 2159
  expect costs(open_plan(plan)) == ["1,865,000,145,885,444.81"]
}

test "a damaged save gives the example, and says so" {
  tab = open_tab("/")
  expect tab.count(css("[role=alert]")) == 0
  tab.store(:local, "plan", "\{")
  tab.reload()
  expect tab.has_text(css("[role=alert]"), "couldn’t be read") and rows(tab, "#ranking").size == 5
}

test "the help opens and closes" {
  tab = open_tab("/")
  tab.click("Help")
  expect tab.is_visible("Each hour, at each pond") and tab.is_visible("Drawing the pond down")
  expect tab.has_text(css(".help ul"), "no credit for water that would have spilled anyway")
  expect tab.has_text(css(".help"), "takes only what the pond holds above its lowest level")
  tab.press("escape")
  expect not tab.is_visible("Each hour, at each pond")
}

test "the page fits a phone" {
  tab = open_tab("/")
  tab.resize(390, 800)
  enter(tab, "Lead-in", each("0", "48"))
  for panel in ["Shutdown", "Places", "Prices"] {
    tab.click(panel)
    expect not tab.overflows_horizontally(css("html"))
  }
}

test "no run of random steps breaks the page" {
  set_time_limit(120s)
  open_plan(small_plan()).run_random_steps(80)
}

test "the longest shutdown is priced and drawn" {
  tab = open_plan(small_plan())
  enter(tab, "Follow the water for", "30")
  enter(tab, "Stopped for", "2160")
  expect tab.has_text(css("#now"), "Hour 2160 of 2880")
  expect tab.texts(css(".missed strong")) == ["69,984,000 m³"]
}

test "the longest shutdown is priced and drawn after the longest lead-in" {
  set_time_limit(120s)
  tab = open_plan(varied(small_plan(), hours: 2160, lead_in: 72, days_after: 30))
  expect tab.has_text(css("#now"), "Hour 2232 of 2952")
  expect tab.texts(css(".missed strong")) == ["69,984,000 m³"]
}
