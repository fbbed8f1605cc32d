// A river that's small enough to work out by hand. rules/run.tests follows it hour by hour.
import json
import test_tabs { BrowserTab, css, open_blank_tab }
import ./rules/calendar { Prices, start_at }
import ./rules/diagram { Diagram, Point }
import ./rules/plan as plans { Plan, Shutdown }
import ./rules/units { Flow }
import ./rules/works { Pond, Station, Tributary }

// The stream brings 36,000 m³ an hour, and twice that in July. The upper station stops for two
// hours, and the water is followed for a day after that.
pub fn small_plan() -> Plan {
  var river = Diagram()
  flows = List.filled_by(12, month => if month == 6 { Flow(20) } else { Flow(10) })
  stream = river.add("Stream", Point { x: 100, y: 300 }, :tributary(Tributary { flows }))
  pond = river.add("Top Pond", Point { x: 300, y: 300 }, :pond(Pond {
    capacity: 50_000,
    starting: 0,
    reserve: 1,
  }))

  top = river.add("Top Station", Point { x: 500, y: 150 }, :station(Station {
    turbines: 2,
    flow_each: 6,
    yield: 1,
    lowest_price: 0,
  }))

  spillway = river.add("Top Spillway", Point { x: 500, y: 450 }, :spillway)
  weir = river.add("Weir", Point { x: 700, y: 300 }, :pond(Pond {
    capacity: 0,
    starting: 0,
    reserve: 0,
  }))

  low = river.add("Low Station", Point { x: 900, y: 150 }, :station(Station {
    turbines: 1,
    flow_each: 10,
    yield: 0.5,
    lowest_price: 0,
  }))

  for (from, to) in [
    (stream, pond),
    (pond, top),
    (pond, spillway),
    (top, weir),
    (spillway, weir),
    (weir, low),
  ] {
    river.connect(from, to) catch _ { panic("the river is wired wrongly") }
  }

  river.set_travel(spillway, 2)

  Plan {
    diagram: river,
    prices: Prices { weekday: List.filled(24, 2), weekend: List.filled(24, 1) },
    shutdown: Shutdown { station: top, turbines: 2, hours: 2, days_after: 1, leftover_price: 1 },
    // A Monday, a Thursday in the monsoon, and a Saturday.
    starts: [start_at("2027-03-01", 0), start_at("2027-07-01", 0), start_at("2027-03-06", 0)],
  }
}

pub fn open_plan(plan: Plan) -> BrowserTab {
  tab = open_blank_tab()
  tab.store(:local, "plan", json.encode(plan))
  tab.visit("/")
  tab
}

pub fn saved_plan(tab: BrowserTab) -> Plan? { plans.read(try tab.stored(:local, "plan")) }

// The rows of a table, with " | " between their cells.
pub fn rows(tab: BrowserTab, table: Str) -> List<Text> {
  width = tab.count(css("{table} thead th"))
  tab.texts(css("{table} tbody td:not([colspan])")).chunks(width).map(cells => cells.join(" | "))
}

pub fn enter(tab: BrowserTab, field: Str, text: Str) {
  tab.type(field, text)
  tab.press("enter")
}
