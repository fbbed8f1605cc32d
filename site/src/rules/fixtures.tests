// The plans that tests begin from, and the ways to vary one. sketches.tests generates others.
import time
import ./calendar { HourOfDay, Prices, Start }
import ./diagram { Diagram, Id, Point }
import ./example { blank, three_dams }
import ./network { Dam, Network, Stream }
import ./plan { DaysAfter, LeadIn, Plan, Shutdown, ShutdownHours }
import ./ranking { Outcome, rank }
import ./river { Route }
import ./trial { Study }
import ./units { Flow, TurbineCount, Volume }
import ./works { Pond, Station, Tributary }

pub fn start_at(date: Str, hour: HourOfDay) -> Start {
  Start { day: time.Date.parse(date) else panic("that's a date"), hour }
}

// A river that's small enough to work out by hand. The stream brings 36,000 m³ an hour, and twice
// that in July. The upper station stops for two hours, and the water is followed for a day more.
pub fn small_plan() -> Plan {
  var river = Diagram()
  flows = List.filled_by(12, month => if month == 6 { Flow(20) } else { Flow(10) })
  _ = river.add("Stream", Point { x: 100, y: 300 }, :tributary(Tributary { flows }))
  _ = river.add("Top Pond", Point { x: 300, y: 300 }, :pond(Pond {
    capacity: 50_000,
    starting: 0,
    reserve: 1,
  }))

  _ = river.add("Top Station", Point { x: 500, y: 150 }, :station(Station {
    turbines: 2,
    flow_each: 6,
    yield: 1,
    lowest_price: 0,
  }))

  _ = river.add("Top Spillway", Point { x: 500, y: 450 }, :spillway)
  _ = river.add("Weir", Point { x: 700, y: 300 }, :pond(Pond {
    capacity: 0,
    starting: 0,
    reserve: 0,
  }))

  _ = river.add("Low Station", Point { x: 900, y: 150 }, :station(Station {
    turbines: 1,
    flow_each: 10,
    yield: 0.5,
    lowest_price: 0,
  }))

  for (from, to) in [
    (stream, top_pond),
    (top_pond, top_station),
    (top_pond, top_spillway),
    (top_station, weir),
    (top_spillway, weir),
    (weir, low_station),
  ] {
    river.connect(from, to) catch _ { panic("the river is wired wrongly") }
  }

  river.set_travel(top_spillway, 2)

  Plan {
    diagram: river,
    prices: Prices { weekday: List.filled(24, 2), weekend: List.filled(24, 1) },
    shutdown: Shutdown {
      station: top_station,
      turbines: 2,
      hours: 2,
      days_after: 1,
      leftover_price: 1,
    },
    // A Monday, a Thursday in the monsoon, and a Saturday.
    starts: [start_at("2027-03-01", 0), start_at("2027-07-01", 0), start_at("2027-03-06", 0)],
  }
}

// The ids of the small plan's places.
pub const stream = 1
pub const top_pond = 2
pub const top_station = 3
pub const top_spillway = 4
pub const weir = 5
pub const low_station = 6

expect [stream, top_pond, top_station, top_spillway, weir, low_station].map(
  id => small_plan().diagram.name(id)
) == ["Stream", "Top Pond", "Top Station", "Top Spillway", "Weir", "Low Station"]

// The small plan's river as a network, which run.tests follows hour by hour. The upper dam keeps
// 3,600 m³ an hour for the riverbed, and its turbines can take 43,200. The lower one has no
// storage, and can take 36,000.
pub fn two_dams() -> Network {
  upper = Dam {
    id: 1,
    pond: Pond { capacity: 50_000, starting: 0, reserve: 1 },
    station: Station { turbines: 2, flow_each: 6, yield: 1, lowest_price: 0 },
    tailrace: Route { to: 1, hours: 1 },
    riverbed: Route { to: 1, hours: 2 },
  }

  lower = Dam {
    id: 2,
    pond: Pond { capacity: 0, starting: 0, reserve: 0 },
    station: Station { turbines: 1, flow_each: 10, yield: 0.5, lowest_price: 0 },
    tailrace: Route { to: 2, hours: 0 },
    riverbed: Route { to: 2, hours: 0 },
  }

  tributary = Tributary { flows: List.filled(12, 10) }
  Network {
    streams: [Stream { id: 0, tributary, route: Route { to: 0, hours: 1 } }],
    dams: [upper, lower],
  }
}

// One dam with every figure at its limit.
pub fn largest_plan() -> Plan {
  var plan = blank()
  corner = Point { x: 0, y: 0 }
  pond = plan.diagram.add("Pond", corner, :pond(Pond {
    capacity: 10_000_000_000,
    starting: 10_000_000_000,
    reserve: 0,
  }))

  station = plan.diagram.add("Station", corner, :station(Station {
    turbines: 12,
    flow_each: 20_000,
    yield: 10,
    lowest_price: 0,
  }))

  plan.diagram.connect(pond, station)
  for _ in 0..12 {
    feeder =
      plan.diagram.add("Stream", corner, :tributary(Tributary { flows: List.filled(12, 20_000) }))
    plan.diagram.connect(feeder, pond)
    plan.diagram.set_travel(feeder, 72)
  }

  plan.prices = Prices { weekday: List.filled(24, 100), weekend: List.filled(24, 100) }
  plan.shutdown = Shutdown {
    station,
    turbines: 12,
    hours: 2160,
    days_after: 30,
    leftover_price: 100,
  }

  plan.starts = [start_at("2199-12-31", 23)]
  plan
}

// A copy of the plan, with whichever of these are given. Reserves and levels go by the dam's name.
pub fn varied(
  plan: Plan,
  station: Text? = none,
  turbines: TurbineCount? = none,
  hours: ShutdownHours? = none,
  lead_in: LeadIn? = none,
  days_after: DaysAfter? = none,
  reserves: List<(Text, Flow)> = [],
  levels: List<(Text, Volume)> = [],
) -> Plan {
  was = plan.shutdown
  var changed = copy plan
  changed.shutdown = Shutdown {
    ..was,
    station: if station is some(name) { id_of(plan, name) } else { was.station },
    turbines: turbines else was.turbines,
    hours: hours else was.hours,
    lead_in: lead_in else was.lead_in,
    days_after: days_after else was.days_after,
  }

  for (dam, reserve) in reserves {
    changed = with_pond(changed, "{dam} Pond", it => it.reserve = reserve)
  }

  for (dam, level) in levels {
    changed = with_pond(changed, "{dam} Pond", it => it.lowest_level = level)
  }

  changed
}

pub fn with_pond(take plan: Plan, name: Str, make_change: fn(edit Pond)) -> Plan {
  id = id_of(plan, name)
  plan.diagram.change(id, place => {
    if edit place.works is :pond(it) { make_change(edit it) } else { panic("that isn't a pond") }
  })

  plan
}

pub fn with_station(take plan: Plan, name: Str, station: Station) -> Plan {
  id = id_of(plan, name)
  plan.diagram.change(id, place => place.works = :station(station))
  plan
}

pub fn id_of(plan: Plan, name: Str) -> Id {
  plan.diagram.places.first_where(it => it.name == name)?.id else panic("no place has that name")
}

// Three of Dorji's turbines stop for 8 hours, after a lead-in of 48.
pub fn short_stop_at_dorji(days_after: DaysAfter) -> Plan {
  varied(
    three_dams(),
    station: "Dorji Station",
    turbines: 3,
    hours: 8,
    lead_in: 48,
    days_after: days_after,
  )
}

pub fn studied(plan: Plan) -> Study { plan.study() else panic("a pond feeds the chosen station") }

// The ranked dates, each with what's said of it.
pub fn report(plan: Plan, say: fn(Outcome) -> Text) -> List<Text> {
  rank(studied(plan), plan.starts).map(it => "{it.start.day} {say(it)}")
}

pub fn standing(found: Outcome) -> Text {
  "{found.taken.cost} {if found.is_final { "final" } else { "estimate" }}"
}
