// Generated rivers are checked against a slow model, which reads the diagram itself. It has no
// network and no water in transit: it asks each place what left it some hours ago.
import time
import ./calendar { start_at }
import ./diagram { Point, Works }
import ./ranking { outcome }
import ./units { Flow, Money }
import ./works { Pond, Station, Tributary }

type Small = Int where 0 <= it <= 5

// A tributary and the dam that it feeds. The dam's two ways out each skip some of the dams below.
data Sketch {
  flow: Small,
  capacity: Small,
  starting: Small,
  reserve: Small,
  turbines: Small,
  lowest_price: Small,
  hours: (Small, Small, Small),
  skips: (Bool, Bool),
}

fn Diagram.sketch(edit self, works: Works) -> Id { @add("Place", Point { x: 0, y: 0 }, works) }

fn Diagram.lead(edit self, from: Id, to: Id?, hours: Small) {
  @connect(from, to else return)
  @set_travel(from, hours)
}

// The dams are drawn from the bottom up, and `chosen` picks the station that is shut.
fn sketched(sketches: [Sketch], chosen: Size, turbines: TurbineCount) -> Plan {
  var diagram = Diagram {}, stations = List<Id>()
  var below: List<Id> = [diagram.sketch(:outlet)]
  for it in sketches {
    capacity = it.capacity * 9001
    starting = min(capacity, it.starting * 7001)
    pond = diagram.sketch(:pond(Pond { capacity, starting, reserve: Flow.units(it.reserve * 37) }))
    flows = List.filled_by(12, month => Flow.units(it.flow * (50 + 21 * month)))
    diagram.lead(diagram.sketch(:tributary(Tributary { flows })), pond, it.hours.0)

    spillway = diagram.sketch(:spillway)
    diagram.connect(pond, spillway)
    diagram.lead(spillway, below.get(if it.skips.0 { 1 } else { 0 }), it.hours.1)
    if it.turbines > 0 {
      lowest_price = Price.units(it.lowest_price * 60)
      figures = Station { turbines: it.turbines, flow_each: 2.11, yield: 1.037, lowest_price }
      station = diagram.sketch(:station(figures))
      diagram.connect(pond, station)
      diagram.lead(station, below.get(if it.skips.1 { 1 } else { 0 }), it.hours.2)
      stations.push(station)
    }

    below.insert(0, pond)
  }

  Plan {
    diagram,
    prices: Prices {
      weekday: List.filled_by(24, hour => Price.units(100 + hour % 5 * 53)),
      weekend: List.filled_by(24, hour => Price.units(90 + hour % 3 * 71)),
    },
    shutdown: Shutdown {
      station: stations.get(chosen % max(1, stations.size)),
      turbines,
      hours: 7,
      days_after: 1,
      leftover_price: 2,
    },
    starts: [start_at("2027-04-30", 20)],
  }
}

// The model begins this many hours early, with no storage, to get the river flowing.
const lead_in = 30
const span = lead_in + 7 + 24

data Modeled { turbines: List<Int>, overflow: List<Int>, spilled: Int, stored: Int, chhertum: Int }

fn moment(plan: Plan, step: Int) -> Moment {
  plan.starts[0].day.start_of_day() + 1h * (plan.starts[0].hour + max(0, step - lead_in))
}

fn leaving(plan: Plan, id: Id, is_shut: Bool) -> List<Int> {
  match (plan.diagram.place(id) else panic("it's wired")).works {
    :tributary(it) =>
      List.filled_by(span, step => it.flows[time.date(moment(plan, step)).month - 1].units * 36)
    else => {
      dam = model(plan, (plan.diagram.wire_to(id) else panic("it's fed")).from, is_shut)
      if plan.diagram.station(id) is none { dam.overflow } else { dam.turbines }
    }
  }
}

fn model(plan: Plan, id: Id, is_shut: Bool) -> Modeled {
  some(:pond(pond)) = plan.diagram.place(id)?.works else panic("it's a pond")
  var arriving = List.filled(span, 0)
  for wire in plan.diagram.wires.filter(it => it.to == id) {
    left = leaving(plan, wire.from, is_shut)
    for step in wire.hours..span { arriving[step] += left[step - wire.hours] }
  }

  station_id = plan.diagram.fed_by(id, :station)?.id else 0
  station = plan.diagram.station(station_id)
  var dam = Modeled { turbines: [], overflow: [], spilled: 0, stored: 0, chhertum: 0 }
  for step, arrived in arriving {
    if step == lead_in {
      (dam.stored, dam.spilled, dam.chhertum) = (pond.starting, 0, 0)
    }

    capacity = if step < lead_in { 0 } else { pond.capacity }
    day = if time.date(moment(plan, step)).weekday() > 5 {
      plan.prices.weekend
    } else {
      plan.prices.weekday
    }

    price = day[moment(plan, step).ms() / 3_600_000 % 24]

    var level = dam.stored + arrived, used = 0
    riverbed = min(level, pond.reserve.units * 36)
    level -= riverbed
    if station is some(it) {
      is_stopped = is_shut and plan.shutdown.station == station_id and lead_in <= step < lead_in + 7
      floor = if price < it.lowest_price { capacity } else { 0 }
      for _ in (if is_stopped { plan.shutdown.turbines } else { 0 })..it.turbines {
        used += (level - used - floor).clamp(0, it.flow_each.units * 36)
      }

      dam.chhertum += used * it.yield.units / 1000 * price.units
    }

    spilled = max(0, level - used - capacity)
    dam.stored = level - used - spilled
    dam.spilled += spilled
    dam.turbines.push(used)
    dam.overflow.push(riverbed + spilled)
  }

  dam
}

test "every dam earns, spills and stores what the slow model says" (
  sketches: [Sketch; 4],
  chosen: Small,
  turbines: Small,
) {
  plan = sketched(sketches, chosen, turbines + 1)
  study = plan.study() else return
  trial = study.try_date(plan.starts[0])
  for at, effect in outcome(study, plan.starts[0]).dams {
    id = study.network.dams[at].id
    (normal, shut) = (model(plan, id, false), model(plan, id, true))
    expect (effect.normal.earnings.units, effect.normal.spilled)
      == (normal.chhertum, normal.spilled)
    expect (effect.shut.earnings.units, effect.shut.spilled) == (shut.chhertum, shut.spilled)
    expect trial.shut.accounts[study.hours].stored[at] == shut.stored
  }
}

test "the missed water is all spilled, held or given to the riverbed, and none counts twice" (
  sketches: [Sketch; 4],
  chosen: Small,
  turbines: Small,
) {
  plan = sketched(sketches, chosen, turbines + 1)
  fate = outcome(plan.study() else return, plan.starts[0]).fate
  parts = [fate.spilled, fate.riverbed, fate.sold_later, fate.still_held]
  expect parts.sum() == fate.missed and parts.all(part => part >= 0)
}

test "stopping no turbines costs nothing" (sketches: [Sketch; 4], chosen: Small) {
  plan = sketched(sketches, chosen, 1)
  study = plan.study() else return
  idle = Study { ..study, outage: Outage { ..study.outage, turbines: 0 } }
  expect outcome(idle, plan.starts[0]).cost == Money(0)
}

test "a plan reads back as it was saved" (sketches: [Sketch; 2]) {
  plan = sketched(sketches, 0, 1)
  expect read(json.encode(plan)) == plan
}

test "a damaged plan isn't read" {
  good = sketched([], 0, 1)
  expect read(json.encode(good)) == good
  expect read(json.encode(Plan { ..good, starts: good.starts + good.starts })) is none
  expect read(json.encode(Plan { ..good, shutdown: Shutdown { ..good.shutdown, station: 1 } }))
    is none
  expect read(json.encode(good).replace(`"wires":[]`, `"wires":[{"from":1,"to":1,"hours":0}]`))
    is none
  expect read(each("", "[]", "\{}")) is none
}

test "the largest figures that can be entered are still priced exactly" {
  var plan = sketched([], 0, 12)
  pond = plan.diagram.sketch(:pond(Pond {
    capacity: 10_000_000_000,
    starting: 10_000_000_000,
    reserve: 0,
  }))

  station = plan.diagram.sketch(:station(Station {
    turbines: 12,
    flow_each: 20_000,
    yield: 10,
    lowest_price: 0,
  }))

  plan.diagram.connect(pond, station)
  for _ in 0..12 {
    plan.diagram.lead(
      plan.diagram.sketch(:tributary(Tributary { flows: List.filled(12, 20_000) })),
      pond,
      5,
    )
  }

  plan.prices = Prices { weekday: List.filled(24, 100), weekend: List.filled(24, 100) }
  plan.shutdown = Shutdown {
    station,
    turbines: 12,
    hours: 2160,
    days_after: 30,
    leftover_price: 100,
  }

  found = outcome(plan.study() else panic("the station is fed"), start_at("2199-12-31", 23))
  expect found.cost == Money(1000) * (12 * 20_000 * 3600 * 2160)
}
