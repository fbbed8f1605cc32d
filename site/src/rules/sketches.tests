// Plans of every shape that a clerk can draw, each made from a seed. The figures are close enough
// in size that ponds fill, spill and run dry.
import random { Rng }
import time
import ./calendar { Prices, Start }
import ./diagram { Diagram, Id, Kind, Point, Works, shuffled }
import ./fixtures { studied }
import ./plan { Plan, Shutdown }
import ./units { Flow, Price, Yield }
import ./works { Pond, Station, Tributary }

pub fn sketched(seed: Int) -> Plan {
  var rng = random.new(seed), diagram = Diagram(), stations = List<Id>()

  // The dams are drawn from the bottom up, and each way out leads to any place below.
  var below: List<Id> = [diagram.sketch(edit rng, :outlet)]
  for _ in 0..=rng.below(5) {
    pond = diagram.sketch(edit rng, :pond)
    for _ in 0..rng.below(4) {
      diagram.lead(edit rng, diagram.sketch(edit rng, :tributary), [pond])
    }

    for kind in [Kind.station, :spillway] {
      is_needed = kind == :station and stations.is_empty()
      if not is_needed and rng.chance(0.25) { continue }
      way_out = diagram.sketch(edit rng, kind)
      diagram.connect(pond, way_out)
      diagram.lead(edit rng, way_out, below)
      if kind == :station { stations.push(way_out) }
    }

    below.push(pond)
  }

  // Some places have nothing to feed them, and some tributaries miss every pond.
  for kind in [Kind.tributary, :station, :spillway, :outlet] {
    if rng.chance(0.7) { continue }
    stray = diagram.sketch(edit rng, kind)
    if kind != :outlet { diagram.lead(edit rng, stray, below) }
  }

  diagram = shuffled(diagram, edit rng)

  // A file may give hours to a pond's own wires, where they mean nothing.
  for pond in below[1..] { diagram.set_travel(pond, rng.below(3)) }

  var plan = Plan {
    diagram,
    prices: Prices { weekday: day_of_prices(edit rng), weekend: day_of_prices(edit rng) },
    shutdown: Shutdown {
      station: rng.choice(stations),
      turbines: 1 + rng.below(5),
      hours: 1 + rng.below(40),
      days_after: if rng.chance(0.05) { 30 } else { rng.below(2) * rng.below(5) },
      leftover_price: Price.units(rng.below(10) * 37),
    },
    starts: rng.sample(awkward_days, 3).map(day => Start {
      day: time.Date.parse(day) else panic("that's a date"),
      hour: rng.below(24),
    }),
  }

  plan.shutdown.lead_in = if rng.chance(0.05) { 72 } else { min(1, rng.below(3)) * rng.below(20) }
  if rng.chance(0.4) { plan.make_thirsty(edit rng, stations[stations.size - 1]) }
  if rng.chance(0.4) {
    // The station has turbines to spare.
    plan.make_peaking(edit rng, 4 + rng.below(20), 20 + 10 * rng.below(3))
  } else if rng.chance(0.3) {
    // As in the monsoon, it gets more than its turbines can take, and soon spills anyway.
    plan.make_peaking(edit rng, 1 + rng.below(4), 5 + rng.below(5))
  }

  if rng.chance(0.5) {
    for pond in below[1..] { plan.diagram.give_level(edit rng, pond) }
  }

  plan
}

// A third of the ponds start right at their lowest level.
fn Diagram.give_level(edit self, edit rng: Rng, pond: Id) {
  @change(pond, place => if edit place.works is :pond(it) {
    it.lowest_level = if rng.below(3) == 0 { it.starting } else { rng.below(it.starting + 1) }
  })
}

// Gives the stopped station a pond that fills while it waits for its price. The pond holds so many
// hours of the dam's water, and the turbines can take so many tenths of its flow.
fn Plan.make_peaking(edit self, edit rng: Rng, hours: Int, tenths: Int) {
  study = studied(self)
  steady = study.try_date(@starts[0], 0).normal.steady[study.outage.dam]
  water = steady.turbines + steady.spilled

  // A dam whose riverbed takes all its water keeps the pond that it has.
  if water == 0 { return }
  @diagram.change(
    study.network.dams[study.outage.dam].id,
    place => if edit place.works is :pond(it) {
      capacity = water * hours
      it = Pond { ..it, capacity, starting: rng.below(capacity + 1) }
    },
  )

  station = @shutdown.station else panic("a station is chosen")
  @diagram.change(station, place => if edit place.works is :station(it) {
    it.flow_each = Flow.units(water / 36 * tenths / 10 / it.turbines)
    it.lowest_price = Price.units((5 + rng.below(3)) * 53)
  })
}

// Any one of the drawdowns that the plan's lead-in has room for.
pub fn some_drawdown(plan: Plan, seed: Int) -> Size {
  3 * seed.floor_mod(plan.shutdown.lead_in / 3 + 1)
}

// Stops the top station, and has the dams below it owe their riverbeds most of what they get.
fn Plan.make_thirsty(edit self, edit rng: Rng, top: Id) {
  @shutdown.station = top
  study = studied(self)
  steady = study.try_date(@starts[0], 0).normal.steady
  for at in study.outage.dam + 1..steady.size {
    water = steady[at].riverbed + steady[at].turbines + steady[at].spilled
    reserve = Flow.units(water / 36 * (6 + rng.below(5)) / 10)
    @diagram.change(study.network.dams[at].id, place => if edit place.works is :pond(it) {
      it.reserve = reserve
    })
  }
}

// Runs that begin on these cross a weekend, a month's end, a year's end or a leap day.
const awkward_days: List<Text> = [
  "2000-01-01", "2027-01-31", "2027-04-30", "2027-06-09", "2027-07-30", "2027-10-31", "2027-12-31",
  "2028-02-28", "2100-02-28", "2199-12-31",
]

fn day_of_prices(edit rng: Rng) -> List<Price> {
  List.filled_by(24, _ => Price.units(rng.below(8) * 53))
}

fn Diagram.sketch(edit self, edit rng: Rng, kind: Kind) -> Id {
  @add("Place", Point { x: 0, y: 0 }, works_of(edit rng, kind))
}

fn works_of(edit rng: Rng, kind: Kind) -> Works {
  match kind {
    :tributary => :tributary(Tributary { flows: List.filled_by(12, _ => flow(edit rng, 900)) })
    :pond => {
      capacity = rng.below(4) * rng.below(200_000)
      starting = min(capacity, rng.below(3) * rng.below(capacity + 1))
      :pond(Pond { capacity, starting, reserve: flow(edit rng, 400) })
    }
    :station => :station(Station {
      turbines: if rng.chance(0.1) { 12 } else { 1 + rng.below(4) },
      flow_each: flow(edit rng, 600),
      yield: Yield.units(rng.below(2500)),
      lowest_price: Price.units(rng.below(7) * 53),
    })
    :spillway => :spillway
    :outlet => :outlet
  }
}

fn flow(edit rng: Rng, most: Int) -> Flow {
  if rng.chance(0.1) { 0 } else { Flow.units(rng.below(most)) }
}

// Leads a place to one of these, most often the last, or now and then to nowhere.
fn Diagram.lead(edit self, edit rng: Rng, from: Id, choices: [Id]) {
  if rng.chance(0.1) { return }
  nearest = choices[choices.size - 1]
  @connect(from, if rng.chance(0.5) { nearest } else { choices[rng.below(choices.size)] })
  @set_travel(from, match rng.below(6) {
    0 => 0
    1 => 72
    2 => rng.below(73)
    else => rng.below(6)
  })
}
