// Passes water down a network, hour by hour.
import time
import ./network { Dam, Network, Stream }
import ./outage { Duty, Outage }
import ./pond { Orders, Share, heeds_level, heeds_price, is_sound, share_out }
import ./river { Account, River, Route }
import ./travel {
  arriving, dam_sends, dams_send, due_at, due_from, is_on_time, passes_on, sent, streams_send,
}
import ./units { Money, Price, Water, hourly, kilowatt_hours, longest_travel, sale }

part proofs/run

// What an hour brings, which is the same with and without a shutdown.
pub data Conditions { month: time.Month, price: Price }

pub data DamHour { arrived: Water, share: Share, energy: Int, earnings: Money }

pub data Run {
  // What each dam was passing on before the first hour.
  steady: List<Share>,
  // For each hour, what happened at each dam.
  hours: List<List<DamHour>>,
  // The water as each hour began, and lastly as the run ended.
  accounts: List<Account>,
  // For each pond, the water on its way as the run ended, by the hour in which it will arrive.
  still_due: List<List<Water>>,
}

// One dam's hour is sound by the figures that were entered for it, joins up the pond's level before
// and after, and earns what its whole kilowatt-hours sell for.
pub spec fn keeps_rules(
  dam: Dam,
  price: Price,
  duty: Duty,
  before: Water,
  hour: DamHour,
  after: Water,
) -> Bool {
  stopped = if duty is :stopped(turbines) { turbines } else { 0 }
  limit = if dam.station is some(station) { station.limit(stopped) } else { 0 }
  is_selling =
    dam.station is some(station) and (duty is :drawing_down or price >= station.lowest_price)
  watt_hours = if dam.station is some(station) {
    hour.share.turbines * station.yield.units
  } else {
    0
  }

  is_sound(hour.share, before + hour.arrived, hourly(dam.pond.reserve), dam.pond.capacity, limit)
    and heeds_level(hour.share, dam.pond.lowest_level)
    and heeds_price(hour.share, is_selling, dam.pond.lowest_level, dam.pond.capacity, limit)
    and hour.share.stored == after
    and hour.energy == watt_hours / 1000
    and hour.earnings.units == hour.energy * price.units
}

spec fn all_keep_rules(
  dams: [Dam],
  price: Price,
  outage: Outage,
  hour: Size,
  before: [Water],
  done: [DamHour],
  after: [Water],
) -> Bool {
  before.size == dams.size
    and done.size == dams.size
    and after.size == dams.size
    and every at, dam in dams {
      keeps_rules(dam, price, outage.duty(at, hour), before[at], done[at], after[at])
    }
}

// Every dam kept the rules in every hour, and the only new water was what the tributaries brought.
pub spec fn is_sound_run(
  run: Run,
  network: Network,
  conditions: [Conditions],
  outage: Outage,
) -> Bool {
  run.hours.size == conditions.size
    and run.accounts.size == conditions.size + 1
    and every hour, now in conditions {
      (before, after) = (run.accounts[hour], run.accounts[hour + 1])
      after.entered == before.entered + inflow(network, now.month)
        and all_keep_rules(
          network.dams,
          now.price,
          outage,
          hour,
          before.stored,
          run.hours[hour],
          after.stored,
        )
    }
}

spec fn inflow(network: Network, month: time.Month) -> Int {
  network.streams.sum(stream => stream.tributary.supply(month))
}

pub fn follow(network: Network, conditions: [Conditions], outage: Outage) -> Run {
  require conditions.size > 0
  claim is_sound_run(result, network, conditions, outage)
  claim is_on_time(result, network, conditions)
  claim travel.lists_what_is_due(result, network, conditions)
  claim result.accounts[0].stored == network.starting_storage()

  var river = River(network.starting_storage())
  steady = set_flowing(edit river, network, conditions[0].month)
  var run = Run { steady, hours: [], accounts: [river.account()], still_due: [] }
  prove every to in 0..=network.dams.size, hour: Int {
    arriving(run, network, conditions, to, hour)
      == sent(network, conditions[0].month, run.steady, due_from(to, hour + 1))
  } by {
    travel.steady_flow_is_due(run, network, conditions, to, hour)
  }

  proof counts_what_is_due(river, run, network, conditions)
  for hour, now in conditions {
    invariant is_sound_run(run, network, conditions[..hour], outage)
    invariant run.accounts[hour].stored == river.ponds
      and run.accounts[hour].entered == river.entered
    invariant is_in_step(river, run, network, conditions)

    spec before = run
    run.hours.push(pass_hour(edit river, network, now, outage, hour))
    run.accounts.push(river.account())
    proof one_more_hour(before, run, network, conditions)

    // The river is in step again, and so what's traveling is what is still to arrive.
    prove every to in 0..=network.dams.size, later: Size {
      river.due(to, later) == arriving(run, network, conditions, to, hour + 1 + later)
    }

    prove travel.arrived_on_time(run, network, conditions)
    proof counts_what_is_due(river, run, network, conditions)
  }

  spec ended = run
  run.still_due = river.timetable()

  // Noting the timetable changes nothing that the dams let out.
  prove every to: Int, hour: Int {
    arriving(run, network, conditions, to, hour) == arriving(ended, network, conditions, to, hour)
  } by {
    travel.same_hours_arrive_alike(run, ended, network, conditions, to, hour)
  }

  run
}

fn pass_hour(
  edit river: River,
  network: Network,
  now: Conditions,
  outage: Outage,
  hour: Size,
) -> List<DamHour> {
  require river.ponds.size == network.dams.size
  claim river.entered == old river.entered + inflow(network, now.month)
  claim all_keep_rules(network.dams, now.price, outage, hour, old river.ponds, result, river.ponds)
  claim has_passed_hour(old river, river, network, now.month, result)

  for count, stream in network.streams {
    invariant has_poured(old river, river, network.streams, count, now.month)

    river.pour(stream.tributary.supply(now.month), stream.route)
  }

  var done = List<DamHour>()
  for at, dam in network.dams {
    invariant done.size == at and river.ponds.size == network.dams.size
    invariant every later in at..network.dams.size { river.ponds[later] == old river.ponds[later] }
    invariant every above in 0..at {
      keeps_rules(
        network.dams[above],
        now.price,
        outage.duty(above, hour),
        old river.ponds[above],
        done[above],
        river.ponds[above],
      )
    }

    invariant river.gone == old river.gone
    invariant has_worked(old river, river, network, now.month, done, at)

    spec above = done
    done.push(work_dam(edit river, at, dam, now.price, outage.duty(at, hour)))
    proof one_more_dam(network, now.month, above, done)
  }

  river.drain()
  done
}

fn work_dam(edit river: River, at: Size, dam: Dam, price: Price, duty: Duty) -> DamHour {
  require at < river.ponds.size
  claim river.ponds == (old river.ponds).with_item_at(at, result.share.stored)
  claim river.entered == old river.entered and river.gone == old river.gone
  claim result.arrived == (old river).due(at, 0)
  claim every to: Size, later: Size {
    river.due(to, later)
      == (old river).due(to, if to == at { later + 1 } else { later })
        + dam_sends(dam, result.share, due_at(to, later))
  }

  claim keeps_rules(dam, price, duty, old river.ponds[at], result, river.ponds[at])

  arrived = river.fill(at)
  share = share_out(river.ponds[at], orders(dam, price, duty))
  river.release(at, share.riverbed + share.spilled, dam.riverbed)
  river.release(at, share.turbines, dam.tailrace)
  energy = kilowatt_hours(share.turbines, dam.station?.yield.units else 0)
  DamHour { arrived, share, energy, earnings: sale(energy, price) }
}

fn orders(dam: Dam, price: Price, duty: Duty) -> Orders {
  Orders {
    reserve: hourly(dam.pond.reserve),
    capacity: dam.pond.capacity,
    lowest_level: dam.pond.lowest_level,
    turbine_limit: dam.station?.limit(duty.turbines_stopped()) else 0,
    is_selling: dam.station is some(station)
      and (duty is :drawing_down or price >= station.lowest_price),
  }
}

// With no room to keep water in, a dam passes on all that it gets, whatever the price.
fn steady_orders(dam: Dam) -> Orders {
  Orders {
    reserve: hourly(dam.pond.reserve),
    capacity: 0,
    lowest_level: 0,
    turbine_limit: dam.station?.limit(0) else 0,
    is_selling: true,
  }
}

// A real river isn't dry between its dams when a run begins. So this fills each reach as if every
// turbine had been working, and every pond had been passing on just what it got.
fn set_flowing(edit river: River, network: Network, month: time.Month) -> List<Share> {
  claim river.ponds == old river.ponds and result.size == network.dams.size
  claim every at, dam in network.dams {
    passes_on(dam, sent(network, month, result, due_from(at, 0)), result[at])
  }

  claim every to: Size, later: Size {
    river.due(to, later)
      == (old river).due(to, later) + sent(network, month, result, due_from(to, later + 1))
  }

  var inflows = List.filled(network.dams.size + 1, Water(0)), shares = List<Share>()
  for count, stream in network.streams {
    invariant has_filled(old river, river, inflows, network, month, count, [])

    fill_reach(edit river, edit inflows, stream.tributary.supply(month), stream.route)
  }

  for at, dam in network.dams {
    invariant shares.size == at
    invariant has_filled(old river, river, inflows, network, month, network.streams.size, shares)
    invariant every above, share in shares { passes_on(network.dams[above], inflows[above], share) }

    share = share_out(inflows[at], steady_orders(dam))
    fill_reach(edit river, edit inflows, share.riverbed + share.spilled, dam.riverbed)
    fill_reach(edit river, edit inflows, share.turbines, dam.tailrace)
    shares.push(share)
  }

  shares
}

fn fill_reach(edit river: River, edit inflows: List<Water>, amount: Water, route: Route) {
  claim river.ponds == old river.ponds
  claim every to: Size, later: Size {
    river.due(to, later)
      == (old river).due(to, later) + due_from(to, later + 1).part_of(amount, route)
  }

  inflows[route.to] += amount
  for hours in 0..route.hours {
    invariant every to: Size, later: Size {
      river.due(to, later)
        == (old river).due(to, later) + if to == route.to and later < hours { amount } else { 0 }
    }

    river.pour(amount, Route { to: route.to, hours })
  }
}
