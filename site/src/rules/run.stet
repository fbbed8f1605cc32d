// Passes water down a network, hour by hour.
import time
import ./network { Dam, Network }
import ./pond { Orders, Share, heeds_price, is_sound, share_out }
import ./river { Account, River, Route }
import ./units { Money, Price, Water, hourly, kilowatt_hours, sale }

// What an hour brings, which is the same with and without a shutdown.
pub data Conditions { month: time.Month, price: Price }

// Turbines that stand still at one dam, from a run's first hour.
pub data Outage { dam: Size, turbines: Size, hours: Size }

pub const no_outage = Outage { dam: 0, turbines: 0, hours: 0 }

pub data DamHour { arrived: Water, share: Share, energy: Int, earnings: Money }

pub data Run {
  // What each dam was passing on before the first hour.
  steady: List<Share>,
  // For each hour, what happened at each dam.
  hours: List<List<DamHour>>,
  // The water as each hour began, and lastly as the run ended.
  accounts: List<Account>,
}

pub fn Outage.stopped(self, dam: Size, hour: Size) -> Size {
  claim result == if dam != @dam or hour >= @hours { 0 } else { @turbines }

  if dam == @dam and hour < @hours { @turbines } else { 0 }
}

// One dam's hour is sound by the figures that were entered for it, joins up the pond's level before
// and after, and earns what its whole kilowatt-hours sell for.
pub spec fn keeps_rules(
  dam: Dam,
  price: Price,
  stopped: Size,
  before: Water,
  hour: DamHour,
  after: Water,
) -> Bool {
  limit = if dam.station is some(station) { station.limit(stopped) } else { 0 }
  is_selling = dam.station is some(station) and price >= station.lowest_price
  watt_hours = if dam.station is some(station) {
    hour.share.turbines * station.yield.units
  } else {
    0
  }

  is_sound(hour.share, before + hour.arrived, hourly(dam.pond.reserve), dam.pond.capacity, limit)
    and heeds_price(hour.share, is_selling, dam.pond.capacity, limit)
    and hour.share.stored == after
    and hour.energy == watt_hours / 1000
    and hour.earnings.units == hour.energy * price.units
}

spec fn all_keep_rules(
  dams: [Dam],
  price: Price,
  outage: Outage,
  hour: Size,
  before: [Water],
  done: [DamHour],
  after: [Water],
) -> Bool {
  before.size == dams.size
    and done.size == dams.size
    and after.size == dams.size
    and every at, dam in dams {
      keeps_rules(dam, price, outage.stopped(at, hour), before[at], done[at], after[at])
    }
}

// Every dam kept the rules in every hour, and the only new water was what the tributaries brought.
pub spec fn is_sound_run(
  run: Run,
  network: Network,
  conditions: [Conditions],
  outage: Outage,
) -> Bool {
  run.hours.size == conditions.size
    and run.accounts.size == conditions.size + 1
    and every hour, now in conditions {
      (before, after) = (run.accounts[hour], run.accounts[hour + 1])
      after.entered == before.entered + inflow(network, now.month)
        and all_keep_rules(
          network.dams,
          now.price,
          outage,
          hour,
          before.stored,
          run.hours[hour],
          after.stored,
        )
    }
}

spec fn inflow(network: Network, month: time.Month) -> Int {
  network.streams.sum(stream => stream.tributary.supply(month))
}

pub fn follow(network: Network, conditions: [Conditions], outage: Outage) -> Run {
  require conditions.size > 0
  claim is_sound_run(result, network, conditions, outage)
  claim result.accounts[0].stored == network.starting_storage()

  var river = River(network.starting_storage())
  steady = set_flowing(edit river, network, conditions[0].month)
  var run = Run { steady, hours: [], accounts: [river.account()] }
  for hour, now in conditions {
    invariant is_sound_run(run, network, conditions[..hour], outage)
    invariant run.accounts[hour].stored == river.ponds
      and run.accounts[hour].entered == river.entered

    run.hours.push(pass_hour(edit river, network, now, outage, hour))
    run.accounts.push(river.account())
  }

  run
}

fn pass_hour(
  edit river: River,
  network: Network,
  now: Conditions,
  outage: Outage,
  hour: Size,
) -> List<DamHour> {
  require river.ponds.size == network.dams.size
  claim river.entered == old river.entered + inflow(network, now.month)
  claim all_keep_rules(network.dams, now.price, outage, hour, old river.ponds, result, river.ponds)

  for stream in network.streams { river.pour(stream.tributary.supply(now.month), stream.route) }

  var done = List<DamHour>()
  for at, dam in network.dams {
    invariant done.size == at and river.ponds.size == network.dams.size
    invariant every later in at..network.dams.size { river.ponds[later] == old river.ponds[later] }
    invariant every above in 0..at {
      keeps_rules(
        network.dams[above],
        now.price,
        outage.stopped(above, hour),
        old river.ponds[above],
        done[above],
        river.ponds[above],
      )
    }

    done.push(work_dam(edit river, at, dam, now.price, outage.stopped(at, hour)))
  }

  river.drain()
  done
}

fn work_dam(edit river: River, at: Size, dam: Dam, price: Price, stopped: Size) -> DamHour {
  require at < river.ponds.size
  claim river.ponds == (old river.ponds).with_item_at(at, result.share.stored)
  claim river.entered == old river.entered
  claim keeps_rules(dam, price, stopped, old river.ponds[at], result, river.ponds[at])

  arrived = river.fill(at)
  share = share_out(river.ponds[at], orders(dam, price, stopped))
  river.release(at, share.riverbed + share.spilled, dam.riverbed)
  river.release(at, share.turbines, dam.tailrace)
  energy = kilowatt_hours(share.turbines, dam.station?.yield.units else 0)
  DamHour { arrived, share, energy, earnings: sale(energy, price) }
}

fn orders(dam: Dam, price: Price, stopped: Size) -> Orders {
  Orders {
    reserve: hourly(dam.pond.reserve),
    capacity: dam.pond.capacity,
    turbine_limit: dam.station?.limit(stopped) else 0,
    is_selling: dam.station is some(station) and price >= station.lowest_price,
  }
}

// A real river isn't dry between its dams when a run begins. So this fills each reach as if every
// turbine had been working, and every pond had been passing on just what it got.
fn set_flowing(edit river: River, network: Network, month: time.Month) -> List<Share> {
  claim river.ponds == old river.ponds

  var inflows = List.filled(network.dams.size + 1, Water(0)), shares = List<Share>()
  for stream in network.streams {
    fill_reach(edit river, edit inflows, stream.tributary.supply(month), stream.route)
  }

  for at, dam in network.dams {
    share = share_out(inflows[at], Orders { ..orders(dam, 0, 0), capacity: 0 })
    fill_reach(edit river, edit inflows, share.riverbed + share.spilled, dam.riverbed)
    fill_reach(edit river, edit inflows, share.turbines, dam.tailrace)
    shares.push(share)
  }

  shares
}

fn fill_reach(edit river: River, edit inflows: List<Water>, amount: Water, route: Route) {
  claim river.ponds == old river.ponds

  inflows[route.to] += amount
  for hours in 0..route.hours { river.pour(amount, Route { to: route.to, hours }) }
}
