// Where water goes and when it arrives, said without any water in transit: a place gets what left
// each place above it one travel time ago. Only proofs use this.
import time
import ./network { Dam, Network, Stream }
import ./pond { Share, is_sound }
import ./river { Route }
import ./run { Conditions, Run }
import ./units { hourly, longest_travel }

part proofs/travel

// Every dam got just the water that was due to it in each hour, and so did the river's end. What's
// still traveling at the close is what is due after it.
pub spec fn is_on_time(run: Run, network: Network, conditions: [Conditions]) -> Bool {
  began_steady(run, network, conditions)
    and arrived_on_time(run, network, conditions)
    and run.accounts.last() is some(closing)
    and closing.traveling.size == network.dams.size + 1
    and every to, water in closing.traveling {
      water == range_list(0, longest_travel + 1)
        .sum(later => arriving(run, network, conditions, to, run.hours.size + later))
    }
}

// The run's closing timetable has what will reach each pond in each hour after its end.
pub spec fn lists_what_is_due(run: Run, network: Network, conditions: [Conditions]) -> Bool {
  run.still_due.size == network.dams.size and every to, coming in run.still_due {
    coming.size == longest_travel + 1 and every later, water in coming {
      water == arriving(run, network, conditions, to, run.hours.size + later)
    }
  }
}

// Before the first hour, each dam passed on all that it got, with every turbine working.
pub spec fn began_steady(run: Run, network: Network, conditions: [Conditions]) -> Bool {
  run.steady.size == network.dams.size and every at, dam in network.dams {
    passes_on(dam, arriving(run, network, conditions, at, -1), run.steady[at])
  }
}

pub spec fn passes_on(dam: Dam, water: Int, share: Share) -> Bool {
  limit = if dam.station is some(station) { station.limit(0) } else { 0 }
  is_sound(share, water, hourly(dam.pond.reserve), 0, limit)
}

pub spec fn arrived_on_time(run: Run, network: Network, conditions: [Conditions]) -> Bool {
  run.accounts.size == run.hours.size + 1 and every hour, dams in run.hours {
    gone = run.accounts[hour + 1].gone - run.accounts[hour].gone
    gone == arriving(run, network, conditions, network.dams.size, hour)
      and every at, dam in dams { dam.arrived == arriving(run, network, conditions, at, hour) }
  }
}

// The water that reaches a place in an hour, out of all that has set out so far in a run.
pub spec fn arriving(
  run: Run,
  network: Network,
  conditions: [Conditions],
  to: Int,
  hour: Int,
) -> Int {
  opaque

  claim if hour >= run.hours.size + longest_travel { result == 0 }

  network.streams.sum(stream => from_stream(run, conditions, stream, to, hour))
    + range_list(0, network.dams.size).sum(at => from_dam(run, network.dams, at, to, hour))
}

pub spec fn from_stream(
  run: Run,
  conditions: [Conditions],
  stream: Stream,
  to: Int,
  hour: Int,
) -> Int {
  left = hour - stream.route.hours
  if stream.route.to != to or left >= run.hours.size { return 0 }
  now = conditions.get(max(0, left)) else return 0
  stream.tributary.supply(now.month)
}

pub spec fn from_dam(run: Run, dams: [Dam], at: Int, to: Int, hour: Int) -> Int {
  dam = dams.get(at) else return 0
  tailrace = share_in(run, at, hour - dam.tailrace.hours)
  riverbed = share_in(run, at, hour - dam.riverbed.hours)
  (if dam.tailrace.to == to { tailrace.turbines } else { 0 })
    + (if dam.riverbed.to == to { riverbed.riverbed + riverbed.spilled } else { 0 })
}

// Any hour before the first is a steady one, and one that hasn't been run has no water.
pub spec fn share_in(run: Run, at: Int, hour: Int) -> Share {
  found = if hour < 0 { run.steady.get(at) } else { run.hours.get(hour)?.get(at)?.share }
  found else Share { riverbed: 0, turbines: 0, spilled: 0, stored: 0 }
}
