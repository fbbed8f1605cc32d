// How the water in transit stands at each point of a run, which shows that it arrives on time.
part of run

// The run has been on time so far, and the river holds just what it has sent that's still to come.
spec fn is_in_step(river: River, run: Run, network: Network, conditions: [Conditions]) -> Bool {
  is_on_time(run, network, conditions)
    and run.accounts[run.hours.size].gone == river.gone
    and every to in 0..=network.dams.size, later: Size {
      river.due(to, later) == arriving(run, network, conditions, to, run.hours.size + later)
    }
}

// The first few streams have poured in an hour's water.
spec fn has_poured(
  before: River,
  after: River,
  streams: [Stream],
  count: Int,
  month: time.Month,
) -> Bool {
  every to: Size, later: Size {
    after.due(to, later)
      == before.due(to, later) + streams_send(streams, count, month, due_at(to, later))
  }
}

// Every stream has poured, and the dams in `done` have had what was due and sent their water on.
// The clock has moved on an hour for the first `reached` places.
spec fn has_worked(
  before: River,
  after: River,
  network: Network,
  month: time.Month,
  done: [DamHour],
  reached: Int,
) -> Bool {
  shares = done.map(dam => dam.share)
  (every at, dam in done {
    dam.arrived == before.due(at, 0) + sent(network, month, shares, due_at(at, 0))
  })
    and every to in 0..=network.dams.size, later: Size {
      hours = if to < reached { later + 1 } else { later }
      after.due(to, later)
        == before.due(to, hours) + sent(network, month, shares, due_at(to, hours))
    }
}

spec fn has_passed_hour(
  before: River,
  after: River,
  network: Network,
  month: time.Month,
  done: [DamHour],
) -> Bool {
  end = network.dams.size
  has_worked(before, after, network, month, done, end + 1)
    and after.gone
      == before.gone
        + before.due(end, 0)
        + sent(network, month, done.map(dam => dam.share), due_at(end, 0))
}

// The reaches below the first few streams, and below the dams in `shares`, are full, and `inflows`
// has what they bring to each place.
spec fn has_filled(
  before: River,
  after: River,
  inflows: [Water],
  network: Network,
  month: time.Month,
  count: Int,
  shares: [Share],
) -> Bool {
  inflows.size == network.dams.size + 1
    and (every to, water in inflows {
      water
        == streams_send(network.streams, count, month, due_from(to, 0))
          + dams_send(network.dams, shares, due_from(to, 0))
    })
    and every to: Size, later: Size {
      window = due_from(to, later + 1)
      after.due(to, later)
        == before.due(to, later)
          + streams_send(network.streams, count, month, window)
          + dams_send(network.dams, shares, window)
    }
}

proof fn one_more_dam(network: Network, month: time.Month, above: [DamHour], done: [DamHour]) {
  require 0 < done.size <= network.dams.size and done[..done.size - 1] == above
  claim every to: Size, later: Int {
    sent(network, month, done.map(dam => dam.share), due_at(to, later))
      == sent(network, month, above.map(dam => dam.share), due_at(to, later))
        + dam_sends(network.dams[above.size], done[above.size].share, due_at(to, later))
  }
}

proof fn one_more_hour(before: Run, after: Run, network: Network, conditions: [Conditions]) {
  spec hour = before.hours.size

  require after.hours.size == hour + 1 and hour < conditions.size
  require after.steady == before.steady
    and after.hours[..hour] == before.hours
    and after.hours[hour].size == network.dams.size

  spec shares = after.hours[hour].map(dam => dam.share)
  claim every to in 0..=network.dams.size, then in -1..hour {
    arriving(after, network, conditions, to, then)
      == arriving(before, network, conditions, to, then)
  } by {
    travel.an_hour_adds_what_it_sends(before, after, shares, network, conditions, to, then)
  }

  claim every to in 0..=network.dams.size, later: Size {
    arriving(after, network, conditions, to, hour + later)
      == arriving(before, network, conditions, to, hour + later)
        + sent(network, conditions[hour].month, shares, due_at(to, later))
  } by {
    travel.an_hour_adds_what_it_sends(before, after, shares, network, conditions, to, hour + later)
  }
}

proof fn counts_what_is_due(river: River, run: Run, network: Network, conditions: [Conditions]) {
  require every to in 0..=network.dams.size, later: Size {
    river.due(to, later) == arriving(run, network, conditions, to, run.hours.size + later)
  }

  claim every to in 0..=network.dams.size {
    range_list(0, longest_travel + 1).sum(later => river.due(to, later))
      == range_list(0, longest_travel + 1)
        .sum(later => arriving(run, network, conditions, to, run.hours.size + later))
  }
}
