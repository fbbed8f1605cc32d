// The code adds up what sets out in one hour, and `arriving` adds up what gets there in one. These
// lemmas join the two.
part of travel

// The routes to one place that take from `soonest` to `latest` hours.
pub spec data Window { to: Int, soonest: Int, latest: Int }

pub spec fn due_at(to: Int, hours: Int) -> Window { Window { to, soonest: hours, latest: hours } }

pub spec fn due_from(to: Int, soonest: Int) -> Window {
  Window { to, soonest, latest: longest_travel }
}

pub spec fn Window.part_of(self, amount: Int, route: Route) -> Int {
  if route.to == @to and @soonest <= route.hours <= @latest { amount } else { 0 }
}

// What the first few streams send by those routes in an hour.
pub spec fn streams_send(streams: [Stream], count: Int, month: time.Month, window: Window) -> Int {
  decreases count

  if count <= 0 { return 0 }
  stream = streams.get(count - 1) else return 0
  streams_send(streams, count - 1, month, window)
    + window.part_of(stream.tributary.supply(month), stream.route)
}

// The same for the dams that have shared out their water so far.
pub spec fn dams_send(dams: [Dam], shares: [Share], window: Window) -> Int {
  share = shares.last() else return 0
  dam = dams.get(shares.size - 1) else return 0
  dams_send(dams, shares[..shares.size - 1], window) + dam_sends(dam, share, window)
}

pub spec fn dam_sends(dam: Dam, share: Share, window: Window) -> Int {
  window.part_of(share.turbines, dam.tailrace)
    + window.part_of(share.riverbed + share.spilled, dam.riverbed)
}

pub spec fn sent(network: Network, month: time.Month, shares: [Share], window: Window) -> Int {
  streams_send(network.streams, network.streams.size, month, window)
    + dams_send(network.dams, shares, window)
}

// Before any hour is run, what's due is the steady flow of each reach that's longer than the wait.
pub proof fn steady_flow_is_due(
  run: Run,
  network: Network,
  conditions: [Conditions],
  to: Int,
  hour: Int,
) {
  require run.hours.is_empty() and run.steady.size == network.dams.size and conditions.size > 0
  claim arriving(run, network, conditions, to, hour)
    == sent(network, conditions[0].month, run.steady, due_from(to, hour + 1))
}

// One more hour adds what set out in it. It changes nothing that has already arrived.
pub proof fn an_hour_adds_what_it_sends(
  before: Run,
  after: Run,
  shares: [Share],
  network: Network,
  conditions: [Conditions],
  to: Int,
  hour: Int,
) {
  spec now = before.hours.size

  require is_one_hour_on(before, after, shares)
    and shares.size == network.dams.size
    and now < conditions.size

  claim arriving(after, network, conditions, to, hour)
    == arriving(before, network, conditions, to, hour)
      + sent(network, conditions[now].month, shares, due_at(to, hour - now))
  claim if hour < now {
    arriving(after, network, conditions, to, hour)
      == arriving(before, network, conditions, to, hour)
  }

  dams_add(before, after, shares, network.dams, network.dams.size, to, hour)
}

pub spec fn is_one_hour_on(before: Run, after: Run, shares: [Share]) -> Bool {
  after.steady == before.steady
    and after.hours.size == before.hours.size + 1
    and after.hours[..before.hours.size] == before.hours
    and after.hours[before.hours.size].map(dam => dam.share) == shares
}

proof fn dams_add(
  before: Run,
  after: Run,
  shares: [Share],
  dams: [Dam],
  count: Int,
  to: Int,
  hour: Int,
) {
  spec now = before.hours.size

  require is_one_hour_on(before, after, shares) and 0 <= count <= dams.size == shares.size
  decreases count

  spec added = dams_send(dams, shares[..count], due_at(to, hour - now))
  claim range_list(0, count).sum(at => from_dam(after, dams, at, to, hour))
    == range_list(0, count).sum(at => from_dam(before, dams, at, to, hour)) + added
  claim if hour < now { added == 0 }

  if count > 0 {
    dams_add(before, after, shares, dams, count - 1, to, hour)
    prove from_dam(after, dams, count - 1, to, hour)
      == from_dam(before, dams, count - 1, to, hour)
        + dam_sends(dams[count - 1], shares[count - 1], due_at(to, hour - now))
  }
}

// What arrives depends only on what the dams let out.
pub proof fn same_hours_arrive_alike(
  a: Run,
  b: Run,
  network: Network,
  conditions: [Conditions],
  to: Int,
  hour: Int,
) {
  require a.steady == b.steady and a.hours == b.hours
  claim arriving(a, network, conditions, to, hour) == arriving(b, network, conditions, to, hour)
}
