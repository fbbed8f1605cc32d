// Why following the water longer changes nothing, once two runs have ended alike. Each longer run
// begins as the shorter one did, and from there on the two have the same water to work with.
part of settling

// The two trials are of the same date and drawdown, and differ only in how long they are.
pub spec fn is_sequel(
  long: Trial,
  short: Trial,
  longer: Study,
  study: Study,
  start: Start,
  drawdown: Size,
) -> Bool {
  follows_on(longer, study)
    and is_fair(short, study, start, drawdown)
    and is_fair(long, longer, start, drawdown)
}

pub spec fn follows_on(longer: Study, shorter: Study) -> Bool {
  longer.network == shorter.network
    and longer.prices == shorter.prices
    and longer.outage == shorter.outage
    and longer.leftover_price == shorter.leftover_price
    and longer.hours >= shorter.hours
}

pub proof fn stays_settled(
  long: Trial,
  short: Trial,
  longer: Study,
  study: Study,
  start: Start,
  drawdown: Size,
) {
  require is_sequel(long, short, longer, study, start, drawdown)
    and ends_alike(short, study.network)
  claim long.normal.hours[..study.hours] == short.normal.hours
  claim long.shut.hours[..study.hours] == short.shut.hours
  claim long.shut.hours[study.hours..] == long.normal.hours[study.hours..]
  claim ends_alike(long, study.network)

  spec network = study.network
  spec outage = study.outage_with(drawdown)
  begin_alike(
    long.normal, short.normal, network, long.conditions, short.conditions, no_outage,
    network.dams.size,
  )
  begin_alike(
    long.shut, short.shut, network, long.conditions, short.conditions, outage, network.dams.size,
  )
  go_on_alike(long, short, network, outage, network.dams.size)
  prove every pond in 0..network.dams.size, later: Size {
    arriving(long.normal, network, long.conditions, pond, long.conditions.size + later)
      == arriving(long.shut, network, long.conditions, pond, long.conditions.size + later)
  } by {
    same_water_follows(long, short, network, outage, pond, long.conditions.size + later)
  }

  prove every at in 0..network.dams.size {
    long.normal.accounts[longer.hours].stored[at] == long.shut.accounts[longer.hours].stored[at]
  } by {
    stores_alike(long, short, network, outage, at, longer.hours - 1)
    ends_its_hour(long.normal, network, long.conditions, no_outage, at, longer.hours - 1)
    ends_its_hour(long.shut, network, long.conditions, outage, at, longer.hours - 1)
  }
}

// The first few dams did the same in both runs, in each of these hours.
spec fn agree(a: Run, b: Run, dams: Int, from: Int, to: Int) -> Bool {
  every at in 0..dams, hour in from..to { agree_at(a, b, at, hour) }
}

spec fn agree_at(a: Run, b: Run, at: Int, hour: Int) -> Bool {
  share_in(a, at, hour) == share_in(b, at, hour)
    and a.hours.get(hour)?.get(at) == b.hours.get(hour)?.get(at)
}

spec fn is_longer_run(
  long: Run,
  short: Run,
  network: Network,
  many: [Conditions],
  few: [Conditions],
  outage: Outage,
) -> Bool {
  is_run_of(long, network, many, outage)
    and is_run_of(short, network, few, outage)
    and 0 < few.size <= many.size
    and every hour, now in few { many[hour] == now }
}

proof fn begin_alike(
  long: Run,
  short: Run,
  network: Network,
  many: [Conditions],
  few: [Conditions],
  outage: Outage,
  dams: Int,
) {
  require is_longer_run(long, short, network, many, few, outage) and 0 <= dams <= network.dams.size
  decreases dams
  claim agree(long, short, dams, -1, few.size)

  if dams > 0 {
    begin_alike(long, short, network, many, few, outage, dams - 1)
    prove every hour in -1..few.size { agree_at(long, short, dams - 1, hour) } by {
      begins_alike_at(long, short, network, many, few, outage, dams - 1, hour)
    }
  }
}

proof fn begins_alike_at(
  long: Run,
  short: Run,
  network: Network,
  many: [Conditions],
  few: [Conditions],
  outage: Outage,
  at: Int,
  hour: Int,
) {
  require is_longer_run(long, short, network, many, few, outage)
    and agree(long, short, at, -1, few.size)
  require 0 <= at < network.dams.size and -1 <= hour < few.size
  decreases hour + 1
  claim agree_at(long, short, at, hour)

  same_water_begins(long, short, network, many, few, at, hour)
  if hour >= 0 {
    begins_alike_at(long, short, network, many, few, outage, at, hour - 1)
    works_its_hour(long, network, many, outage, at, hour)
    works_its_hour(short, network, few, outage, at, hour)
  }
}

proof fn same_water_begins(
  long: Run,
  short: Run,
  network: Network,
  many: [Conditions],
  few: [Conditions],
  at: Int,
  hour: Int,
) {
  require long.hours.size == many.size
    and short.hours.size == few.size
    and 0 < few.size <= many.size
  require every then, now in few { many[then] == now }
  require agree(long, short, at, -1, few.size) and hour < few.size
  claim arriving(long, network, many, at, hour) == arriving(short, network, few, at, hour)

  prove every other in 0..network.dams.size {
    travel.from_dam(long, network.dams, other, at, hour)
      == travel.from_dam(short, network.dams, other, at, hour)
  }
}

// The shorter trial ended alike with its outage over, and the longer one began as it did.
spec fn has_settled_sequel(long: Trial, short: Trial, network: Network, outage: Outage) -> Bool {
  (dams, end) = (network.dams.size, short.conditions.size)
  is_longer_run(long.normal, short.normal, network, long.conditions, short.conditions, no_outage)
    and is_longer_run(long.shut, short.shut, network, long.conditions, short.conditions, outage)
    and agree(long.normal, short.normal, dams, -1, end)
    and agree(long.shut, short.shut, dams, -1, end)
    and ends_alike(short, network)
    and outage.lead_in + outage.hours <= end
}

spec fn agree_later(long: Trial, short: Trial, dams: Int) -> Bool {
  agree(long.shut, long.normal, dams, short.conditions.size, long.conditions.size)
}

proof fn go_on_alike(long: Trial, short: Trial, network: Network, outage: Outage, dams: Int) {
  require has_settled_sequel(long, short, network, outage) and 0 <= dams <= network.dams.size
  decreases dams
  claim agree_later(long, short, dams)

  if dams > 0 {
    go_on_alike(long, short, network, outage, dams - 1)
    prove every hour in short.conditions.size..long.conditions.size {
      agree_at(long.shut, long.normal, dams - 1, hour)
    } by {
      stores_alike(long, short, network, outage, dams - 1, hour)
    }
  }
}

// A dam ends the shorter runs' last hour with the same in store, and then does the same each hour.
proof fn stores_alike(
  long: Trial,
  short: Trial,
  network: Network,
  outage: Outage,
  at: Int,
  hour: Int,
) {
  spec end = short.conditions.size

  require has_settled_sequel(long, short, network, outage) and agree_later(long, short, at)
  require 0 <= at < network.dams.size and end - 1 <= hour < long.conditions.size
  decreases hour

  claim share_in(long.shut, at, hour).stored == share_in(long.normal, at, hour).stored
  claim hour < end or agree_at(long.shut, long.normal, at, hour)

  if hour < end {
    ends_its_hour(short.normal, network, short.conditions, no_outage, at, hour)
    ends_its_hour(short.shut, network, short.conditions, outage, at, hour)
  } else {
    stores_alike(long, short, network, outage, at, hour - 1)
    same_water_follows(long, short, network, outage, at, hour)
    works_its_hour(long.normal, network, long.conditions, no_outage, at, hour)
    works_its_hour(long.shut, network, long.conditions, outage, at, hour)
  }
}

proof fn ends_its_hour(
  run: Run,
  network: Network,
  conditions: [Conditions],
  outage: Outage,
  at: Int,
  hour: Int,
) {
  require is_run_of(run, network, conditions, outage)
  require 0 <= at < network.dams.size and 0 <= hour < run.hours.size
  claim run.accounts[hour + 1].stored[at] == share_in(run, at, hour).stored
}

// What was on its way as the shorter runs ended is the same in both, and so is what left later.
proof fn same_water_follows(
  long: Trial,
  short: Trial,
  network: Network,
  outage: Outage,
  at: Int,
  hour: Int,
) {
  require has_settled_sequel(long, short, network, outage) and agree_later(long, short, at)
  require 0 <= at < network.dams.size and hour >= short.conditions.size
  claim arriving(long.shut, network, long.conditions, at, hour)
    == arriving(long.normal, network, long.conditions, at, hour)

  prove every other in 0..network.dams.size {
    extra_from(long, network, other, at, hour) == extra_from(short, network, other, at, hour)
  } by {
    same_extra_from(long, short, network, other, at, hour)
  }

  only_dams_differ(long, network, at, hour)
  only_dams_differ(short, network, at, hour)
}

// How much more reaches a place in an hour from one dam, because of the shutdown.
spec fn extra_from(trial: Trial, network: Network, from: Int, to: Int, hour: Int) -> Int {
  travel.from_dam(trial.shut, network.dams, from, to, hour)
    - travel.from_dam(trial.normal, network.dams, from, to, hour)
}

proof fn same_extra_from(
  long: Trial,
  short: Trial,
  network: Network,
  from: Int,
  to: Int,
  hour: Int,
) {
  spec end = short.conditions.size

  require short.shut.hours.size == end == short.normal.hours.size
  require long.shut.hours.size == long.conditions.size == long.normal.hours.size
  require agree(long.normal, short.normal, network.dams.size, -1, end)
  require agree(long.shut, short.shut, network.dams.size, -1, end)
  require agree_later(long, short, to) and 0 <= from < network.dams.size

  claim extra_from(long, network, from, to, hour) == extra_from(short, network, from, to, hour)
}

proof fn only_dams_differ(trial: Trial, network: Network, to: Int, hour: Int) {
  require trial.shut.hours.size == trial.normal.hours.size
  claim arriving(trial.shut, network, trial.conditions, to, hour)
      - arriving(trial.normal, network, trial.conditions, to, hour)
    == range_list(0, network.dams.size).sum(from => extra_from(trial, network, from, to, hour))
}
