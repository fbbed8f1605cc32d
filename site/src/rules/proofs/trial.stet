// Why the missed water adds up. The dams above an outage never notice it, so its own dam gets the
// same water in both runs. With less going through its turbines, that pond is never the emptier,
// unless it was drawn down.
part of trial

// In each hour the shut dam passes on or keeps the same water as it would have. Without a drawdown,
// it has at least as much in each part but the stopped turbines', and the same in the lead-in.
pub spec fn is_held_back(trial: Trial, outage: Outage) -> Bool {
  trial.shut.hours.size == trial.normal.hours.size
    and every hour in 0..trial.shut.hours.size { is_held_back_in(trial, outage, hour) }
}

spec fn is_held_back_in(trial: Trial, outage: Outage, hour: Int) -> Bool {
  (shut, normal) =
    (share_in(trial.shut, outage.dam, hour), share_in(trial.normal, outage.dam, hour))
  let_out = shut.turbines
    + shut.spilled
    + shut.riverbed
    - normal.turbines
    - normal.spilled
    - normal.riverbed
  let_out + held(trial, outage.dam, hour + 1) == held(trial, outage.dam, hour)
    and if outage.drawdown == 0 {
      shut.stored >= normal.stored
        and shut.spilled >= normal.spilled
        and shut.riverbed >= normal.riverbed
        and (hour >= outage.lead_in or shut == normal)
        and (hour < outage.lead_in + outage.hours or shut.turbines >= normal.turbines)
    }
}

// How much fuller the shut run's pond is as an hour begins.
spec fn held(trial: Trial, dam: Int, hour: Int) -> Int {
  if hour <= 0 { 0 } else { extra(trial, dam, hour - 1, :stored) }
}

pub proof fn water_is_held_back(trial: Trial, study: Study, start: Start, drawdown: Size) {
  require is_fair(trial, study, start, drawdown)
  claim is_held_back(trial, study.outage_with(drawdown))

  same_water_arrives(trial, study, start, drawdown, study.outage.dam)
  prove every hour in 0..trial.shut.hours.size {
    is_held_back_in(trial, study.outage_with(drawdown), hour)
  } by {
    held_back_in(trial, study, start, drawdown, hour)
  }
}

// With no drawdown the pond is never the emptier, so only a drawdown can make it spill less.
pub proof fn spills_no_less(trial: Trial, study: Study, start: Start, drawdown: Size, fate: Fate) {
  spec dam = study.outage.dam

  require is_fair(trial, study, start, drawdown) and is_fate(fate, trial, study.outage, study.hours)
  require drawdown == 0 or not ever_spills_less(trial, dam)

  claim every hour in 0..study.hours {
    share_in(trial.shut, dam, hour).spilled >= share_in(trial.normal, dam, hour).spilled
  }

  claim fate.spilled >= 0

  water_is_held_back(trial, study, start, drawdown)
}

spec fn gets_same_water(trial: Trial, network: Network, at: Int) -> Bool {
  every hour: Int {
    arriving(trial.shut, network, trial.conditions, at, hour)
      == arriving(trial.normal, network, trial.conditions, at, hour)
  }
}

spec fn are_alike_above(trial: Trial, at: Int) -> Bool {
  every above in 0..at, hour in -1..trial.shut.hours.size {
    share_in(trial.shut, above, hour) == share_in(trial.normal, above, hour)
  }
}

proof fn same_water_arrives(trial: Trial, study: Study, start: Start, drawdown: Size, at: Int) {
  require is_fair(trial, study, start, drawdown) and 0 <= at <= study.outage.dam
  decreases at
  claim are_alike_above(trial, at) and gets_same_water(trial, study.network, at)

  if at > 0 {
    same_water_arrives(trial, study, start, drawdown, at - 1)
    prove every hour in -1..trial.shut.hours.size {
      share_in(trial.shut, at - 1, hour) == share_in(trial.normal, at - 1, hour)
    } by {
      alike_in(trial, study, start, drawdown, at - 1, hour)
    }
  }

  prove every hour: Int {
    arriving(trial.shut, study.network, trial.conditions, at, hour)
      == arriving(trial.normal, study.network, trial.conditions, at, hour)
  } by {
    only_above_matters(trial, study.network, at, hour)
  }
}

proof fn only_above_matters(trial: Trial, network: Network, at: Int, hour: Int) {
  require are_alike_above(trial, at) and trial.shut.hours.size == trial.normal.hours.size
  claim arriving(trial.shut, network, trial.conditions, at, hour)
    == arriving(trial.normal, network, trial.conditions, at, hour)

  prove every other in 0..network.dams.size {
    travel.from_dam(trial.shut, network.dams, other, at, hour)
      == travel.from_dam(trial.normal, network.dams, other, at, hour)
  }
}

// A dam that isn't shut, and gets the same water, does the same with it.
proof fn alike_in(trial: Trial, study: Study, start: Start, drawdown: Size, at: Int, hour: Int) {
  require is_fair(trial, study, start, drawdown) and gets_same_water(trial, study.network, at)
  require 0 <= at < study.outage.dam and -1 <= hour < trial.shut.hours.size
  decreases hour + 1
  claim share_in(trial.shut, at, hour) == share_in(trial.normal, at, hour)

  if hour >= 0 {
    alike_in(trial, study, start, drawdown, at, hour - 1)
    works_its_hour(trial.normal, study.network, trial.conditions, no_outage, at, hour)
    works_its_hour(
      trial.shut,
      study.network,
      trial.conditions,
      study.outage_with(drawdown),
      at,
      hour,
    )
  }
}

proof fn held_back_in(trial: Trial, study: Study, start: Start, drawdown: Size, hour: Int) {
  require is_fair(trial, study, start, drawdown)
    and gets_same_water(trial, study.network, study.outage.dam)
  require 0 <= hour < trial.shut.hours.size
  decreases hour
  claim is_held_back_in(trial, study.outage_with(drawdown), hour)

  if hour > 0 { held_back_in(trial, study, start, drawdown, hour - 1) }
  works_its_hour(trial.normal, study.network, trial.conditions, no_outage, study.outage.dam, hour)
  works_its_hour(
    trial.shut,
    study.network,
    trial.conditions,
    study.outage_with(drawdown),
    study.outage.dam,
    hour,
  )
}

// What a run's claims say about one dam in one hour.
proof fn works_its_hour(
  run: Run,
  network: Network,
  conditions: [Conditions],
  outage: Outage,
  at: Int,
  hour: Int,
) {
  require is_run_of(run, network, conditions, outage)
    and 0 <= at < network.dams.size
    and 0 <= hour < run.hours.size

  spec dam = network.dams[at]
  spec done = run.hours[hour][at]
  spec before = if hour == 0 { dam.pond.starting } else { share_in(run, at, hour - 1).stored }
  claim done.share == share_in(run, at, hour)
    and done.arrived == arriving(run, network, conditions, at, hour)
  claim keeps_rules(
    dam,
    conditions[hour].price,
    outage.stopped(at, hour),
    outage.is_drawing_down(at, hour),
    before,
    done,
    done.share.stored,
  )
}
