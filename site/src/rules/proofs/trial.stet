// Why the stopped dam gets the same water in both runs: the dams above it never notice the outage.
part of trial

pub spec fn gets_same_water(trial: Trial, network: Network, at: Int) -> Bool {
  every hour: Int {
    arriving(trial.shut, network, trial.conditions, at, hour)
      == arriving(trial.normal, network, trial.conditions, at, hour)
  }
}

spec fn are_alike_above(trial: Trial, at: Int) -> Bool {
  every above in 0..at, hour in -1..trial.shut.hours.size {
    share_in(trial.shut, above, hour) == share_in(trial.normal, above, hour)
  }
}

pub proof fn same_water_arrives(trial: Trial, study: Study, start: Start, drawdown: Size, at: Int) {
  require is_fair(trial, study, start, drawdown) and 0 <= at <= study.outage.dam
  decreases at
  claim are_alike_above(trial, at) and gets_same_water(trial, study.network, at)

  if at > 0 {
    same_water_arrives(trial, study, start, drawdown, at - 1)
    prove every hour in -1..trial.shut.hours.size {
      share_in(trial.shut, at - 1, hour) == share_in(trial.normal, at - 1, hour)
    } by {
      alike_in(trial, study, start, drawdown, at - 1, hour)
    }
  }

  prove every hour: Int {
    arriving(trial.shut, study.network, trial.conditions, at, hour)
      == arriving(trial.normal, study.network, trial.conditions, at, hour)
  } by {
    only_above_matters(trial, study.network, at, hour)
  }
}

proof fn only_above_matters(trial: Trial, network: Network, at: Int, hour: Int) {
  require are_alike_above(trial, at) and trial.shut.hours.size == trial.normal.hours.size
  claim arriving(trial.shut, network, trial.conditions, at, hour)
    == arriving(trial.normal, network, trial.conditions, at, hour)

  prove every other in 0..network.dams.size {
    travel.from_dam(trial.shut, network.dams, other, at, hour)
      == travel.from_dam(trial.normal, network.dams, other, at, hour)
  }
}

// A dam that isn't shut, and gets the same water, does the same with it.
proof fn alike_in(trial: Trial, study: Study, start: Start, drawdown: Size, at: Int, hour: Int) {
  require is_fair(trial, study, start, drawdown) and gets_same_water(trial, study.network, at)
  require 0 <= at < study.outage.dam and -1 <= hour < trial.shut.hours.size
  decreases hour + 1
  claim share_in(trial.shut, at, hour) == share_in(trial.normal, at, hour)

  if hour >= 0 {
    alike_in(trial, study, start, drawdown, at, hour - 1)
    works_its_hour(trial.normal, study.network, trial.conditions, no_outage, at, hour)
    works_its_hour(
      trial.shut,
      study.network,
      trial.conditions,
      study.outage_with(drawdown),
      at,
      hour,
    )
  }
}

// What a run's claims say about one dam in one hour.
pub proof fn works_its_hour(
  run: Run,
  network: Network,
  conditions: [Conditions],
  outage: Outage,
  at: Int,
  hour: Int,
) {
  require is_run_of(run, network, conditions, outage)
    and 0 <= at < network.dams.size
    and 0 <= hour < run.hours.size

  spec dam = network.dams[at]
  spec done = run.hours[hour][at]
  spec before = if hour == 0 { dam.pond.starting } else { share_in(run, at, hour - 1).stored }
  claim done.share == share_in(run, at, hour)
    and done.arrived == arriving(run, network, conditions, at, hour)
  claim keeps_rules(
    dam,
    conditions[hour].price,
    outage.duty(at, hour),
    before,
    done,
    done.share.stored,
  )
}
