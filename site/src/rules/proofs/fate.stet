// Why the missed water adds up. The stopped dam gets the same water in both runs. With less going
// through its turbines, its pond is never the emptier, unless it was drawn down.
part of fate

// In each hour the shut dam passes on or keeps the same water as it would have. In the lead-in only
// its turbines can have more. Without a drawdown, it has at least as much in each part but the
// stopped turbines', and the same in the lead-in.
pub spec fn is_held_back(trial: Trial, outage: Outage) -> Bool {
  trial.shut.hours.size == trial.normal.hours.size
    and every hour in 0..trial.shut.hours.size { is_held_back_in(trial, outage, hour) }
}

spec fn is_held_back_in(trial: Trial, outage: Outage, hour: Int) -> Bool {
  (shut, normal) =
    (share_in(trial.shut, outage.dam, hour), share_in(trial.normal, outage.dam, hour))
  let_out = shut.turbines
    + shut.spilled
    + shut.riverbed
    - normal.turbines
    - normal.spilled
    - normal.riverbed
  let_out + held(trial, outage.dam, hour + 1) == held(trial, outage.dam, hour)
    and (hour >= outage.lead_in
      or (shut.stored <= normal.stored
        and shut.spilled <= normal.spilled
        and shut.riverbed <= normal.riverbed))
    and if outage.drawdown == 0 {
      shut.stored >= normal.stored
        and shut.spilled >= normal.spilled
        and shut.riverbed >= normal.riverbed
        and (hour >= outage.lead_in or shut == normal)
        and (hour < outage.lead_in + outage.hours or shut.turbines >= normal.turbines)
    }
}

// How much fuller the shut run's pond is as an hour begins.
spec fn held(trial: Trial, dam: Int, hour: Int) -> Int {
  if hour <= 0 { 0 } else { extra(trial, dam, hour - 1, :stored) }
}

pub proof fn water_is_held_back(trial: Trial, study: Study, start: Start, drawdown: Size) {
  require is_fair(trial, study, start, drawdown)
  claim is_held_back(trial, study.outage_with(drawdown))

  same_water_arrives(trial, study, start, drawdown, study.outage.dam)
  prove every hour in 0..trial.shut.hours.size {
    is_held_back_in(trial, study.outage_with(drawdown), hour)
  } by {
    held_back_in(trial, study, start, drawdown, hour)
  }
}

proof fn held_back_in(trial: Trial, study: Study, start: Start, drawdown: Size, hour: Int) {
  require is_fair(trial, study, start, drawdown)
    and gets_same_water(trial, study.network, study.outage.dam)
  require 0 <= hour < trial.shut.hours.size
  decreases hour
  claim is_held_back_in(trial, study.outage_with(drawdown), hour)

  if hour > 0 { held_back_in(trial, study, start, drawdown, hour - 1) }
  works_its_hour(trial.normal, study.network, trial.conditions, no_outage, study.outage.dam, hour)
  works_its_hour(
    trial.shut,
    study.network,
    trial.conditions,
    study.outage_with(drawdown),
    study.outage.dam,
    hour,
  )
}
