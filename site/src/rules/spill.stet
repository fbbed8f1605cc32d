// Whether a drawdown takes credit for water that would have spilled anyway.
import ./calendar { Start }
import ./fate { Fate, is_fate, water_is_held_back }
import ./run { Run }
import ./totals { Totals, are_totals }
import ./travel { share_in }
import ./trial { Study, Trial, extra, gets_same_water, is_fair, same_water_arrives, works_its_hour }

part proofs/room

// In some hour, a dam spills less with the shutdown than it does in that same hour without it.
pub spec fn ever_spills_less(trial: Trial, dam: Int) -> Bool {
  any hour in 0..trial.shut.hours.size { extra(trial, dam, hour, :spilled) < 0 }
}

pub fn cuts_normal_spill(trial: Trial, dam: Size) -> Bool {
  claim result == ever_spills_less(trial, dam)

  for hour, dams in trial.shut.hours {
    if dams[dam].share.spilled < trial.normal.hours[hour][dam].share.spilled { return true }
  }

  false
}

// With no drawdown the pond is never the emptier, so only a drawdown can make it spill less.
pub proof fn spills_no_less(trial: Trial, study: Study, start: Start, drawdown: Size, fate: Fate) {
  spec dam = study.outage.dam

  require is_fair(trial, study, start, drawdown) and is_fate(fate, trial, study.outage, study.hours)
  require drawdown == 0 or not ever_spills_less(trial, dam)

  claim every hour in 0..study.hours {
    share_in(trial.shut, dam, hour).spilled >= share_in(trial.normal, dam, hour).spilled
  }

  claim fate.spilled >= 0

  water_is_held_back(trial, study, start, drawdown)
}
