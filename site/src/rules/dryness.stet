// How much drier a shutdown leaves a riverbed, which goes by the hour and not by the totals.
import ./trial { Trial, extra }

// In how many hours a riverbed gets less than it would have, and how much less in those hours.
pub data Dryness { hours: Int, water: Int }

// Only the drier hours count, so no other hour's extra makes up for one.
pub spec fn is_dryness(found: Dryness, trial: Trial, dam: Int, hours: Int) -> Bool {
  found.hours == range_list(0, hours).count(hour => extra(trial, dam, hour, :riverbed) < 0)
    and found.water == range_list(0, hours).sum(hour => max(0, -extra(trial, dam, hour, :riverbed)))
}

pub fn dryness_of(trial: Trial, dam: Size) -> Dryness {
  claim is_dryness(result, trial, dam, trial.shut.hours.size)

  var found = Dryness { hours: 0, water: 0 }
  for hour, dams in trial.shut.hours {
    invariant is_dryness(found, trial, dam, hour)

    less = trial.normal.hours[hour][dam].share.riverbed - dams[dam].share.riverbed
    if less > 0 {
      found.hours += 1
      found.water += less
    }
  }

  found
}
