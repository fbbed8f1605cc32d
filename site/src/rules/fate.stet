// What became of the water that the stopped turbines would have taken.
import ./calendar { Start }
import ./outage { Outage, no_outage }
import ./travel { share_in }
import ./trial { Study, Trial, extra, gets_same_water, is_fair, same_water_arrives, works_its_hour }

part proofs/fate

pub data Fate {
  // How much less the station took, in just those stopped hours in which it took less.
  missed: Int,
  // The extra that the turbines took in the lead-in.
  sold_before: Int,
  spilled: Int,
  // A pond that would have run dry had this much more to give the riverbed.
  riverbed: Int,
  // The extra that the working turbines took in the other stopped hours.
  sold_during: Int,
  sold_later: Int,
  still_held: Int,
}

// Each part is what its name says, over the first so many hours.
pub spec fn is_fate(fate: Fate, trial: Trial, outage: Outage, hours: Int) -> Bool {
  (dam, stop, back) =
    (outage.dam, min(outage.lead_in, hours), min(outage.lead_in + outage.hours, hours))
  fate.sold_before == range_list(0, stop).sum(hour => extra(trial, dam, hour, :turbines))
    and fate.missed
      == range_list(stop, back).sum(hour => max(0, -extra(trial, dam, hour, :turbines)))
    and fate.sold_during
      == range_list(stop, back).sum(hour => max(0, extra(trial, dam, hour, :turbines)))
    and fate.sold_later == range_list(back, hours).sum(hour => extra(trial, dam, hour, :turbines))
    and fate.spilled == range_list(0, hours).sum(hour => extra(trial, dam, hour, :spilled))
    and fate.riverbed == range_list(0, hours).sum(hour => extra(trial, dam, hour, :riverbed))
    and fate.still_held == if hours > 0 { extra(trial, dam, hours - 1, :stored) } else { 0 }
}

// All the missed water is in one part or another, and what's sold before or during the stop is
// never below zero. Without a drawdown, none was sold beforehand and no part is below zero.
pub spec fn Fate.adds_up(self, drawdown: Int) -> Bool {
  @missed == @sold_before + @spilled + @riverbed + @sold_during + @sold_later + @still_held
    and @sold_before >= 0
    and @sold_during >= 0
    and if drawdown == 0 {
      @sold_before == 0
        and @spilled >= 0
        and @riverbed >= 0
        and @sold_later >= 0
        and @still_held >= 0
    }
}

pub fn fate_of(trial: Trial, outage: Outage) -> Fate {
  proved require is_held_back(trial, outage)
  claim is_fate(result, trial, outage, trial.shut.hours.size) and result.adds_up(outage.drawdown)

  stop = outage.stop_span()
  var fate = Fate {
    missed: 0,
    sold_before: 0,
    spilled: 0,
    riverbed: 0,
    sold_during: 0,
    sold_later: 0,
    still_held: 0,
  }

  for hour, dams in trial.shut.hours {
    invariant is_fate(fate, trial, outage, hour) and fate.adds_up(outage.drawdown)
    invariant hour > stop.from or (fate.spilled <= 0 and fate.riverbed <= 0)

    (shut, normal) = (dams[outage.dam].share, trial.normal.hours[hour][outage.dam].share)
    if hour < stop.from {
      fate.sold_before += shut.turbines - normal.turbines
    } else if hour < stop.to {
      fate.missed += max(0, normal.turbines - shut.turbines)
      fate.sold_during += max(0, shut.turbines - normal.turbines)
    } else {
      fate.sold_later += shut.turbines - normal.turbines
    }

    fate.spilled += shut.spilled - normal.spilled
    fate.riverbed += shut.riverbed - normal.riverbed
    fate.still_held = shut.stored - normal.stored
  }

  fate
}
