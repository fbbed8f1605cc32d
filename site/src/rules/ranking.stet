// What each proposed date costs, and which is cheapest.
import ./calendar { Start }
import ./trial {
  Fate, Study, Totals, Trial, are_totals, ends_alike, is_fair, is_fate, riverbed_water, totals,
  water_is_held_back, yield_from,
}
import ./units { Money, hourly }

// One dam's totals without and with the shutdown, and what its extra leftover water is worth.
pub data Effect { normal: Totals, shut: Totals, worth: Money }

pub data Outcome {
  start: Start,
  dams: List<Effect>,
  fate: Fate,
  // The earnings that are lost, less what the extra leftover water is worth. It's below zero if
  // the shutdown happens to move water into dearer hours.
  cost: Money,
  // Otherwise the cost is an estimate, which may change if the water is followed longer.
  is_final: Bool,
}

pub fn Effect.lost(self) -> Money { @normal.earnings - @shut.earnings }
pub fn Effect.extra_spill(self) -> Int { @shut.spilled - @normal.spilled }
pub fn Effect.extra_leftover(self) -> Int { @shut.leftover - @normal.leftover }
pub fn Effect.extra_shortfall(self) -> Int { @shut.shortfall - @normal.shortfall }

// More water in one riverbed doesn't make up for less in another.
pub fn Outcome.is_flagged(self) -> Bool {
  @dams.any(dam => dam.shut.shortfall > dam.normal.shortfall)
}

pub fn Outcome.whole_river(self) -> Effect {
  // The ranking's columns add up to the cost that it's sorted by.
  claim result.normal.earnings.units - result.shut.earnings.units - result.worth.units
    == cost_of(@dams)
  claim result.shut.spilled - result.normal.spilled
    == @dams.sum(dam => dam.shut.spilled - dam.normal.spilled)
  claim result.shut.leftover - result.normal.leftover
    == @dams.sum(dam => dam.shut.leftover - dam.normal.leftover)
  claim result.normal.shortfall == @dams.sum(dam => dam.normal.shortfall)
  claim result.shut.shortfall == @dams.sum(dam => dam.shut.shortfall)

  Effect {
    normal: added_up(@dams.map(dam => dam.normal)),
    shut: added_up(@dams.map(dam => dam.shut)),
    worth: @dams.sum(dam => dam.worth),
  }
}

fn added_up(dams: [Totals]) -> Totals {
  Totals {
    earnings: dams.sum(dam => dam.earnings),
    spilled: dams.sum(dam => dam.spilled),
    leftover: dams.sum(dam => dam.leftover),
    shortfall: dams.sum(dam => dam.shortfall),
  }
}

// Every figure is read off a fair trial of that date, which is the one that the map plays.
pub spec fn is_fairly_priced(found: Outcome, study: Study) -> Bool {
  trial = study.try_date(found.start, 0)
  is_fair(trial, study, found.start, 0)
    and found.dams.size == study.network.dams.size
    and found.cost.units == cost_of(found.dams)
    and is_fate(found.fate, trial, study.outage, study.hours)
    and found.fate.adds_up(0)
    and found.is_final == ends_alike(trial, study.network)
    and every at, effect in found.dams { is_effect(effect, study, trial, at) }
}

spec fn is_effect(effect: Effect, study: Study, trial: Trial, dam: Int) -> Bool {
  watt_hours = (effect.shut.leftover - effect.normal.leftover) * yield_from(study.network, dam)
  pond = study.network.dams.get(dam)?.pond else return false
  owed = hourly(pond.reserve) * study.hours
  are_totals(effect.normal, trial.normal, dam)
    and effect.normal.shortfall == owed - riverbed_water(trial.normal, dam)
    and effect.shut.shortfall == owed - riverbed_water(trial.shut, dam)
    and are_totals(effect.shut, trial.shut, dam)
    and effect.worth.units == watt_hours / 1000 * study.leftover_price.units
}

spec fn cost_of(dams: [Effect]) -> Int {
  dams.sum(dam => dam.normal.earnings.units - dam.shut.earnings.units - dam.worth.units)
}

pub fn outcome(study: Study, start: Start) -> Outcome {
  claim result.start == start and is_fairly_priced(result, study)

  trial = study.try_date(start, 0)
  proof water_is_held_back(trial, study, start, 0)
  dams = List.filled_by(study.network.dams.size, dam => {
    reserve = study.network.dams[dam].pond.reserve
    (normal, shut) = (totals(trial.normal, dam, reserve), totals(trial.shut, dam, reserve))
    Effect { normal, shut, worth: study.worth(dam, shut.leftover - normal.leftover) }
  })

  cost = dams.sum(dam => dam.lost() - dam.worth)
  Outcome {
    start,
    dams,
    fate: trial.fate(study.outage_with(0)),
    cost,
    is_final: trial.has_settled(),
  }
}

// A date is flagged exactly when its shutdown leaves some riverbed with less than it would have
// had.
pub proof fn flags_any_drier_riverbed(found: Outcome, study: Study) {
  require is_fairly_priced(found, study)

  spec trial = study.try_date(found.start, 0)
  claim found.is_flagged() == any dam in 0..study.network.dams.size {
    riverbed_water(trial.shut, dam) < riverbed_water(trial.normal, dam)
  }
}

// The cheapest date is first, and of two that cost the same, the earlier.
pub fn rank(study: Study, starts: [Start]) -> List<Outcome> {
  claim is_permutation(result, starts.map(start => outcome(study, start)))
  claim is_permutation(result.map(it => it.start), starts)
  claim every found in result { is_fairly_priced(found, study) }
  claim every at in 1..result.size {
    (first, next) = (result[at - 1], result[at])
    is_earlier = first.start.moment().ms() <= next.start.moment().ms()
    first.cost < next.cost or (first.cost == next.cost and is_earlier)
  }

  starts
    .map(start => outcome(study, start))
    .sorted_by(it => (it.cost.units, it.start.moment().ms()))
}
