// Why a final cost stays. Each choice differs from the run without the shutdown by the same amounts
// as before, so the same choices are allowed, and they cost the same.
part of ranking

// The shutdown makes the same difference at a dam, and leaves it no extra water.
spec fn is_same_effect(later: Effect, found: Effect) -> Bool {
  later.normal.earnings.units - later.shut.earnings.units
      == found.normal.earnings.units - found.shut.earnings.units
    and later.shut.spilled - later.normal.spilled == found.shut.spilled - found.normal.spilled
    and later.shut.shortfall - later.normal.shortfall
      == found.shut.shortfall - found.normal.shortfall
    and later.worth.units == 0
    and found.worth.units == 0
}

spec fn has_stayed(later: Choice, found: Choice) -> Bool {
  later.has_settled
    and later.cost == found.cost
    and later.cuts_normal_spill == found.cuts_normal_spill
    and later.dams.size == found.dams.size
    and every at, effect in found.dams { is_same_effect(later.dams[at], effect) }
}

proof fn choice_stays(later: Choice, found: Choice, longer: Study, study: Study, start: Start) {
  require follows_on(longer, study) and found.has_settled
  require is_choice(found, study, start, found.drawdown)
  require is_choice(later, longer, start, found.drawdown)
  claim has_stayed(later, found)

  spec short = study.try_date(start, found.drawdown)
  spec long = longer.try_date(start, found.drawdown)
  stays_settled(long, short, longer, study, start, found.drawdown)
  prove every at in 0..study.network.dams.size {
    is_same_effect(later.dams[at], found.dams[at])
  } by {
    leaves_nothing_over(found.dams[at], study, short, at)
    leaves_nothing_over(later.dams[at], longer, long, at)
    effect_stays(later.dams[at], found.dams[at], long, short, longer, study, at)
  }

  same_cost(later.dams, found.dams)
  less_spill_stays(long, short, study.outage.dam)
}

// The added hours are the same in both runs, so none of them spills less.
proof fn less_spill_stays(long: Trial, short: Trial, dam: Int) {
  spec end = short.shut.hours.size

  require end <= long.normal.hours.size == long.shut.hours.size
  require long.normal.hours[..end] == short.normal.hours
    and long.shut.hours[..end] == short.shut.hours
  require long.shut.hours[end..] == long.normal.hours[end..]

  claim ever_spills_less(long, dam) == ever_spills_less(short, dam)
}

proof fn leaves_nothing_over(effect: Effect, study: Study, trial: Trial, at: Int) {
  require is_effect(effect, study, trial, at) and ends_alike(trial, study.network)
  require is_on_time(trial.normal, study.network, trial.conditions)
    and is_on_time(trial.shut, study.network, trial.conditions)
  require trial.normal.hours.size == trial.conditions.size == trial.shut.hours.size
  claim effect.worth.units == 0
}

proof fn effect_stays(
  later: Effect,
  found: Effect,
  long: Trial,
  short: Trial,
  longer: Study,
  study: Study,
  at: Int,
) {
  spec end = study.hours

  require is_effect(later, longer, long, at) and is_effect(found, study, short, at)
  require later.worth.units == 0 and found.worth.units == 0
  require end <= long.normal.hours.size == long.shut.hours.size
  require long.normal.hours[..end] == short.normal.hours
    and long.shut.hours[..end] == short.shut.hours
  require long.shut.hours[end..] == long.normal.hours[end..]

  claim is_same_effect(later, found)

  // Both runs gain the same hours, so each total grows by the same in both.
  prove long.normal.hours == short.normal.hours + long.normal.hours[end..]
    and long.shut.hours == short.shut.hours + long.normal.hours[end..]
}

proof fn same_cost(later: [Effect], found: [Effect]) {
  require later.size == found.size
    and every at, effect in found { is_same_effect(later[at], effect) }
  claim cost_of(later) == cost_of(found)
}

proof fn best_stays(
  later: [Choice],
  found: [Choice],
  dams: Int,
  dam: Int,
  later_best: Int,
  best: Int,
) {
  require later.size == found.size and every at, choice in found { has_stayed(later[at], choice) }
  require share_a_normal_run(later, dams) and share_a_normal_run(found, dams) and 0 <= dam < dams
  require is_best(later, later_best, dam) and is_best(found, best, dam)
  claim later_best == best

  // Every choice's spill and shortfalls have grown by the same, so the same ones are allowed.
  prove every at in 0..found.size { is_allowed(later, at, dam) == is_allowed(found, at, dam) }
}
