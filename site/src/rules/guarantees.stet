// What a clerk can rely on in any date's outcome, said apart from how it's worked out. Only proofs
// are here.
part of ranking

// No hour's extra hides another hour's loss. The station went without all that it lost in any
// stopped hour, and went without none only if it lost in none.
pub proof fn hides_no_loss(found: Choice, study: Study, start: Start) {
  require is_fairly_priced(found, study, start)

  spec trial = study.try_date(start, found.drawdown)
  spec (dam, stop) = (study.outage.dam, study.outage.lead_in)
  spec losses = range_list(stop, stop + study.outage.hours).map(
    hour => share_in(trial.normal, dam, hour).turbines - share_in(trial.shut, dam, hour).turbines
  )

  claim every loss in losses { loss <= found.fate.missed }
  claim (found.fate.missed == 0) == every loss in losses { loss <= 0 }

  prove found.fate.missed == losses.sum(loss => max(0, loss))
}

// A date is flagged exactly when its shutdown leaves some riverbed with less in some hour than it
// would have had in that hour.
pub proof fn flags_any_drier_riverbed(found: Choice, study: Study, start: Start) {
  require is_fairly_priced(found, study, start)

  spec trial = study.try_date(start, found.drawdown)
  claim found.is_flagged() == any dam in 0..study.network.dams.size, hour in 0..study.hours {
    share_in(trial.shut, dam, hour).riverbed < share_in(trial.normal, dam, hour).riverbed
  }
}

// A drawdown never makes a date cost more, or leaves a riverbed with less water, than the same
// shutdown and lead-in without one.
pub proof fn drawdown_does_no_harm(found: Outcome, plain: Choice, study: Study) {
  require is_well_chosen(found, study)
  require plain.drawdown == 0 and is_fairly_priced(plain, study, found.start)

  spec taken = study.try_date(found.start, found.taken.drawdown).shut
  spec untaken = study.try_date(found.start, 0).shut
  claim found.taken.cost <= plain.cost
    and found.saving.units == plain.cost.units - found.taken.cost.units
  claim every dam in 0..study.network.dams.size {
    riverbed_water(taken, dam) >= riverbed_water(untaken, dam)
  }

  prove choices(study, found.start)[0].dams == plain.dams
}

// A date gets no credit for water that would have spilled anyway. In no hour does the stopped dam
// spill less than it would have without the shutdown.
pub proof fn never_spills_less(found: Outcome, study: Study) {
  require is_well_chosen(found, study)

  spec trial = study.try_date(found.start, found.taken.drawdown)
  spec dam = study.outage.dam
  claim every hour in 0..study.hours {
    share_in(trial.shut, dam, hour).spilled >= share_in(trial.normal, dam, hour).spilled
  }

  claim found.taken.fate.spilled >= 0

  spills_no_less(trial, study, found.start, found.taken.drawdown, found.taken.fate)
}

// Of the missed water's parts, only what's sold later and what's still held can be below zero.
pub proof fn only_two_parts_go_below_zero(found: Outcome, study: Study) {
  require is_well_chosen(found, study)

  spec fate = found.taken.fate
  claim fate.sold_before >= 0 and fate.spilled >= 0 and fate.sold_during >= 0 and fate.riverbed >= 0

  never_spills_less(found, study)

  // The riverbed gets no less than with no drawdown, and then it gets no less than usual.
  spec plain = choices(study, found.start)[0]
  riverbeds_part_is_shortfall_saved(found.taken, study, found.start)
  riverbeds_part_is_shortfall_saved(plain, study, found.start)
}

// The operator is never asked for a drawdown that leaves the pond as full as it would have been.
pub proof fn drawdown_makes_room(found: Outcome, plain: Choice, study: Study) {
  require is_well_chosen(found, study) and found.taken.drawdown > 0
  require plain.drawdown == 0 and is_fairly_priced(plain, study, found.start)
  claim found.taken.stored_at_stop < plain.stored_at_stop

  spec dam = study.outage.dam
  spec (less, more) = (found.taken.dams[dam].shut, plain.dams[dam].shut)
  prove is_fairly_priced(found.taken, study, found.start)
  prove choices(study, found.start)[0].dams[dam].shut.spilled == more.spilled
  prove not found.taken.cuts_normal_spill and less.spilled < more.spilled
  spec drawn = study.try_date(found.start, found.taken.drawdown)

  // The run with no drawdown, set beside the same run without the shutdown.
  spec undrawn = Trial { ..drawn, shut: study.try_date(found.start, 0).shut }
  prove drawn.conditions == study.try_date(found.start, 0).conditions
  less_spill_needs_room(drawn, undrawn, study, found.start, found.taken.drawdown, less, more)
}

// A final cost and its drawdown stay the same, however much longer the water is followed.
pub proof fn final_cost_stays(later: Outcome, found: Outcome, longer: Study, study: Study) {
  require follows_on(longer, study) and later.start == found.start
  require is_well_chosen(found, study) and is_well_chosen(later, longer) and found.is_final
  claim later.is_final
    and later.taken.cost == found.taken.cost
    and later.taken.drawdown == found.taken.drawdown

  spec before = choices(study, found.start)
  spec after = choices(longer, found.start)
  prove every at, choice in before { has_stayed(after[at], choice) } by {
    choice_stays(after[at], choice, longer, study, found.start)
  }

  best_stays(
    after,
    before,
    study.network.dams.size,
    study.outage.dam,
    later.taken.drawdown / 3,
    found.taken.drawdown / 3,
  )
}
