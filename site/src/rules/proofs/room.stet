// Why a drawdown that's allowed leaves the pond lower at the stop. Until then it spills no less
// than with no drawdown. If the pond were as full, it would spill no less from then on either.
part of spill

// Two trials of one date, with a drawdown and with none.
spec fn are_rivals(drawn: Trial, plain: Trial, study: Study, start: Start, drawdown: Size) -> Bool {
  is_fair(drawn, study, start, drawdown)
    and is_fair(plain, study, start, 0)
    and drawn.conditions == plain.conditions
    and drawn.normal == plain.normal
}

spec fn is_as_full(drawn: Trial, plain: Trial, dam: Int, hour: Int) -> Bool {
  drawn.shut.accounts[hour].stored[dam] >= plain.shut.accounts[hour].stored[dam]
}

pub proof fn less_spill_needs_room(
  drawn: Trial,
  plain: Trial,
  study: Study,
  start: Start,
  drawdown: Size,
  less: Totals,
  more: Totals,
) {
  spec dam = study.outage.dam

  require are_rivals(drawn, plain, study, start, drawdown) and not ever_spills_less(drawn, dam)
  require are_totals(less, drawn.shut, dam) and are_totals(more, plain.shut, dam)
  require less.spilled < more.spilled

  claim not is_as_full(drawn, plain, dam, study.outage.lead_in)

  if is_as_full(drawn, plain, dam, study.outage.lead_in) {
    water_is_held_back(plain, study, start, 0)
    same_water_arrives(drawn, study, start, drawdown, dam)

    // Each gets the water of the run without the shutdown, so the two get the same.
    same_water_arrives(plain, study, start, 0, dam)
    prove every hour in study.outage.lead_in..study.hours {
      share_in(drawn.shut, dam, hour).spilled >= share_in(plain.shut, dam, hour).spilled
    } by {
      stays_as_full(drawn, plain, study, start, drawdown, hour)
    }

    spill_adds_up(less, more, drawn.shut, plain.shut, dam)
  }
}

proof fn spill_adds_up(ours: Totals, theirs: Totals, a: Run, b: Run, dam: Int) {
  require are_totals(ours, a, dam) and are_totals(theirs, b, dam) and a.hours.size == b.hours.size
  require every hour in 0..a.hours.size {
    share_in(a, dam, hour).spilled >= share_in(b, dam, hour).spilled
  }

  claim ours.spilled >= theirs.spilled
}

// From the stop on, both ponds get the same water and have the same turbines.
proof fn stays_as_full(
  drawn: Trial,
  plain: Trial,
  study: Study,
  start: Start,
  drawdown: Size,
  hour: Int,
) {
  spec dam = study.outage.dam

  require are_rivals(drawn, plain, study, start, drawdown)
  require gets_same_water(drawn, study.network, dam) and gets_same_water(plain, study.network, dam)
  require is_as_full(drawn, plain, dam, study.outage.lead_in)
    and study.outage.lead_in <= hour < study.hours
  decreases hour

  claim is_as_full(drawn, plain, dam, hour + 1)
  claim share_in(drawn.shut, dam, hour).spilled >= share_in(plain.shut, dam, hour).spilled

  if hour > study.outage.lead_in {
    stays_as_full(drawn, plain, study, start, drawdown, hour - 1)
  }

  works_its_hour(
    drawn.shut,
    study.network,
    drawn.conditions,
    study.outage_with(drawdown),
    dam,
    hour,
  )
  works_its_hour(plain.shut, study.network, plain.conditions, study.outage_with(0), dam, hour)
}
