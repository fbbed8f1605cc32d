// One way to carry out a shutdown on a date, with one length of drawdown, and what it would cost.
import ./calendar { Start }
import ./dryness { Dryness, dryness_of, is_dryness }
import ./fate { Fate, fate_of, is_fate, water_is_held_back }
import ./leftover { worth_of, yield_from }
import ./settling { ends_alike, has_settled }
import ./spill { cuts_normal_spill, ever_spills_less }
import ./totals { Totals, are_totals, riverbed_water, totals_of }
import ./trial { Study, Trial, is_fair }
import ./units { Money, Water, hourly }

// The hours between one choice of drawdown and the next.
pub const drawdown_step = 3

// One dam's totals without and with the shutdown, what its extra leftover water is worth, and how
// much drier its riverbed is left.
pub data Effect { normal: Totals, shut: Totals, worth: Money, dryness: Dryness }

pub data Choice {
  // For how many hours the pond is drawn down, before the turbines stop.
  drawdown: Size,
  dams: List<Effect>,
  fate: Fate,
  // What the stopped dam's pond holds as the turbines stop.
  stored_at_stop: Water,
  // Whether in some hour the stopped dam spills less than it would have without the shutdown.
  cuts_normal_spill: Bool,
  // The earnings that are lost, less what the extra leftover water is worth. It's below zero if
  // the shutdown happens to move water into dearer hours.
  cost: Money,
  // Whether the river ends as it would have without the shutdown.
  has_settled: Bool,
}

pub fn Effect.lost(self) -> Money { @normal.earnings - @shut.earnings }
pub fn Effect.extra_spill(self) -> Int { @shut.spilled - @normal.spilled }
pub fn Effect.extra_leftover(self) -> Int { @shut.leftover - @normal.leftover }

// More water in another riverbed, or in another hour, doesn't make up for less in one.
pub fn Choice.is_flagged(self) -> Bool { @dams.any(dam => dam.dryness.hours > 0) }

// Each figure is added up over the dams, so a spill or a drier hour at two of them counts twice.
pub fn Choice.whole_river(self) -> Effect {
  // The ranking's columns add up to the cost that it's sorted by.
  claim result.normal.earnings.units - result.shut.earnings.units - result.worth.units
    == cost_of(@dams)
  claim result.shut.spilled - result.normal.spilled
    == @dams.sum(dam => dam.shut.spilled - dam.normal.spilled)
  claim result.shut.leftover - result.normal.leftover
    == @dams.sum(dam => dam.shut.leftover - dam.normal.leftover)
  claim result.normal.shortfall == @dams.sum(dam => dam.normal.shortfall)
  claim result.shut.shortfall == @dams.sum(dam => dam.shut.shortfall)

  Effect {
    normal: added_up(@dams.map(dam => dam.normal)),
    shut: added_up(@dams.map(dam => dam.shut)),
    worth: @dams.sum(dam => dam.worth),
    dryness: Dryness {
      hours: @dams.sum(dam => dam.dryness.hours),
      water: @dams.sum(dam => dam.dryness.water),
    },
  }
}

fn added_up(dams: [Totals]) -> Totals {
  Totals {
    earnings: dams.sum(dam => dam.earnings),
    spilled: dams.sum(dam => dam.spilled),
    leftover: dams.sum(dam => dam.leftover),
    shortfall: dams.sum(dam => dam.shortfall),
  }
}

// Every figure is read off a fair trial of that date, which is the one that the map plays.
pub spec fn is_fairly_priced(found: Choice, study: Study, start: Start) -> Bool {
  is_read_off(found, study, start, study.try_date(start, found.drawdown))
}

spec fn is_read_off(found: Choice, study: Study, start: Start, trial: Trial) -> Bool {
  is_fair(trial, study, start, found.drawdown)
    and found.dams.size == study.network.dams.size
    and found.cost.units == cost_of(found.dams)
    and is_fate(found.fate, trial, study.outage, study.hours)
    and found.fate.adds_up(found.drawdown)
    and trial.shut.accounts[study.outage.lead_in].stored[study.outage.dam] == found.stored_at_stop
    and found.cuts_normal_spill == ever_spills_less(trial, study.outage.dam)
    and found.has_settled == ends_alike(trial, study.network)
    and every at, effect in found.dams { is_effect(effect, study, trial, at) }
}

pub spec fn is_effect(effect: Effect, study: Study, trial: Trial, dam: Int) -> Bool {
  watt_hours = (effect.shut.leftover - effect.normal.leftover) * yield_from(study.network, dam)
  pond = study.network.dams.get(dam)?.pond else return false
  owed = hourly(pond.reserve) * study.hours
  are_totals(effect.normal, trial.normal, dam)
    and effect.normal.shortfall == owed - riverbed_water(trial.normal, dam)
    and effect.shut.shortfall == owed - riverbed_water(trial.shut, dam)
    and are_totals(effect.shut, trial.shut, dam)
    and effect.worth.units == watt_hours / 1000 * study.leftover_price.units
    and is_dryness(effect.dryness, trial, dam, study.hours)
}

pub spec fn cost_of(dams: [Effect]) -> Int {
  dams.sum(dam => dam.normal.earnings.units - dam.shut.earnings.units - dam.worth.units)
}

fn priced(study: Study, start: Start, drawdown: Size, trial: Trial) -> Choice {
  proved require is_fair(trial, study, start, drawdown)
  claim result.drawdown == drawdown and is_read_off(result, study, start, trial)

  proof water_is_held_back(trial, study, start, drawdown)
  dams = List.filled_by(study.network.dams.size, dam => {
    reserve = study.network.dams[dam].pond.reserve
    (normal, shut) = (totals_of(trial.normal, dam, reserve), totals_of(trial.shut, dam, reserve))
    worth = worth_of(study, dam, shut.leftover - normal.leftover)
    Effect { normal, shut, worth, dryness: dryness_of(trial, dam) }
  })

  Choice {
    drawdown,
    dams,
    fate: fate_of(trial, study.outage_with(drawdown)),
    stored_at_stop: trial.shut.accounts[study.outage.lead_in].stored[study.outage.dam],
    cuts_normal_spill: cuts_normal_spill(trial, study.outage.dam),
    cost: dams.sum(dam => dam.lost() - dam.worth),
    has_settled: has_settled(trial),
  }
}

pub spec fn is_choice(choice: Choice, study: Study, start: Start, drawdown: Int) -> Bool {
  choice.drawdown == drawdown and is_fairly_priced(choice, study, start)
}

// A date's choices are 0 hours, 3, 6 and so on, up to the lead-in.
pub spec fn are_choices(found: [Choice], study: Study, start: Start) -> Bool {
  found.size == study.outage.lead_in / 3 + 1
    and every at, choice in found { is_choice(choice, study, start, 3 * at) }
    and share_a_normal_run(found, study.network.dams.size)
}

// Every choice is compared with the same run without the shutdown.
pub spec fn share_a_normal_run(all: [Choice], dams: Int) -> Bool {
  every choice in all { has_same_normal(choice, all[0], dams) }
}

spec fn has_same_normal(a: Choice, b: Choice, dams: Int) -> Bool {
  a.dams.size == dams
    and b.dams.size == dams
    and every at in 0..dams { a.dams[at].normal == b.dams[at].normal }
}

pub fn choices(study: Study, start: Start) -> List<Choice> {
  claim are_choices(result, study, start)

  var trial = study.try_date(start, 0)
  var found: List<Choice> = [priced(study, start, 0, trial)]
  spec first = trial
  for steps in 1..=study.outage.lead_in / drawdown_step {
    invariant found.size == steps
      and every at, earlier in found { is_choice(earlier, study, start, 3 * at) }
    invariant share_a_normal_run(found, study.network.dams.size)
    invariant is_read_off(found[0], study, start, first)
    invariant identical(trial.normal, first.normal)
      and identical(trial.conditions, first.conditions)

    drawdown = steps * drawdown_step
    study.try_again(edit trial, drawdown)
    choice = priced(study, start, drawdown, trial)

    // Trying again gives the trial that a fresh try would.
    prove identical(trial, study.try_date(start, drawdown))
    prove is_choice(choice, study, start, 3 * steps)
    found.push(choice)
  }

  found
}

pub proof fn riverbeds_part_is_shortfall_saved(found: Choice, study: Study, start: Start) {
  require is_fairly_priced(found, study, start)

  spec effect = found.dams[study.outage.dam]
  claim found.fate.riverbed == effect.normal.shortfall - effect.shut.shortfall
}
