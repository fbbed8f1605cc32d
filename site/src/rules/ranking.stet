// What each proposed date costs, and which is cheapest.
import ./calendar { Start }
import ./choice {
  Choice, Effect, are_choices, choices, cost_of, is_choice, is_effect, is_fairly_priced,
  riverbeds_part_is_shortfall_saved, share_a_normal_run,
}
import ./drawdown { best_choice, is_allowed, is_best }
import ./settling { ends_alike, follows_on, stays_settled }
import ./spill { ever_spills_less, less_spill_needs_room, spills_no_less }
import ./totals { riverbed_water }
import ./travel { is_on_time, share_in }
import ./trial { Study, Trial }
import ./units { Money }

part guarantees
part proofs/ranking

// The answer for one date.
pub data Outcome {
  start: Start,
  // The date's cost and workings are those of the choice that it takes.
  taken: Choice,
  // How much more it would cost with no drawdown.
  saving: Money,
  // Otherwise the cost is an estimate, which may change if the water is followed longer.
  is_final: Bool,
}

// The date takes its best choice, and is final just when every choice has settled.
pub spec fn is_well_chosen(found: Outcome, study: Study) -> Bool {
  (all, best) = (choices(study, found.start), found.taken.drawdown / 3)
  are_choices(all, study, found.start)
    and is_best(all, best, study.outage.dam)
    and found.taken == all[best]
    and found.saving.units == all[0].cost.units - found.taken.cost.units
    and found.is_final == every choice in all { choice.has_settled }
}

pub fn outcome(study: Study, start: Start) -> Outcome {
  claim result.start == start and is_well_chosen(result, study)
  claim is_fairly_priced(result.taken, study, start)

  all = choices(study, start)
  taken = all[best_choice(all, study.outage.dam)]

  // If any choice hasn't settled, following the water longer might make it the best.
  is_final = all.all(it => it.has_settled)
  Outcome { start, taken, saving: all[0].cost - taken.cost, is_final }
}

// The cheapest date is first, and of two that cost the same, the earlier.
pub fn rank(study: Study, starts: [Start]) -> List<Outcome> {
  claim is_permutation(result, starts.map(start => outcome(study, start)))
  claim is_permutation(result.map(it => it.start), starts)
  claim every found in result {
    is_fairly_priced(found.taken, study, found.start) and is_well_chosen(found, study)
  }

  claim every at in 1..result.size {
    (first, next) = (result[at - 1], result[at])
    is_earlier = first.start.moment().ms() <= next.start.moment().ms()
    first.taken.cost < next.taken.cost or (first.taken.cost == next.taken.cost and is_earlier)
  }

  starts
    .map(start => outcome(study, start))
    .sorted_by(it => (it.taken.cost.units, it.start.moment().ms()))
}
