// Which drawdown a date takes. Its choices are listed from the shortest, which is none at all.
import ./choice { Choice }

// A drawdown is for making room at the stopped dam. It gets no credit for water that would have
// spilled anyway, and no riverbed may pay for it.
pub spec fn is_allowed(choices: [Choice], at: Int, dam: Int) -> Bool {
  choice = choices.get(at) else return false
  at == 0
    or ((every shorter in 0..at { spill(choice, dam) < spill(choices[shorter], dam) })
      and not choice.cuts_normal_spill
      and every place, effect in choice.dams {
        choices[0].dams.get(place) is some(plain) and effect.shut.shortfall <= plain.shut.shortfall
      })
}

spec fn spill(choice: Choice, dam: Int) -> Int { choice.dams.get(dam)?.shut.spilled else 0 }

// It's the cheapest of the allowed choices, and the shortest of any that tie.
pub spec fn is_best(choices: [Choice], best: Int, dam: Int) -> Bool {
  0 <= best < choices.size
    and is_allowed(choices, best, dam)
    and every other in 0..choices.size { is_no_worse(choices, best, other, dam) }
}

spec fn is_no_worse(choices: [Choice], best: Int, other: Int, dam: Int) -> Bool {
  (some(taken), some(left)) = (choices.get(best), choices.get(other)) else return false
  not is_allowed(choices, other, dam)
    or taken.cost < left.cost
    or (taken.cost == left.cost and best <= other)
}

pub fn best_choice(choices: [Choice], dam: Size) -> Size {
  require choices.size > 0
  claim is_best(choices, result, dam)

  plain = choices[0]
  var best: Size = 0, least_spill = plain.dams[dam].shut.spilled
  for at in 1..choices.size {
    invariant best < at and is_allowed(choices, best, dam)
    invariant every shorter in 0..at { least_spill <= spill(choices[shorter], dam) }
    invariant any shorter in 0..at { least_spill == spill(choices[shorter], dam) }

    // No allowed choice so far beats the best.
    invariant every other in 0..at { is_no_worse(choices, best, other, dam) }

    choice = choices[at]
    spilled = choice.dams[dam].shut.spilled
    may_take = spilled < least_spill
      and not choice.cuts_normal_spill
      and not adds_to_a_shortfall(choice, plain)
    if may_take and choice.cost < choices[best].cost { best = at }
    least_spill = min(least_spill, spilled)
  }

  best
}

// This goes by the whole run, where a flag goes by the hour.
fn adds_to_a_shortfall(choice: Choice, plain: Choice) -> Bool {
  for at, dam in choice.dams {
    if dam.shut.shortfall > plain.dams[at].shut.shortfall { return true }
  }

  false
}
