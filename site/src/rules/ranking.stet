// What each proposed date costs, and which is cheapest.
import ./calendar { Start }
import ./trial { Fate, Study, Totals, totals }
import ./units { Money }

// One dam's totals without and with the shutdown, and what its extra leftover water is worth.
pub data Effect { normal: Totals, shut: Totals, worth: Money }

pub data Outcome {
  start: Start,
  dams: List<Effect>,
  fate: Fate,
  // The earnings that are lost, less what the extra leftover water is worth. It's below zero if
  // the shutdown happens to move water into dearer hours.
  cost: Money,
}

pub fn Effect.lost(self) -> Money { @normal.earnings - @shut.earnings }
pub fn Effect.extra_spill(self) -> Int { @shut.spilled - @normal.spilled }
pub fn Effect.extra_leftover(self) -> Int { @shut.leftover - @normal.leftover }

pub fn Outcome.whole_river(self) -> Effect {
  Effect {
    normal: added_up(@dams.map(dam => dam.normal)),
    shut: added_up(@dams.map(dam => dam.shut)),
    worth: @dams.sum(dam => dam.worth),
  }
}

fn added_up(dams: [Totals]) -> Totals {
  Totals {
    earnings: dams.sum(dam => dam.earnings),
    spilled: dams.sum(dam => dam.spilled),
    leftover: dams.sum(dam => dam.leftover),
  }
}

pub fn outcome(study: Study, start: Start) -> Outcome {
  claim result.start == start and result.dams.size == study.network.dams.size

  trial = study.try_date(start)
  dams = List.filled_by(study.network.dams.size, dam => {
    (normal, shut) = (totals(trial.normal, dam), totals(trial.shut, dam))
    Effect { normal, shut, worth: study.worth(dam, shut.leftover - normal.leftover) }
  })

  cost = dams.sum(dam => dam.lost() - dam.worth)
  Outcome { start, dams, fate: trial.fate(study.outage), cost }
}

// The cheapest date is first, and of two that cost the same, the earlier.
pub fn rank(study: Study, starts: [Start]) -> List<Outcome> {
  claim is_permutation(result, starts.map(start => outcome(study, start)))
  claim every at in 1..result.size { result[at - 1].cost <= result[at].cost }

  starts
    .map(start => outcome(study, start))
    .sorted_by(it => (it.cost.units, it.start.moment().ms()))
}
