// What to ask of the operator before the turbines stop. Without a lead-in there's nothing to say.
import ../rules/ranking { Outcome }
import ../state/results
import ../state/saved
import ./words

pub view Drawdown(outcome: Outcome) {
  study = results.study else return

  if not results.has_lead_in { return }

  pond = saved.diagram.name(study.stopped_dam().id)

  <p class="drawdown">
    if outcome.taken.drawdown == 0 {
      "There’s no drawdown on that date, so {pond} is run as usual until the turbines stop."
    } else {
      <b>"Draw {pond} down from {words.spelled_out(outcome.start, -outcome.taken.drawdown)}."</b>
      " It holds {words.water(outcome.taken.stored_at_stop)} when the turbines stop,"
      " and this saves {words.rough_money(outcome.saving)}."
    }
  </p>
}
