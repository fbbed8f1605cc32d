// The answer in a sentence, or else what's still needed to get one.
import ../rules/ranking { Outcome }
import ../rules/trial { Study }
import ../state/results
import ../state/saved
import ./drawdown { Drawdown }
import ./warnings { Cautions, DrierRiverbeds, EstimatesNote, Marks, warnings_of }
import ./words

pub view Verdict() {
  <div class="verdict" role="status">
    if results.study is some(study) and results.ranked.first() is some(best) {
      <p class="question">{question(study)}</p>
      <p class="answer">
        if best.taken.cost.units < 0 { "gains " } else { "costs " }
        <strong>{words.rough_money(best.taken.cost.abs())}</strong>
        <Marks warnings={warnings_of(best)}/>
        " if it starts on "
        <strong>{words.start(best.start)}</strong>
        if results.ranked.get(1) is some(next) { " " <small>{margin(best, next)}</small> }
      </p>
      <div class="paper-only terms">{terms()}</div>
      <Cautions>
        <Drawdown outcome={best}/>
        <EstimatesNote count={results.ranked.count(it => not it.is_final)}/>
        <DrierRiverbeds choice={best.taken}/>
      </Cautions>
    } else {
      <p class="question">"Nothing is priced yet."</p>
      <p class="answer">{next_step()}</p>
    }
  </div>
}

fn question(study: Study) -> Text {
  shutdown = saved.plan.shutdown
  turbines = saved.plan.turbines_stopped().with_noun("turbine", "turbines")
  station = study.stopped_dam().name(saved.diagram)
  "Stopping {turbines} at {station} for {shutdown.hours.with_noun("hour", "hours")}"
}

// The rest of the shutdown's figures, which the screen has in a panel that may be closed.
fn terms() -> Text {
  shutdown = saved.plan.shutdown
  days = shutdown.days_after.with_noun("day", "days")
  after = "The water is followed for {days} more, and leftover water sells at Nu {shutdown.leftover_price}/kWh."
  if not results.has_lead_in { return after }
  "The lead-in is {shutdown.lead_in.with_noun("hour", "hours")}. {after}"
}

fn margin(best: Outcome, next: Outcome) -> Text {
  if next.taken.cost == best.taken.cost { return "The next date ties with it." }
  "That beats the next date by {words.rough_money(next.taken.cost - best.taken.cost)}."
}

fn next_step() -> Text {
  if saved.diagram.all(:station).is_empty() {
    return "Draw a tributary, a pond and a station, and wire them together."
  }

  station = saved.plan.shutdown.station else return "Choose the station to shut down."
  if results.study is none { return "Wire a pond to {saved.diagram.name(station)}." }
  "Propose a date for the shutdown."
}
