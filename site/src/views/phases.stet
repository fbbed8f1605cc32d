// Where the drawdown's hours and the stopped hours fall in the run. One is striped and one is
// solid.
import ../rules/outage { Span }
import ../state/replay

// It's as wide as the whole run.
pub view Phases() {
  (drawdown, stop) = (replay.drawdown_span, replay.stop_span)

  <div class="phases" aria-hidden="true">
    // A mark that's widened to be seen grows away from the other, so this one is placed by its end.
    if drawdown.size() > 0 {
      <span
        data-phase="drawdown"
        style.right="{percent(replay.hour_count - drawdown.to)}%"
        style.width="{percent(drawdown.size())}%"
      ></span>
    }
    if stop.size() > 0 {
      <span
        data-phase="stopped"
        style.left="{percent(stop.from)}%"
        style.width="{percent(stop.size())}%"
      ></span>
    }
  </div>
}

pub view PhasesKey() {
  <small class="phases-key">
    if replay.drawdown_span.size() > 0 {
      <span><i data-phase="drawdown"></i>"Drawdown, {numbered(replay.drawdown_span)}"</span>
    }
    <span><i data-phase="stopped"></i>"Turbines stopped, {numbered(replay.stop_span)}"</span>
  </small>
}

fn percent(hours: Int) -> F64 {
  (F64(hours) * 10_000.0 / F64(replay.hour_count)).round() / 100.0
}

// The timeline counts its hours from 1.
fn numbered(span: Span) -> Text {
  if span.size() == 1 { "hour {span.to}" } else { "hours {span.from + 1}–{span.to}" }
}

expect numbered(Span { from: 39, to: 48 }) == "hours 40–48"
expect numbered(Span { from: 48, to: 49 }) == "hour 49"
