// Where the drawdown's hours and the stopped hours fall in the run. One is striped and one is
// solid.
import ../state/replay

// It's as wide as the whole run.
pub view Phases() {
  live outage = replay.outage

  <div class="phases" aria-hidden="true">
    if @outage.drawdown > 0 {
      <span
        data-phase="drawdown"
        style.right="{percent(replay.last_hour + 1 - @outage.lead_in)}%"
        style.width="{percent(@outage.drawdown)}%"
      ></span>
    }
    if @outage.hours > 0 {
      <span
        data-phase="stopped"
        style.left="{percent(@outage.lead_in)}%"
        style.width="{percent(@outage.hours)}%"
      ></span>
    }
  </div>
}

pub view PhasesKey() {
  live outage = replay.outage

  <small class="phases-key">
    if @outage.drawdown > 0 {
      <span>
        <i data-phase="drawdown"></i>
        "Drawdown, {span(@outage.lead_in - @outage.drawdown, @outage.drawdown)}"
      </span>
    }
    <span>
      <i data-phase="stopped"></i>"Turbines stopped, {span(@outage.lead_in, @outage.hours)}"
    </span>
  </small>
}

fn percent(hours: Int) -> F64 {
  (F64(hours) * 10_000.0 / F64(replay.last_hour + 1)).round() / 100.0
}

// The timeline counts its hours from 1.
fn span(after: Int, hours: Int) -> Text {
  if hours == 1 { "hour {after + 1}" } else { "hours {after + 1}–{after + hours}" }
}

expect span(39, 9) == "hours 40–48" and span(48, 1) == "hour 49"
