// The two runs drawn over each other, hour by hour. Pointing at an hour moves the map to it.
import ../rules/diagram { Id }
import ../rules/outage { Span }
import ../rules/series { Measure, series }
import ../rules/units { Money }
import ../state/replay
import ../state/results
import ../state/saved
import ./phases { Phases, PhasesKey }
import ./words

// A plot is one unit wide for each hour, and this many tall.
const height = 1000

pub view Charts() {
  var pond: Id? = none
  live dam = replay.network.dams.find_where(it => it.id == @pond)

  <header>
    <h2>"Hour by hour"</h2>
    <select
      aria-label="Dam to chart"
      value={if @dam is none { none } else { @pond }}
      on.change={@pond = value}
    >
      <option value="">"The whole river"</option>
      for it in replay.network.dams key it.id {
        <option value="{it.id}">{it.name(saved.diagram)}</option>
      }
    </select>
  </header>
  for measure in Measure.all key measure.name { <Chart measure={measure} dam={@dam}/> }
  <p class="axis">
    <span>{words.hour_after(replay.start, replay.outage.since_stop(0))}</span>
    if results.has_lead_in {
      <PhasesKey/>
    } else {
      <span class="stopped">"Turbines stopped"</span>
    }
    <span>"{replay.hour_count.with_noun("hour", "hours")} later"</span>
  </p>
}

view Chart(measure: Measure, dam: Size?) {
  live normal = series(replay.trial.normal, measure, dam)
  live shut = series(replay.trial.shut, measure, dam)
  live peak = max(@normal.max() else 0, @shut.max() else 0)
  live normal_path = steps(@normal, @peak)
  live shut_path = steps(@shut, @peak)

  fn point(event: PointerEvent) {
    replay.go_to(
      (event.x / max(1.0, event.width) * F64(@shut.size)).floor().to_int_clamped(0, @shut.size - 1)
    )
  }

  <figure data-measure={measure.name}>
    <figcaption>
      <strong>{title(measure)}</strong>
      <span class="muted">"in hour {replay.hour + 1}:"</span>
      <span class="key without">"{written(measure, @normal[replay.hour])} without"</span>
      <span class="key with">"{written(measure, @shut[replay.hour])} with"</span>
      <small class="muted">"at most {written(measure, @peak)}"</small>
    </figcaption>
    if results.has_lead_in { <Phases/> }
    <svg
      viewBox="0 0 {@shut.size} {height}"
      preserveAspectRatio="none"
      aria-hidden="true"
      on.pointerdown={point(event)}
      on.pointermove={point(event)}
    >
      <Band class="drawing-down" span={replay.drawdown_span}/>
      <Band class="stoppage" span={replay.stop_span}/>
      <path class="shut" d="{@shut_path}V{height}H0Z"/>
      <path class="normal" d={@normal_path}/>
      <path class="cursor" d="M{replay.hour}.5 0V{height}"/>
    </svg>
  </figure>
}

view Band(span: Span, ...rect) {<rect x={span.from} width={span.size()} height={height} .../>}

// A line that holds each value for its hour. The peak is a little below the top.
fn steps(values: [Int], peak: Int) -> Text {
  var path = ""
  for hour, value in values {
    y = height - (950.0 * F64(value) / F64(max(1, peak))).round().to_int_clamped(0, height)
    path.add(if hour == 0 { "M0 {y}h1" } else { "V{y}h1" })
  }

  path
}

table title(measure: Measure) -> Str {
  :earned  => "Earned"
  :stored  => "Stored"
  :spilled => "Spilled"
}

fn written(measure: Measure, value: Int) -> Text {
  if measure == :earned { words.rough_money(Money.units(value)) } else { words.water(value) }
}

expect steps([0, 5, 10], 10) == "M0 1000h1V525h1V50h1" and steps([0], 0) == "M0 1000h1"
