// The controls that move the map through the hours, and the water's account at that hour.
import icons { Icon }
import ../state/replay
import ../state/results
import ./phases { Phases, PhasesKey }
import ./words

pub view Timeline() {
  live when = words.hour_after(replay.start, replay.outage.since_stop(replay.hour))

  <div class="timeline">
    <button
      class="icon primary"
      aria-label={if replay.is_playing { "Pause" } else { "Play" }}
      on.click={replay.play_or_pause()}
    >
      <Icon name={if replay.is_playing { icons.pause } else { icons.play }}/>
    </button>
    <p id="now">
      <strong>{@when}</strong>
      <small>
        "Hour {replay.hour + 1} of {replay.hour_count}, at Nu {replay.trial.conditions[replay.hour].price}/kWh"
      </small>
    </p>
    <div class="track" class.screen-only={not results.has_lead_in}>
      <Phases/>
      <input
        type="range"
        class="screen-only"
        aria-label="Hour"
        aria-valuetext={@when}
        min="0"
        max={replay.last_hour}
        value={replay.hour}
        on.input={replay.go_to(value)}
      />
    </div>
    if replay.has_shutdown {
      <span class="paper-only">
        if replay.shows_shutdown { "With the shutdown" } else { "Without the shutdown" }
      </span>
      <div class="segmented screen-only" role="group" aria-label="Which run the map shows">
        <button aria-pressed={replay.shows_shutdown} on.click={replay.show_shutdown(true)}>
          "With shutdown"
        </button>
        <button aria-pressed={not replay.shows_shutdown} on.click={replay.show_shutdown(false)}>
          "Without"
        </button>
      </div>
    }
    if results.has_lead_in { <div class="key"><PhasesKey/></div> }
  </div>
  <dl id="balance" aria-label="All the water, as this hour ends">
    <div><dt>"All water so far"</dt><dd>{words.water(replay.account.entered)}</dd></div>
    <div data-sign="="><dt>"Stored"</dt><dd>{words.water(replay.account.stored.sum())}</dd></div>
    <div data-sign="+">
      <dt>"Traveling"</dt><dd>{words.water(replay.account.traveling.sum())}</dd>
    </div>
    <div data-sign="+"><dt>"Gone downstream"</dt><dd>{words.water(replay.account.gone)}</dd></div>
  </dl>
}
