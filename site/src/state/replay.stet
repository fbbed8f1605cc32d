// The run that the map shows, and the hour that it's at.
import time
import ../rules/calendar { Start }
import ../rules/diagram { Place, Wire }
import ../rules/network { Network }
import ../rules/outage { no_outage }
import ../rules/reading { Gauges, Reading, Stretch }
import ../rules/run { follow }
import ../rules/trial { Trial }
import ./results
import ./saved

const preview_hours = 48

// Bhutan is 6 hours ahead of UTC.
pub var today = Start { day: time.date(Clock.now() + 6h), hour: 0 }
var picked_hour: Size? = none
pub var shows_shutdown = true
pub var is_playing = false

pub live network = Network.of(saved.diagram)
live prices = saved.plan.prices
live chosen_start = results.chosen?.start
live drawdown = results.chosen?.taken.drawdown else 0
pub live start = @chosen_start else @today
pub live has_shutdown = @chosen_start is not none

pub live outage = if @has_shutdown {
  results.study?.outage_with(@drawdown) else no_outage
} else {
  no_outage
}

// While there's no shutdown to price, the river still runs, so that it can be watched as it's
// drawn.
pub live trial = if @has_shutdown and results.study is some(study) {
  study.try_date(@start, @outage.drawdown)
} else {
  preview()
}

pub live hour_count = @trial.conditions.size
pub live last_hour = @hour_count - 1
pub live drawdown_span = @outage.drawdown_span()
pub live stop_span = @outage.stop_span()

// At first it's the shutdown's last hour, when there's most to see.
pub live hour = Size(min(@picked_hour else max(0, @stop_span.to - 1), @last_hour))

// The water as the hour ends.
pub live account = if @shows_shutdown {
  @trial.shut.accounts[@hour + 1]
} else {
  @trial.normal.accounts[@hour + 1]
}

fn preview() -> Trial {
  conditions = calendar.conditions(@prices, @start, preview_hours)
  normal = follow(@network, conditions, no_outage)
  Trial { conditions, normal, shut: normal }
}

fn with_gauges<T: Owned>(look: fn(Gauges) -> T) -> T {
  look(Gauges {
    diagram: saved.diagram,
    network: @network,
    conditions: @trial.conditions,
    outage: if @shows_shutdown { @outage } else { no_outage },
    run: if @shows_shutdown { @trial.shut } else { @trial.normal },
  })
}

pub fn reading_at(place: Place) -> Reading { with_gauges(gauges => gauges.reading(place, @hour)) }

pub fn stretches_of(wire: Wire) -> List<Stretch> {
  with_gauges(gauges => gauges.stretches(wire, @hour))
}

pub fn go_to(hour: Int) {
  @is_playing = false
  @picked_hour = hour.clamp(0, @last_hour)
}

pub fn show_shutdown(is_shown: Bool) { @shows_shutdown = is_shown }

// Playing begins at the start, unless the clerk has stopped somewhere before the end.
pub fn play_or_pause() {
  if not @is_playing and (@picked_hour is none or @hour == @last_hour) { @picked_hour = 0 }
  @is_playing = not @is_playing
}

task play {
  run while @is_playing

  while @hour < @last_hour {
    await sleep(220ms)
    @picked_hour = @hour + 1
  }

  @is_playing = false
}

// The most water in any one hour, which sets the scale of the map's rivers.
pub live greatest_flow = {
  month = @trial.conditions[0].month
  var greatest = @network.streams.map(it => Int(it.tributary.supply(month))).max() else 0
  for dams in @trial.shut.hours {
    for dam in dams {
      greatest = max(greatest, max(dam.arrived, dam.share.turbines))
    }
  }

  greatest
}
