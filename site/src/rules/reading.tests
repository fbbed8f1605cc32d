// What the map and the charts show of generated plans is checked against the slow model.
import ./fixtures { studied }
import ./model { Model }
import ./series { series }
import ./sketches { sketched, some_drawdown }

fn expected_reading(model: Model, place: Place, hour: Int, stopped: Int) -> Reading {
  match place.works {
    :tributary(_) => :flowing(model.leaving(place.id, hour))
    :pond(_) => :holding(model.steps(place.id)[hour].stored)
    :outlet => :flowing(model.arriving(place.id, hour))
    :spillway => {
      step = model.steps(model.feeder(place.id) else return :dry)[hour]
      :passing(riverbed: step.riverbed, spilled: step.spilled)
    }
    :station(station) => {
      step = model.steps(model.feeder(place.id) else return :dry)[hour]
      var turning = 0
      while turning * station.flow_each.units * 36 < step.turbines { turning += 1 }
      :generating(energy: step.energy, turning, stopped: min(stopped, station.turbines))
    }
  }
}

test "every place and wire shows the water that the slow model has there" (seed: Int) {
  plan = sketched(seed)
  study = studied(plan)
  drawdown = some_drawdown(plan, seed)
  trial = study.try_date(plan.starts[0], drawdown)
  model = Model(plan, plan.starts[0], true, drawdown: drawdown)
  gauges = Gauges {
    diagram: plan.diagram,
    network: study.network,
    conditions: trial.conditions,
    outage: study.outage,
    run: trial.shut,
  }

  (stop, back) = (plan.shutdown.lead_in, plan.shutdown.lead_in + plan.shutdown.hours)
  for hour in [0, max(0, stop - 1), stop, back - 1, min(back, study.hours - 1), study.hours - 1] {
    for place in plan.diagram.places {
      is_stopped = plan.shutdown.station == place.id and stop <= hour < back
      stopped = if is_stopped { plan.shutdown.turbines } else { 0 }
      expect gauges.reading(place, hour) == expected_reading(model, place, hour, stopped)
    }

    for wire in plan.diagram.wires {
      expected = if plan.diagram.kind(wire.from) == some(:pond) {
        List.filled(1, model.leaving(wire.to, hour))
      } else {
        List.filled_by(max(1, wire.hours), ago => model.leaving(wire.from, hour - ago))
      }

      expect gauges.stretches(wire, hour).map(stretch => Int(stretch.water)) == expected
    }
  }

  steps = study.network.dams.map(dam => model.steps(dam.id))
  last = steps.size - 1
  expect series(trial.shut, :stored, last) == steps[last].map(step => step.stored)
  expect series(trial.shut, :spilled, last) == steps[last].map(step => step.spilled)
  expect series(trial.shut, :earned, none)
    == List.filled_by(study.hours, hour => steps.sum(dam => dam[hour].chhertum))
}
