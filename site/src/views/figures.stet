// The fields for a pond's figures and a station's.
import widgets/toasts
import ../rules/diagram { Id }
import ../rules/units {
  Volume, flow_limits, hourly, kilowatt_hours, price_limits, turbine_limits, volume_limits,
  yield_limits,
}
import ../rules/works { Pond, Station }
import ../state/editor
import ./field { Field }
import ./words

pub view PondFigures(id: Id, pond: Pond) {
  fn save(changed: Pond) -> ignorable Bool {
    editor.change_place(id, place => place.works = :pond(changed))
  }

  fn set_capacity(capacity: Volume) {
    if not save(pond.with_capacity(capacity)) { return }
    if capacity < pond.lowest_level {
      toasts.show(
        "The starting storage and the lowest level were lowered to {words.water(capacity)}, to fit."
      )
    } else if capacity < pond.starting {
      toasts.show("The starting storage was lowered to {words.water(capacity)}, to fit.")
    }
  }

  fn set_starting(starting: Volume) {
    if starting > pond.capacity {
      toasts.show("The pond holds only {words.water(pond.capacity)}.", kind: :warning)
    } else if starting < pond.lowest_level {
      toasts.show(
        "The pond can’t start below its lowest level of {words.water(pond.lowest_level)}.",
        kind: :warning,
      )
    } else {
      save(Pond { ..pond, starting })
    }
  }

  fn set_lowest_level(lowest_level: Volume) {
    if lowest_level > pond.starting {
      toasts.show(
        "The lowest level can’t be above the starting storage of {words.water(pond.starting)}.",
        kind: :warning,
      )
    } else {
      save(Pond { ..pond, lowest_level })
    }
  }

  <Field
    label="Capacity"
    unit="m³"
    accepts={volume_limits}
    inputmode="numeric"
    value={pond.capacity}
    on.change={set_capacity(value)}
  />
  <Field
    label="Starting storage"
    unit="m³"
    accepts={volume_limits}
    inputmode="numeric"
    value={pond.starting}
    on.change={set_starting(value)}
  />
  <Field
    label="Lowest level"
    unit="m³"
    accepts="whole m³, from 0 to the starting storage of {words.whole(pond.starting)}"
    hint="The station leaves this much in the pond. Only the riverbed may draw on it."
    inputmode="numeric"
    value={pond.lowest_level}
    on.change={set_lowest_level(value)}
  />
  <Field
    label="Reserved for the riverbed"
    unit="m³/s"
    accepts={flow_limits}
    hint="That’s {words.water(hourly(pond.reserve))} an hour, which is let out before any turbine is supplied."
    inputmode="decimal"
    value={pond.reserve}
    on.change={save(Pond { ..pond, reserve: value })}
  />
}

pub view StationFigures(id: Id, station: Station) {
  live full_power = words.power(kilowatt_hours(station.limit(0), station.yield.units))

  fn save(changed: Station) {
    editor.change_place(id, place => place.works = :station(changed))
  }

  <Field
    label="Turbines"
    accepts={turbine_limits}
    inputmode="numeric"
    value={station.turbines}
    on.change={save(Station { ..station, turbines: value })}
  />
  <Field
    label="Limit of each"
    unit="m³/s"
    accepts={flow_limits}
    inputmode="decimal"
    value={station.flow_each}
    on.change={save(Station { ..station, flow_each: value })}
  />
  <Field
    label="Energy from the water"
    unit="kWh per m³"
    accepts={yield_limits}
    hint="At its limit, the station makes {@full_power}."
    inputmode="decimal"
    value={station.yield}
    on.change={save(Station { ..station, yield: value })}
  />
  <Field
    label="Lowest selling price"
    unit="Nu/kWh"
    accepts={price_limits}
    hint="Below this it lets the pond fill, and runs only to avoid spilling."
    inputmode="decimal"
    value={station.lowest_price}
    on.change={save(Station { ..station, lowest_price: value })}
  />
}
