// What is to be shut down, and how the dates are compared.
import ../rules/plan { Shutdown, days_after_limits, lead_in_limits, shutdown_limits }
import ../rules/units { TurbineCount, price_limits }
import ../state/saved
import ./dates { Dates }
import ./field { Field, Fields }

fn change(make_change: fn(edit Shutdown)) { saved.change(plan => make_change(edit plan.shutdown)) }

pub view ShutdownPanel() {
  live shutdown = saved.plan.shutdown
  live turbines = saved.plan.station()?.turbines else 1
  live stopped = TurbineCount(max(1, saved.plan.turbines_stopped()))

  <Fields>
    <label>
      "Station to shut down"
      <select
        value={@shutdown.station}
        on.change={saved.change(plan => plan.choose_station(value))}
      >
        <option value="">"None chosen"</option>
        for place in saved.diagram.all(:station) {
          <option value="{place.id}">{place.name}</option>
        }
      </select>
    </label>
    <label>
      "Turbines stopped"
      <select
        value={@stopped}
        disabled={@shutdown.station is none}
        on.change={change(it => it.turbines = value)}
      >
        for count in 1..=@turbines { <option value="{count}">"{count} of {@turbines}"</option> }
      </select>
    </label>
    <Field
      label="Stopped for"
      unit="hours"
      accepts={shutdown_limits}
      inputmode="numeric"
      value={@shutdown.hours}
      on.change={change(it => it.hours = value)}
    />
    <Field
      label="Lead-in"
      unit="hours"
      accepts={lead_in_limits}
      inputmode="numeric"
      value={@shutdown.lead_in}
      on.change={change(it => it.lead_in = value)}
    />
    <Field
      label="Follow the water for"
      unit="days more"
      accepts={days_after_limits}
      inputmode="numeric"
      value={@shutdown.days_after}
      on.change={change(it => it.days_after = value)}
    />
    <Field
      label="Leftover water sells at"
      unit="Nu/kWh"
      accepts={price_limits}
      inputmode="decimal"
      value={@shutdown.leftover_price}
      on.change={change(it => it.leftover_price = value)}
    />
  </Fields>
  <Dates/>
}
