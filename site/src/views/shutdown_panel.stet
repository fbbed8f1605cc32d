// What is to be shut down, and how the dates are compared.
import ../rules/diagram { Id }
import ../rules/plan { Shutdown }
import ../rules/units { TurbineCount }
import ../state/saved
import ./dates { Dates }
import ./field { Field }

fn change(make_change: fn(edit Shutdown)) { saved.change(plan => make_change(edit plan.shutdown)) }

pub view ShutdownPanel() {
  live shutdown = saved.plan.shutdown
  live turbines = saved.plan.station()?.turbines else 1
  live stopped = TurbineCount(max(1, saved.plan.turbines_stopped()))

  <div class="fields">
    <label>
      "Station to shut down"
      <select
        value={@shutdown.station}
        on.change={saved.change(plan => plan.choose_station(value))}
      >
        <option value="">"None chosen"</option>
        for place in saved.diagram.all(:station) {
          <option value="{place.id}">{place.name}</option>
        }
      </select>
    </label>
    <label>
      "Turbines stopped"
      <select
        value={@stopped}
        disabled={@shutdown.station is none}
        on.change={change(it => it.turbines = value)}
      >
        for count in 1..=@turbines { <option value="{count}">"{count} of {@turbines}"</option> }
      </select>
    </label>
    <Field label="Stopped for" unit="hours" rule="Enter whole hours, from 1 to 2,160.">
      <input
        aria-label="Stopped for"
        inputmode="numeric"
        value={@shutdown.hours}
        on.change={change(it => it.hours = value)}
      />
    </Field>
    <Field label="Lead-in" unit="hours" rule="Enter whole hours, from 0 to 72.">
      <input
        aria-label="Lead-in"
        inputmode="numeric"
        value={@shutdown.lead_in}
        on.change={change(it => it.lead_in = value)}
      />
    </Field>
    <Field label="Follow the water for" unit="days more" rule="Enter whole days, from 0 to 30.">
      <input
        aria-label="Follow the water for"
        inputmode="numeric"
        value={@shutdown.days_after}
        on.change={change(it => it.days_after = value)}
      />
    </Field>
    <Field label="Leftover water sells at" unit="Nu/kWh" rule="Enter Nu 0 to 100, to two places.">
      <input
        aria-label="Leftover water sells at"
        inputmode="decimal"
        value={@shutdown.leftover_price}
        on.change={change(it => it.leftover_price = value)}
      />
    </Field>
  </div>
  <Dates/>
}
