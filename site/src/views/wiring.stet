// The fields that say where a place's water goes.
import ../rules/diagram { Id, Kind, Place }
import ../rules/units { TravelHours, travel_limits }
import ../state/editor
import ../state/saved
import ./field { Field }

pub view Wiring(place: Place) {
  match place.kind() {
    :outlet => <p class="full muted">"Water that gets here has gone downstream."</p>
    :pond => {
      <Lead
        label="Its station"
        from={place.id}
        to={saved.diagram.fed_by(place.id, :station)?.id}
        kinds={[Kind.station]}
      />
      <Lead
        label="Its spillway"
        from={place.id}
        to={saved.diagram.fed_by(place.id, :spillway)?.id}
        kinds={[Kind.spillway]}
      />
    }
    else => {
      wire = saved.diagram.wire_from(place.id)
      <Lead label="Flows to" from={place.id} to={wire?.to} kinds={[Kind.pond, Kind.outlet]}/>
      if wire is some(it) {
        <Field
          label="Travel time"
          unit="hours"
          accepts={travel_limits}
          inputmode="numeric"
          value={it.hours}
          on.change={saved.change(plan => plan.diagram.set_travel(place.id, value))}
        />
      }
    }
  }
}

// One of a place's ways out, which can be led to any place of these kinds that isn't above it.
// The arrow keys choose each option that they pass, so choosing the first one again has to put
// everything back. That's why it keeps the travel time, and doesn't offer another pond's works.
view Lead(label: Str, from: Id, to: Id?, kinds: [Kind]) {
  var hours_when_wired: TravelHours? = none

  live choices = saved.diagram.places.filter(
    it => kinds.has(it.kind())
      and saved.diagram.refusal(from, it.id) is none
      and (it.id == to or not is_taken(it))
  )

  fn lead_to(choice: Id?) {
    if choice is some(id) {
      editor.connect(from, id, hours: if to is none { @hours_when_wired } else { none })
    } else if to is some(id) {
      @hours_when_wired = saved.diagram.wire_from(from)?.hours
      editor.disconnect(from, id)
    }
  }

  <label>
    {label}
    <select value={to} on.change={lead_to(value)}>
      <option value="">"Not wired"</option>
      for place in @choices { <option value="{place.id}">{place.name}</option> }
    </select>
  </label>
}

fn is_taken(place: Place) -> Bool {
  place.kind() is :station | :spillway and saved.diagram.wire_to(place.id) is not none
}
