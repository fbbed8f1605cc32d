// The selected place's name, figures and wires, or else a list of places to choose from.
import icons { Icon }
import ../rules/diagram { Kind, Place, name_limits }
import ../rules/drawing { LooseEnd, loose_ends }
import ../state/editor
import ../state/saved
import ./field { Field, Fields }
import ./figures { PondFigures, StationFigures }
import ./flows { Flows }
import ./wiring { Wiring }

pub view PlacePanel() {
  if editor.selected is some(place) {
    <Inspector key={place.id} place={place}/>
  } else {
    <PlaceList/>
  }
}

view PlaceList() {
  if saved.diagram.places.is_empty() {
    <p class="empty">"There are no places yet. Add a tributary to begin."</p>
  }
  for kind in Kind.all {
    places = saved.diagram.all(kind)
    if places.is_empty() { continue }
    <div class="place-list" role="group" aria-label="{kind.plural}">
      <small class="muted">{kind.plural}</small>
      for place in places {
        <button class="small" aria-label="Edit {place.name}" on.click={editor.select(place.id)}>
          {place.name}
        </button>
      }
    </div>
  }
}

view Inspector(place: Place) {
  <div class="row">
    <button
      class="icon ghost small"
      aria-label="All places"
      data-tip="All places"
      on.click={editor.select(none)}
    >
      <Icon name={icons.arrow_left}/>
    </button>
    <h3>{place.kind().label}</h3>
    <button class="ghost small end" on.click={editor.remove_place(place.id)}>
      <Icon name={icons.trash_2}/>"Remove"
    </button>
  </div>
  <Fields>
    <Field
      label="Name"
      accepts={name_limits}
      is_wide={true}
      value={place.name}
      on.change={editor.change_place(place.id, it => it.name = value)}
    />
    match place.works {
      :pond(pond) => <PondFigures id={place.id} pond={pond}/>
      :station(station) => <StationFigures id={place.id} station={station}/>
      else => {}
    }
    <Wiring place={place}/>
  </Fields>
  for end in loose_ends(saved.diagram, place) key end.name {
    <p class="alert warning loose-end">{advice(end)}</p>
  }
  if place.works is :tributary(tributary) { <Flows id={place.id} tributary={tributary}/> }
}

fn advice(end: LooseEnd) -> Str {
  match end {
    :unfed => "Nothing flows into this yet."
    :no_spillway =>
      "With no spillway, its overflow and its riverbed water count as gone downstream."
    :leads_nowhere => "This leads nowhere, so its water counts as gone downstream at once."
  }
}
