// The diagram, on a sheet that can be zoomed.
import extra/zoomable { Zoomable }
import ../rules/diagram { sheet_height, sheet_width }
import ../state/dragging { Spot }
import ../state/editor
import ../state/replay
import ../state/saved
import ./marker { Marker }
import ./reach { Reach, curve }

pub view RiverMap() {
  // The frame pans the sheet at any press that isn't on a place.
  fn press(event: PointerEvent) {
    if dragging.drag is none { return }
    event.stop_propagation()
    dragging.point_at(spot_of(event), event.id)
  }

  <Zoomable label="Map of the river" most={4.0}>
    <svg
      id="map"
      viewBox="0 0 {sheet_width} {sheet_height}"
      role="group"
      aria-label="Diagram"
      on.pointerdown={press(event)}
      on.pointermove={dragging.point_at(spot_of(event), event.id)}
      on.pointerup={dragging.let_go(event.id)}
      on.pointercancel={dragging.cancel()}
    >
      <Valley/>
      <Wires/>
      for place in dragging.places { <Marker place={place}/> }
      if dragging.places.is_empty() {
        <text class="hint" x={sheet_width / 2} y={sheet_height / 2}>
          "Add a tributary, then a pond, and then the pond’s station and spillway."
        </text>
      }
    </svg>
  </Zoomable>
}

fn spot_of(event: PointerEvent) -> Spot {
  scale = F64(sheet_width) / max(1.0, event.width)
  Spot {
    x: (event.x * scale).round().to_int_clamped(-sheet_width, 2 * sheet_width),
    y: (event.y * scale).round().to_int_clamped(-sheet_height, 2 * sheet_height),
  }
}

view Wires() {
  for wire in saved.diagram.wires key (wire.from, wire.to) {
    from = dragging.places.first_where(place => place.id == wire.from) else continue
    to = dragging.places.first_where(place => place.id == wire.to) else continue
    <Reach
      wire={wire}
      from={from}
      to={to}
      greatest={replay.greatest_flow}
      on.pointerdown={editor.select_pressed(wire.from)}
    />
  }
  if dragging.drag is some(drag)
      and drag.held == :wire
      and saved.diagram.place(drag.id) is some(source) {
    <path class="pulled" d={curve(source.at, drag.to.x, drag.to.y)}/>
  }
}

// Ridges that fall away from the high north to the plains.
view Valley() {
  <rect class="sky" width={sheet_width} height={sheet_height}/>
  <path
    class="ridge"
    d="M0 70 60 30 130 62 215 14 300 66 350 44 440 104 530 70 620 130 700 112 800 168 880 140 990 208 1080 190 1200 250V600H0Z"
  />
  <path
    class="ridge"
    d="M0 240 90 196 170 236 260 206 380 280 470 250 590 330 690 304 800 372 910 350 1040 414 1200 400V600H0Z"
  />
  <path class="ridge" d="M0 430C120 380 220 440 340 430S560 490 700 486 1000 540 1200 520V600H0Z"/>
}
