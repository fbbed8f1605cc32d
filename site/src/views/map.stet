// The diagram, on a sheet that can be zoomed.
import extra/zoomable { Zoomable }
import ../rules/diagram { sheet_height, sheet_width }
import ../state/replay
import ../state/saved
import ./marker { Marker }
import ./reach { Reach }

pub view RiverMap() {
  <Zoomable label="Map of the river" most={4.0}>
    <svg id="map" viewBox="0 0 {sheet_width} {sheet_height}" role="group" aria-label="Places">
      <Valley/>
      for wire in saved.diagram.wires key (wire.from, wire.to) {
        from = saved.diagram.place(wire.from) else continue
        to = saved.diagram.place(wire.to) else continue
        <Reach wire={wire} from={from} to={to} greatest={replay.greatest_flow}/>
      }
      for place in saved.diagram.places { <Marker place={place}/> }
    </svg>
  </Zoomable>
}

// Ridges that fall away from the high north to the plains.
view Valley() {
  <rect class="sky" width={sheet_width} height={sheet_height}/>
  <path
    class="ridge"
    d="M0 70 60 30 130 62 215 14 300 66 350 44 440 104 530 70 620 130 700 112 800 168 880 140 990 208 1080 190 1200 250V600H0Z"
  />
  <path
    class="ridge"
    d="M0 240 90 196 170 236 260 206 380 280 470 250 590 330 690 304 800 372 910 350 1040 414 1200 400V600H0Z"
  />
  <path class="ridge" d="M0 430C120 380 220 440 340 430S560 490 700 486 1000 540 1200 520V600H0Z"/>
}
