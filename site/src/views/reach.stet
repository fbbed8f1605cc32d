// A wire, drawn as a stretch of river that's as wide as the water in it.
import ../rules/diagram { Kind, Place, Point, Wire }
import ../state/replay

// How far a wire's ends are from the middle of its places.
pub const port_offset = 46

pub fn curve(from: Point, to_x: Int, to_y: Int) -> Text {
  from_x = from.x + port_offset
  bend = max(45, (to_x - from_x).abs() / 2)
  "M{from_x} {from.y}C{from_x + bend} {from.y} {to_x - bend} {to_y} {to_x} {to_y}"
}

// `greatest` is the most water that any wire has in an hour.
pub view Reach(wire: Wire, from: Place, to: Place, greatest: Int, ...g) {
  live stretches = replay.stretches_of(wire)

  end_x = to.at.x - if to.kind() == :outlet { 24 } else { port_offset - 6 }
  path = curve(from.at, end_x, to.at.y)
  is_riverbed = from.kind() == :spillway or to.kind() == Kind.spillway
  <g class="reach" class.riverbed={is_riverbed} data-wire="{wire.from}-{wire.to}" ...>
    <path class="bed" d={path}/>
    // Each stretch is the whole curve, with a dash that leaves just its own part showing.
    for at, stretch in @stretches key at {
      <path
        class="water"
        class.spill={stretch.is_spill}
        d={path}
        pathLength="{@stretches.size}"
        stroke-dasharray="0 {at} 1 {@stretches.size}"
        stroke-width={width(stretch.water, greatest).to_fixed(1)}
      />
    }
    if @stretches.any(stretch => stretch.water > 0) { <path class="current" d={path}/> }
    <path class="touch" d={path}/>
    if from.kind() != :pond {
      <g
        class="travel"
        transform="translate({(from.at.x + port_offset + end_x) / 2} {(from.at.y + to.at.y) / 2})"
      >
        <rect x="-17" y="-10" width="34" height="20" rx="10"/>
        <text y="4.5">"{wire.hours} h"</text>
      </g>
    }
  </g>
}

fn width(water: Int, greatest: Int) -> F64 {
  if water == 0 { 0.0 } else { 2.0 + 15.0 * (F64(water) / F64(max(water, greatest))).sqrt() }
}
