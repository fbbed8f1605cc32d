// The little picture of each kind of place, drawn round the origin.
import ../rules/diagram { Place }
import ../rules/reading { Reading }

pub view Glyph(place: Place, reading: Reading) {
  match place.works {
    :tributary(_) => <Peaks/>
    :pond(pond) => <Basin
      stored={if reading is :holding(stored) { stored } else { 0 }}
      capacity={pond.capacity}
    />
    :station(station) => <Powerhouse turbines={station.turbines} reading={reading}/>
    :spillway => <Chute reading={reading}/>
    :outlet => <Delta/>
  }
}

view Peaks() {
  <path class="rock" d="M-44 24 -20 -14 -10 -2 8 -34 44 24Z"/>
  <path class="snow" d="M8 -34 20 -14 13 -17 8 -10 2 -17 -4 -13ZM-20 -14 -13 -5 -19 -6 -27 -3Z"/>
  <path class="brook" d="M8 -8C4 2 14 6 22 6S34 0 44 0"/>
}

// The basin is 54 deep, and its left bank slopes in by 18.
view Basin(stored: Int, capacity: Int) {
  depth = if capacity == 0 { 0.0 } else { 54.0 * F64(stored) / F64(capacity) }
  (top, bank) = ((24.0 - depth).to_fixed(1), (-28.0 - depth / 3.0).to_fixed(1))

  <path class="basin" d="M-46 -30 -28 24H32V-30Z"/>
  <polygon class="level" points="{bank},{top} -28,24 32,24 32,{top}"/>
  <path class="bank" d="M-46 -30 -28 24H32"/>
  <path class="concrete" d="M32 -33H39L48 26H32Z"/>
}

view Powerhouse(turbines: Int, reading: Reading) {
  (turning, stopped) = if reading is :generating(_, t, s) { (t, s) } else { (0, 0) }
  size = min(1.0, 4.0 / F64(turbines))

  <rect class="wall" x="-42" y="-16" width="84" height="40" rx="2"/>
  <rect class="band" x="-42" y="-16" width="84" height="7"/>
  <path class="roof" d="M-52 -19 -34 -27H34L52 -19V-16H-52ZM-22 -30 -12 -37H12L22 -30V-28H-22Z"/>
  for unit in 0..turbines {
    across = (F64(unit) - F64(turbines - 1) / 2.0) * 20.0 * size
    is_stopped = unit >= turbines - stopped
    <g
      class="turbine"
      class.turning={unit < turning}
      class.stopped={is_stopped}
      transform="translate({across} 8) scale({size})"
    >
      <circle r="8.5"/>
      if is_stopped {
        <path d="M-4 -4 4 4M4 -4 -4 4"/>
      } else {
        <path d="M0 -6V6M-5.2 -3 5.2 3M5.2 -3 -5.2 3"/>
      }
    </g>
  }
}

view Chute(reading: Reading) {
  (riverbed, spilled) = if reading is :passing(r, s) { (r, s) } else { (0, 0) }

  <path class="concrete" d="M-44 24V-10H-22C-4 -10 -4 6 18 6H46V24Z"/>
  if riverbed + spilled > 0 {
    <path class="nappe" class.spilling={spilled > 0} d="M-42 -13H-22C0 -13 0 1 20 1H46"/>
  }
  <path class="concrete" d="M-34 -10V-32H-26V-10Z"/>
}

view Delta() {
  <circle class="sea" r="26"/>
  <path
    class="ripples"
    d="M-15 -9q5 -5 10 0t10 0 10 0M-15 1q5 -5 10 0t10 0 10 0M-15 11q5 -5 10 0t10 0 10 0"
  />
}
