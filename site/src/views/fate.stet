// What became of the water that the stopped turbines would have taken.
import ../rules/trial { Fate }
import ./words

table Part   | label: Str               | meaning: Str {
  spilled    | "Lost over the spillway" | "The pond had no room for it."
  sold_later | "Held, and sold later"   | "The turbines took it once they were back."
  still_held | "Still held at the end"  | "It’s in the pond, and can yet be sold."
  riverbed   | "Given to the riverbed"  | "The pond would otherwise have run dry."
}

fn water_in(fate: Fate, part: Part) -> Int {
  match part {
    :spilled => fate.spilled
    :sold_later => fate.sold_later
    :still_held => fate.still_held
    :riverbed => fate.riverbed
  }
}

pub view FateBar(fate: Fate, station: Str) {
  if fate.missed == 0 {
    <p class="missed">
      "No water had to wait, since {station} would have taken no more without the shutdown."
    </p>
  } else {
    parts = Part.all.filter(part => part != :riverbed or fate.riverbed > 0)
    <p class="missed">
      "While it was stopped, {station} went without "
      <strong>{words.water(fate.missed)}</strong> "."
    </p>
    <div class="parts" aria-hidden="true">
      for part in parts key part.name {
        <span
          data-part={part.name}
          style.flex-grow="{water_in(fate, part) * 1000 / fate.missed}"
        ></span>
      }
    </div>
    <dl id="fate">
      for part in parts key part.name {
        <div data-part={part.name}>
          <dt>{part.label}</dt>
          <dd class="figure">{words.water(water_in(fate, part))}</dd>
          <dd class="muted">
            if water_in(fate, part) > 0 { {part.meaning} }
          </dd>
        </div>
      }
    </dl>
  }
}
