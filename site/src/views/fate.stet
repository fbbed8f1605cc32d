// What became of the water that the stopped turbines would have taken.
import ../rules/fate { Fate }
import ./words

table Part    | label: Str                       | meaning: Str {
  sold_before | "Sold beforehand"                | "The turbines took it early, to make room."
  spilled     | "Lost over the spillway"         | "The pond had no room for it."
  sold_during | "Held, and sold during the stop" | "The working turbines took it in other hours."
  sold_later  | "Held, and sold later"           | "The turbines took it once they were back."
  still_held  | "Still held at the end"          | "It’s in the pond, and can yet be sold."
  riverbed    | "Given to the riverbed"          | "The pond would otherwise have run dry."
}

// A drawdown can take these two parts below zero, and each then has this label and meaning.
// rules/guarantees.stet proves that no date does that to another.
table below_zero(part: Part) -> (Str, Str) {
  :sold_later => ("Sold later", "Once back, the turbines took less than they would have.")
  :still_held => ("Held at the end", "The pond ends lower than it would have.")
  else        => panic("no other part is ever below zero")
}

fn water_in(fate: Fate, part: Part) -> Int {
  match part {
    :sold_before => fate.sold_before
    :spilled => fate.spilled
    :sold_during => fate.sold_during
    :sold_later => fate.sold_later
    :still_held => fate.still_held
    :riverbed => fate.riverbed
  }
}

pub view FateBar(fate: Fate, station: Str, has_lead_in: Bool) {
  if fate.missed == 0 {
    <p class="missed">
      "No water had to wait, since {station} would have taken no more without the shutdown."
    </p>
  } else {
    parts = Part.all.filter(part => match part {
      :sold_before => has_lead_in
      :sold_during | :riverbed => water_in(fate, part) != 0
      else => true
    })

    below = parts.filter(part => water_in(fate, part) < 0)
    <p class="missed">
      "While it was stopped, {station} went without "
      <strong>{words.water(fate.missed)}</strong> "."
      if not below.is_empty() {
        " That’s the parts to the right of the line, less the striped ones to its left, which are below zero."
      }
    </p>
    <div class="parts" aria-hidden="true">
      for part in below key part.name { <Span fate={fate} part={part}/> }
      if not below.is_empty() { <i class="zero"></i> }
      for part in parts.filter(it => not below.has(it)) key part.name {
        <Span fate={fate} part={part}/>
      }
    </div>
    <dl id="fate">
      for part in parts key part.name {
        (label, meaning) = if below.has(part) {
          below_zero(part)
        } else {
          (part.label, part.meaning)
        }
        <div data-part={part.name}>
          <dt>{label}</dt>
          <dd class="figure">{words.water(water_in(fate, part))}</dd>
          <dd class="muted">
            if water_in(fate, part) != 0 { {meaning} }
          </dd>
        </div>
      }
    </dl>
  }
}

// The parts on both sides of zero have the same scale.
view Span(fate: Fate, part: Part) {
  <span
    data-part={part.name}
    class.below={water_in(fate, part) < 0}
    style.flex-grow="{water_in(fate, part).abs() * 1000 / Part.all.sum(it => water_in(fate, it).abs())}"
  ></span>
}
