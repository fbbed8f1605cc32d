// A place on the map, with its name and what it's doing this hour.
import ../rules/diagram { Place }
import ../rules/reading { Reading }
import ../state/replay
import ./glyphs { Glyph }
import ./words

pub view Marker(place: Place, ...g) {
  live reading = replay.reading_at(place)

  <g class="place" data-place="{place.id}" transform="translate({place.at.x} {place.at.y})" ...>
    <Glyph place={place} reading={@reading}/>
    <text class="name" y="44">{place.name}</text>
    <text class="reading" class.spilling={@reading is :passing(_, 1..)} y="61">
      {caption(@reading)}
    </text>
  </g>
}

fn caption(reading: Reading) -> Text {
  match reading {
    :dry => "no water"
    :flowing(water) => words.flow(water)
    :holding(stored) => words.water(stored)
    :generating(energy, _, 0) => words.power(energy)
    :generating(energy, _, stopped) => "{words.power(energy)}, {stopped} stopped"
    :passing(riverbed, 0) => "riverbed {words.flow(riverbed)}"
    :passing(_, spilled) => "spilling {words.flow(spilled)}"
  }
}
