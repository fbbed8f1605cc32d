// A place on the map, with its name and what it's doing this hour.
import ../rules/diagram { Place }
import ../rules/drawing { loose_ends, on_sheet }
import ../rules/reading { Reading }
import ../state/dragging
import ../state/editor
import ../state/replay
import ../state/saved
import ./glyphs { Glyph }
import ./reach { port_offset }
import ./words

const nudge = 10
const longest_label = 20

pub view Marker(place: Place) {
  live reading = replay.reading_at(place)
  live is_selected = editor.selected?.id == place.id
  live is_loose = not loose_ends(saved.diagram, place).is_empty()
  live is_target =
    dragging.wire_source is some(from) and saved.diagram.refusal(from, place.id) is none

  fn press(event: KeyEvent) {
    match event.key {
      "Enter" | " " => editor.select(place.id)
      "Delete" | "Backspace" => editor.remove_place(place.id)
      "ArrowLeft" => move_by(-nudge, 0)
      "ArrowRight" => move_by(nudge, 0)
      "ArrowUp" => move_by(0, -nudge)
      "ArrowDown" => move_by(0, nudge)
      else => return
    }

    event.prevent_default()
    event.stop_propagation()
  }

  fn move_by(across: Int, down: Int) {
    editor.select(place.id)
    editor.change_place(place.id, it => it.at = on_sheet(it.at.x + across, it.at.y + down))
  }

  <g
    class="place"
    class.target={@is_target}
    data-place="{place.id}"
    transform="translate({place.at.x} {place.at.y})"
  >
    // The empty handlers make each part follow the pointer, whose moves the map then hears.
    <g
      class="body"
      role="button"
      tabindex="0"
      aria-label="{place.name}, {caption(@reading)}{if @is_loose { ", not fully wired" } else { "" }}"
      aria-pressed={@is_selected}
      on.pointerdown={dragging.grab(:place, place.id, event)}
      on.pointermove={}
      on.keydown={press(event)}
    >
      <rect class="halo" x="-58" y="-42" width="116" height="110" rx="12"/>
      <Glyph place={place} reading={@reading}/>
      <text class="name" y="44">{shortened(place.name)}</text>
      <text class="reading" class.spilling={@reading is :passing(_, 1..)} y="61">
        {caption(@reading)}
      </text>
      if @is_loose {
        <g class="loose" transform="translate(-48 -32)">
          <circle r="10"/><path d="M0 -5V1M0 5V5.1"/>
        </g>
      }
    </g>
    if place.kind() != :outlet {
      <g
        class="port"
        transform="translate({port_offset + 2} 0)"
        on.pointerdown={dragging.grab(:wire, place.id, event)}
        on.pointermove={}
      >
        <circle class="grip" r="17"/>
        <circle class="dot" r="6"/>
      </g>
    }
  </g>
}

fn shortened(name: Str) -> Text {
  var kept = ""
  for letter in name.chars {
    if kept.char_count() == longest_label { return "{kept}…" }
    kept.push_char(letter)
  }

  kept
}

fn caption(reading: Reading) -> Text {
  match reading {
    :dry => "no water"
    :flowing(water) => words.flow(water)
    :holding(stored) => words.water(stored)
    :generating(energy, _, 0) => words.power(energy)
    :generating(energy, _, stopped) => "{words.power(energy)}, {stopped} stopped"
    :passing(riverbed, 0) => "riverbed {words.flow(riverbed)}"
    :passing(_, spilled) => "spilling {words.flow(spilled)}"
  }
}

expect shortened("Weir") == "Weir" and shortened("ཆ".repeat(21)) == "{"ཆ".repeat(20)}…"
