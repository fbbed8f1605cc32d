// What the shutdown does to each dam, from the top of the river to the bottom.
import fields
import extra/data_table { column }
import ../rules/choice { Choice }
import ../rules/units { Money }
import ../state/replay
import ../state/saved
import ./ledger { Ledger }
import ./words

data Row {
  id: Int,
  name: Text,
  lost: Money,
  worth: Money,
  spilled: Int,
  starting: Int,
  normal: Int,
  shut: Int,
  normal_shortfall: Int,
  shut_shortfall: Int,
}

Row is fields.Fields

const columns = [
  column("name", "Dam"),
  column("lost", "Earnings lost"),
  column("worth", "Leftover’s worth"),
  column("spilled", "Extra spill, m³"),
  column("starting", "Starting storage, m³"),
  column("normal", "Leftover without, m³"),
  column("shut", "Leftover with, m³"),
  column("normal_shortfall", "Shortfall without, m³"),
  column("shut_shortfall", "Shortfall with, m³"),
]

fn rows_of(choice: Choice) -> List<Row> {
  List.filled_by(choice.dams.size, at => {
    (dam, effect) = (replay.network.dams[at], choice.dams[at])
    Row {
      id: dam.id,
      name: dam.name(saved.diagram),
      lost: effect.lost(),
      worth: effect.worth,
      spilled: effect.extra_spill(),
      starting: dam.pond.starting,
      normal: effect.normal.leftover,
      shut: effect.shut.leftover,
      normal_shortfall: effect.normal.shortfall,
      shut_shortfall: effect.shut.shortfall,
    }
  })
}

pub view DamTable(choice: Choice) {
  live table = data_table.table(rows_of(choice), row => "{row.id}", columns)

  <Ledger table={@table} label="Dam by dam" id="dams">
    view cell(row, field) {
      match field {
        "name" => <span class="dam">{row.name}</span>
        "lost" => "{words.amount(row.lost)}"
        "worth" => "{words.amount(row.worth)}"
        "spilled" => "{words.change(row.spilled)}"
        "starting" => "{words.whole(row.starting)}"
        "normal" => "{words.whole(row.normal)}"
        "shut" => "{words.whole(row.shut)}"
        "normal_shortfall" => "{words.whole(row.normal_shortfall)}"
        else => "{words.whole(row.shut_shortfall)}"
      }
    }
  </Ledger>
}
