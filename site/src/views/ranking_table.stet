// The proposed dates side by side.
import fields
import extra/data_table { Column, column }
import ../rules/ranking { Outcome }
import ../rules/units { Money }
import ../state/results
import ./ledger { Ledger }
import ./warnings { Marks, Warning, warnings_of }
import ./words

data Row {
  rank: Int,
  when: Moment,
  start: Text,
  normal: Money,
  shut: Money,
  lost: Money,
  worth: Money,
  cost: Money,
  warnings: List<Warning>,
  spilled: Int,
  leftover: Int,
  drawdown: Int,
  saving: Money,
}

Row is fields.Fields

const columns: List<Column> = [
  column("rank", "Rank"),
  column("when", "Turbines stop"),
  column("normal", "Earned without"),
  column("shut", "Earned with"),
  column("lost", "Earnings lost"),
  column("worth", "Leftover’s worth"),
  column("cost", "Cost"),
  column("spilled", "Extra spill, m³"),
  column("leftover", "Extra leftover, m³"),
]

const drawdown_columns: List<Column> = [
  column("drawdown", "Drawdown, hours"), column("saving", "Saving"),
]

fn row(rank: Int, outcome: Outcome) -> Row {
  river = outcome.taken.whole_river()
  Row {
    rank,
    when: outcome.start.moment(),
    start: words.start(outcome.start),
    normal: river.normal.earnings,
    shut: river.shut.earnings,
    lost: river.lost(),
    worth: river.worth,
    cost: outcome.taken.cost,
    warnings: warnings_of(outcome),
    spilled: river.extra_spill(),
    leftover: river.extra_leftover(),
    drawdown: outcome.taken.drawdown,
    saving: outcome.saving,
  }
}

pub view RankingTable() {
  live rows = List.filled_by(results.ranked.size, at => row(at + 1, results.ranked[at]))
  live shown = if results.has_lead_in { columns + drawdown_columns } else { columns }
  live table = data_table.table(@rows, it => "{it.when}", @shown, default_sort: "rank")

  <Ledger
    table={@table}
    label="Dates compared"
    id="ranking"
    class.has-lead-in={results.has_lead_in}
  >
    view cell(it, field) {
      match field {
        "rank" => "{it.rank}"
        "when" => <button
          class="link"
          aria-label="Show {it.start}"
          aria-pressed={results.chosen?.start.moment() == it.when}
          on.click={results.pick(results.ranked[it.rank - 1].start)}
        >
          {it.start}
        </button>
        "normal" => "{words.amount(it.normal)}"
        "shut" => "{words.amount(it.shut)}"
        "lost" => "{words.amount(it.lost)}"
        "worth" => "{words.amount(it.worth)}"
        "cost" => <div>
          <strong>{words.amount(it.cost)}</strong>
          <div class="marks"><Marks warnings={it.warnings}/></div>
        </div>
        "spilled" => "{words.change(it.spilled)}"
        "drawdown" => "{it.drawdown}"
        "saving" => <span class="saving">{words.amount(it.saving)}</span>
        else => "{words.change(it.leftover)}"
      }
    }
  </Ledger>
}
