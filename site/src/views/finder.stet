// The shutdown priced on every day of the week, in each of the next twelve months.
import fields
import worker
import extra/data_table { column }
import widgets/dialog
import ../rules/calendar { HourOfDay, Start }
import ../rules/ranking { outcome }
import ../rules/survey { coming_year }
import ../rules/trial { Study }
import ../rules/units { Money }
import ../state/replay
import ../state/results
import ../state/saved
import ./warnings { Cautions, EstimatesNote, RiverbedNote, Sign, Warning, spoken, warnings_of }
import ./words

data Quote { start: Start, cost: Money, warnings: List<Warning> }

data Row { at: Int, month: Text }
Row is fields.Fields

const weekdays: List<Text> = ["Mon", "Tue", "Wed", "Thu", "Fri", "Sat", "Sun"]

pub view Finder(study: Study, edit hour: HourOfDay, on.close) {
  var months = List<List<Quote>>()

  live costs = @months.flat_map(week => week.map(quote => quote.cost))
  live warnings = @months.flat_map(week => week.flat_map(quote => quote.warnings))
  live least = @costs.min() else Money(0)
  live most = @costs.max() else Money(0)
  live rows = List.filled_by(@months.size, at => Row { at, month: month_of(@months[at]) })
  live columns = [column("month", "Month", sortable: false)]
    + weekdays.map(day => column(day, day, has_data: false))
  live table = data_table.table(@rows, row => "{row.at}", @columns)

  // A long shutdown with many choices of drawdown takes a while to price. So that's done off the
  // page's own thread, a month at a time, and stops when the dialog is closed.
  task price_year {
    restart on study, @hour

    @months = []
    asked = copy study
    for week in coming_year(replay.today.day, @hour) {
      quotes = await worker.run(() => week.map(start => quote_for(asked, start)))
      @months.push(quotes else await quotes_here(asked, week))
    }
  }

  <dialog.Dialog class="finder" aria-label="Search the year" on.close={on.close()}>
    <h2>"Search the year"</h2>
    <p class="muted">
      "The shutdown’s cost in ngultrum on each day of the week, in the second week of each month. A star marks the cheapest. Press one to propose it."
    </p>
    <Cautions>
      <EstimatesNote count={@warnings.count(it => it == :estimate)}/>
      if @warnings.has(:riverbed) {
        <RiverbedNote>"A flag marks a date whose shutdown leaves a riverbed drier."</RiverbedNote>
      }
    </Cautions>
    <data_table.Table
      table={@table}
      label="Cost by month and day"
      cards={false}
      id="year"
      empty="Working…"
    >
      view cell(row, field) {
        if weekdays.find(field) is some(day) {
          quote = @months.get(row.at)?.get(day) else return
          <QuoteButton quote={quote} least={@least} most={@most}/>
        } else {
          "{row.month}"
        }
      }
    </data_table.Table>
    <footer>
      <label>
        "Turbines stop at"
        <select value={edit @hour}>
          for choice in 0..24 { <option value="{choice}">{words.clock(choice)}</option> }
        </select>
      </label>
      <button class="primary" on.click={on.close()}>"Done"</button>
    </footer>
  </dialog.Dialog>
}

fn quote_for(study: Study, start: Start) -> Quote {
  found = outcome(study, start)
  Quote { start, cost: found.taken.cost, warnings: warnings_of(found) }
}

// For when the worker can't be loaded. Each sleep lets the browser draw, and take a press.
fn quotes_here(study: Study, week: [Start]) -> List<Quote> {
  var quotes = List<Quote>()
  for start in week {
    quotes.push(quote_for(study, start))
    await sleep(1ms)
  }

  quotes
}

fn month_of(week: [Quote]) -> Text {
  day = week.first()?.start.day else return ""
  "{words.month(day.month)} {day.year}"
}

view QuoteButton(quote: Quote, least: Money, most: Money) {
  live is_proposed = saved.plan.starts.has(quote.start)
  live heat = 4 + (quote.cost - least).units / max(1, (most - least).units / 60)

  <button
    class="quote plain"
    class.cheapest={quote.cost == least}
    style.background-color="color-mix(in srgb, var(--spill) {min(@heat, 64)}%, transparent)"
    aria-label="{words.start(quote.start)}: {words.rough_money(quote.cost)}{spoken(quote.warnings)}"
    aria-pressed={@is_proposed}
    on.click={
      if @is_proposed { results.withdraw(quote.start) } else { _ = results.propose(quote.start) }
    }
  >
    <small>"{quote.start.day.day}"</small>
    <span>
      for warning in quote.warnings key warning.name { <Sign warning={warning}/> }
      {words.short_money(quote.cost)}
    </span>
  </button>
}
