// The proposed dates, cheapest first, and the form that adds one.
import icons { Icon }
import time
import ../rules/calendar { Day, HourOfDay, Start }
import ../state/results
import ../state/saved
import ./finder { Finder }
import ./warnings { Sign, spoken, warnings_of }
import ./words

pub view Dates() {
  var hour: HourOfDay = 6
  var is_searching = false
  live dearest = results.ranked.last()?.taken.cost.units else 0

  <div class="heading">
    <h3>"Proposed dates"</h3>
    <button class="small" disabled={results.study is none} on.click={@is_searching = true}>
      <Icon name={icons.calendar_search}/>
      "Search the year"
    </button>
  </div>
  <ol class="dates" tabindex="-1">
    for at, outcome in results.ranked key outcome.start.moment().ms() {
      warnings = warnings_of(outcome)
      <DateRow start={outcome.start}>
        <button
          class="plain"
          aria-label="Look at {words.start(outcome.start)}{spoken(warnings)}"
          aria-pressed={results.chosen?.start == outcome.start}
          on.click={results.pick(outcome.start)}
        >
          <span class="rank">"{at + 1}"</span>
          <span class="when">{words.start(outcome.start)}</span>
          <span class="cost">
            for warning in warnings key warning.name { <Sign warning={warning}/> }
            {words.rough_money(outcome.taken.cost)}
          </span>
          <span
            class="bar"
            style.width="{max(0, outcome.taken.cost.units) / max(1, @dearest / 100)}%"
          ></span>
        </button>
      </DateRow>
    }
    if results.study is none {
      for start in saved.plan.starts key start.moment().ms() {
        <DateRow start={start}><span class="when">{words.start(start)}</span></DateRow>
      }
    }
  </ol>
  <NewDate hour={edit @hour}/>
  if @is_searching and results.study is some(study) {
    <Finder study={study} hour={edit @hour} on.close={@is_searching = false}/>
  }
}

view DateRow(start: Start, children: view()) {
  <li>
    children()
    <button
      class="icon ghost small"
      aria-label="Remove {words.start(start)}"
      on.click={results.withdraw(start)}
    >
      <Icon name={icons.x}/>
    </button>
  </li>
}

view NewDate(edit hour: HourOfDay) {
  var date: time.Date? = none
  var problem = ""

  fn add() {
    entered = @date else {
      @problem = "Choose the day that the turbines stop."
      return
    }

    day = Day.of(entered) else {
      @problem = "Choose a date from 2000 to 2199."
      return
    }

    if results.propose(Start { day, hour: @hour }) {
      (@date, @problem) = (none, "")
    } else {
      @problem = "That date and hour are already proposed."
    }
  }

  <form class="new-date" on.submit={add()} on.input={@problem = ""}>
    <input type="date" aria-label="Day the turbines stop" value={edit @date}/>
    <select aria-label="Hour the turbines stop" value={edit @hour}>
      for choice in 0..24 { <option value="{choice}">{words.clock(choice)}</option> }
    </select>
    <button class="primary">"Add date"</button>
    if not @problem.is_empty() { <p class="danger" role="alert">{@problem}</p> }
  </form>
}
