// A date's two warnings, which look and sound the same wherever its cost appears.
import icons { Icon }
import ../rules/choice { Choice }
import ../rules/plan { most_days_after }
import ../rules/ranking { Outcome }
import ../state/replay
import ../state/saved
import ./words

pub table Warning | label: Str {
  estimate        | "estimate"
  riverbed        | "drier riverbed"
}

pub fn warnings_of(outcome: Outcome) -> List<Warning> {
  Warning.all.filter(warning => match warning {
    :estimate => not outcome.is_final
    :riverbed => outcome.taken.is_flagged()
  })
}

// To end a button's label with, since a screen reader skips the marks inside it.
pub fn spoken(warnings: [Warning]) -> Text { warnings.map(it => ", {it.label}").join("") }

// Just the sign, for where there's no room for words.
pub view Sign(warning: Warning) {
  <span class="sign" data-warning={warning.name} data-tip="{warning.label}">
    <Icon name={if warning == :estimate { icons.equal_approximately } else { icons.flag }}/>
  </span>
}

pub view Marks(warnings: [Warning]) {
  for warning in warnings key warning.name {
    " "
    <span class="mark"><Sign warning={warning}/>{warning.label}</span>
  }
}

// Keeps room for the notes that come and go.
pub view Cautions(children: view()) { <div class="cautions">children()</div> }

pub view EstimatesNote(count: Int) {
  if count == 0 { return }
  <p class="note">
    <Sign warning={Warning.estimate}/>
    "{count.with_noun("date is an estimate", "dates are estimates")}. "
    if saved.plan.shutdown.days_after < most_days_after {
      "The costs and their order may change if the water is followed longer."
    } else {
      "The water can’t be followed longer than {most_days_after} days."
    }
  </p>
}

pub view RiverbedNote(children: view()) {
  <p class="note"><Sign warning={Warning.riverbed}/>children()</p>
}

pub view DrierRiverbeds(choice: Choice) {
  if choice.is_flagged() { <RiverbedNote>{drier_riverbeds(choice)}</RiverbedNote> }
}

fn drier_riverbeds(choice: Choice) -> Text {
  var losses = List<Text>()
  for at, dam in replay.network.dams {
    drier = choice.dams[at].dryness
    if drier.hours > 0 {
      hours = drier.hours.with_noun("hour", "hours")
      losses.push(
        "{dam.name(saved.diagram)}’s riverbed gets {words.water(drier.water)} less, in {hours}"
      )
    }
  }

  "With the shutdown on that date, {losses.join(", and ")}."
}
