// The results as CSV, so that an accountant can check them in a spreadsheet.
import csv
import ./calendar { Start }
import ./diagram { Diagram }
import ./ranking { Outcome }
import ./trial { Study }

// Excel reads a file as UTF-8 only if it begins with this.
const byte_order_mark = "\u{feff}"

pub fn dates_sheet(ranked: [Outcome]) -> Text {
  var sheet = csv.Writer.for_people(',')
  sheet.write_row([
    "Rank",
    "Turbines stop",
    "Earned without (Nu)",
    "Earned with (Nu)",
    "Leftover's worth (Nu)",
    "Cost (Nu)",
    "Extra spill (m³)",
    "Extra leftover (m³)",
    "Final or estimate",
    "Riverbed shortfall without (m³)",
    "Riverbed shortfall with (m³)",
    "Drawdown (hours)",
    "Saving (Nu)",
  ])
  for at, outcome in ranked {
    river = outcome.taken.whole_river()
    sheet.write_row([
      "{at + 1}",
      stamp(outcome.start, 0),
      "{river.normal.earnings}",
      "{river.shut.earnings}",
      "{river.worth}",
      "{outcome.taken.cost}",
      "{river.extra_spill()}",
      "{river.extra_leftover()}",
      if outcome.is_final { "final" } else { "estimate" },
      "{river.normal.shortfall}",
      "{river.shut.shortfall}",
      "{outcome.taken.drawdown}",
      "{outcome.saving}",
    ])
  }

  byte_order_mark + sheet.take_text()
}

// A row for each hour at each pond, first without the shutdown and then with it.
pub fn hours_sheet(diagram: Diagram, study: Study, start: Start, drawdown: Size) -> Text {
  var sheet = csv.Writer.for_people(',')
  sheet.write_row([
    "Shutdown", "Hour from", "Pond", "Arrived (m³)", "Riverbed (m³)", "Turbines (m³)",
    "Spilled (m³)", "Stored (m³)", "Energy (kWh)", "Price (Nu/kWh)", "Earned (Nu)",
  ])
  trial = study.try_date(start, drawdown)
  for (label, run) in [("without", trial.normal), ("with", trial.shut)] {
    for hour, dams in run.hours {
      for at, dam in dams {
        sheet.write_row([
          label,
          stamp(start, study.outage.since_stop(hour)),
          diagram.name(study.network.dams[at].id),
          "{dam.arrived}",
          "{dam.share.riverbed}",
          "{dam.share.turbines}",
          "{dam.share.spilled}",
          "{dam.share.stored}",
          "{dam.energy}",
          "{trial.conditions[hour].price}",
          "{dam.earnings}",
        ])
      }
    }
  }

  byte_order_mark + sheet.take_text()
}

fn stamp(start: Start, hours_later: Int) -> Text {
  (day, hour) = start.plus_hours(hours_later)
  "{day} {hour.zero_pad(2)}:00"
}
