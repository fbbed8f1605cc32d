import test_tabs { BrowserTab, css }
import ../helpers { open_plan }
import ../rules/example { three_dams }
import ../rules/fixtures { varied }

with test_tabs

// The hours of 132 that a mark lies between, by where it's drawn.
fn hours_marked(tab: BrowserTab, within: Str, phase: Str) -> Text {
  (run, mark) = (
    tab.bounding_box(css("{within} .phases")),
    tab.bounding_box(css("{within} .phases [data-phase={phase}]")),
  )
  [mark.x, mark.x + mark.width].map(x => ((x - run.x) / run.width * 132.0).to_fixed(0)).join(" to ")
}

test "the timeline and each chart mark the drawdown's hours and the stopped ones, and name them" {
  tab = open_plan(varied(three_dams(), lead_in: 48))
  tab.click("Show Sat 11 Dec 2027, 06:00")
  for within in [
    ".timeline", "[data-measure=earned]", "[data-measure=stored]", "[data-measure=spilled]",
  ] {
    expect hours_marked(tab, within, "drawdown") == "39 to 48"
    expect hours_marked(tab, within, "stopped") == "48 to 84"
  }

  expect tab.attribute(css("[data-measure=stored] .drawing-down"), "x") == "39"
  expect tab.attribute(css("[data-measure=stored] .stoppage"), "x") == "48"
  for within in [".timeline", ".axis"] {
    expect tab.texts(css("{within} .phases-key span"))
      == ["Drawdown, hours 40–48", "Turbines stopped, hours 49–84"]
  }
}

test "a date with no drawdown has only its stopped hours marked" {
  tab = open_plan(varied(three_dams(), lead_in: 2))
  expect tab.count(css("[data-phase=drawdown]")) == 0
  expect tab.texts(css(".timeline .phases-key span")) == ["Turbines stopped, hours 3–38"]
}

test "while no date is priced, the timeline shows no lead-in and no stop" {
  var plan = varied(three_dams(), lead_in: 48)
  plan.starts = []
  tab = open_plan(plan)
  expect tab.count(css(".phases-key, [data-phase]")) == 0 and tab.value("Hour") == "0"
}
