// The figures that an older save may lack. Each is 0 there, and is otherwise kept like the rest.
import json
import test_tabs { BrowserTab, css, open_tab, role }
import ./helpers { costs, dates_csv, enter, inspect, open_stored, open_text, plan_file }
import ./rules/example { three_dams }

with test_tabs

// `member` is its name in the file. Once `typed` is entered, the field has `shown`, and the
// example's fourth date has that cost.
table Figure   | member: Str    | label: Str     | typed: Str | shown: Str | fourth_cost: Str {
  lead_in      | "lead_in"      | "Lead-in"      | "48"       | "48"       | "12,072,658.80"
  lowest_level | "lowest_level" | "Lowest level" | "600,000"  | "600000"   | "15,589,805.60"
}

fn Figure.open_panel(self, tab: BrowserTab) {
  match self {
    :lead_in => tab.click(role(:tab, "Shutdown"))
    :lowest_level => inspect(tab, "Gangri Pond")
  }
}

fn replace_plan(tab: BrowserTab, text: Str) {
  open_text(tab, text)
  tab.click("Replace the plan")
}

test "a plan that was saved without a figure has it at 0, from the browser or from a file" {
  figure = each(Figure.lead_in, Figure.lowest_level)
  older = json.encode(three_dams()).replace(",\"{figure.member}\":0", "")
  expect not older.contains(figure.member)
  stored = open_stored(older)

  opened = open_tab("/", browser: "other")
  figure.open_panel(opened)
  enter(opened, figure.label, "5")
  replace_plan(opened, older)
  for tab in [stored, opened] {
    expect tab.count(css(".unread, [role=alert]")) == 0 and costs(tab)[0] == "10,085,350.20"
    expect tab.value("Lead-in") == "0"
    expect dates_csv(tab).count(line => line.ends_with(",0,0.00")) == 5
    for dam in ["Gangri", "Dorji", "Pema"] {
      inspect(tab, "{dam} Pond")
      expect tab.value("Lowest level") == "0"
    }
  }
}

test "a figure is undone in one step, and outlasts a reload, and Save and Open" {
  figure = each(Figure.lead_in, Figure.lowest_level)
  tab = open_tab("/")
  figure.open_panel(tab)
  enter(tab, figure.label, figure.typed)
  expect costs(tab)[3] == figure.fourth_cost
  tab.click("Undo")
  expect tab.value(figure.label) == "0" and tab.is_disabled("Undo")
  enter(tab, figure.label, figure.typed)
  tab.reload()

  other = open_tab("/", browser: "other")
  replace_plan(other, plan_file(tab))
  for reopened in [tab, other] {
    figure.open_panel(reopened)
    expect reopened.value(figure.label) == figure.shown
  }
}
