// What the page's tests share. The plans that they open are in rules/fixtures.tests.
import json
import test_tabs { BrowserTab, css, open_blank_tab }
import ./rules/plan as plans { Plan }

pub fn open_plan(plan: Plan) -> BrowserTab {
  tab = open_blank_tab()
  tab.store(:local, "plan", json.encode(plan))
  tab.visit("/")
  tab
}

pub fn saved_plan(tab: BrowserTab) -> Plan? { plans.read(try tab.stored(:local, "plan")) }

// The rows of a table, with " | " between their cells.
pub fn rows(tab: BrowserTab, table: Str) -> List<Text> {
  width = tab.count(css("{table} thead th"))
  tab.texts(css("{table} tbody td:not([colspan])")).chunks(width).map(cells => cells.join(" | "))
}

pub fn enter(tab: BrowserTab, field: Str, text: Str) {
  tab.type(field, text)
  tab.press("enter")
}
