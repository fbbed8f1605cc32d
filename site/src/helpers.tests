// What the page's tests share. The plans that they open are in rules/fixtures.tests.
import json
import test_tabs { BrowserTab, css, in_row, open_blank_tab, role }
import ./rules/plan as plans { Plan }

// Opens the page in a browser that has saved this text as its plan.
pub fn open_stored(text: Str, language: Text? = none) -> BrowserTab {
  tab = open_blank_tab()
  if language is some(it) { tab.set_language(it) }
  tab.store(:local, "plan", text)
  tab.visit("/")
  tab
}

pub fn open_plan(plan: Plan, language: Text? = none) -> BrowserTab {
  open_stored(json.encode(plan), language: language)
}

pub fn saved_plan(tab: BrowserTab) -> Plan? { plans.read(try tab.stored(:local, "plan")) }

// A tab that's frozen, or has been left by the Back button, doesn't hear of it.
pub fn save_in_other_tab(tab: BrowserTab, plan: Plan, is_heard: Bool = true) {
  tab.store(:local, "plan", json.encode(plan), is_heard: is_heard)
}

pub fn enter(tab: BrowserTab, field: Str, text: Str) {
  tab.type(field, text)
  tab.press("enter")
}

// Opens a place's panel from the list of places.
pub fn inspect(tab: BrowserTab, name: Str) {
  tab.click(role(:tab, "Places"))
  if tab.is_visible("All places") { tab.click("All places") }
  tab.click("Edit {name}")
}

// A place on the map, or another part of its marker.
pub fn marker(id: Int, part: Str = ".body") -> Text { css("[data-place='{id}'] {part}".trim()) }

// A wire on the map, or a part of it.
pub fn wire(from: Int, to: Int, part: Str = "") -> Text {
  css("[data-wire='{from}-{to}'] {part}".trim())
}

// Drags from one point of the sheet to another.
pub fn drag(tab: BrowserTab, from: (F64, F64), to: (F64, F64)) {
  tab.point_at(css("#map"), from.0, from.1)
  tab.pointer_down()
  tab.point_at(css("#map"), to.0, to.1)
  tab.pointer_up()
}

// What the window's corner says, without the × that dismisses it.
pub fn corner(tab: BrowserTab) -> Text { tab.texts(css(".toast")).join(" | ").replace(" ×", "") }

// The rows of a table, with " | " between their cells.
pub fn rows(tab: BrowserTab, table: Str) -> List<Text> {
  width = tab.count(css("{table} thead th"))
  tab.texts(css("{table} tbody td:not([colspan])")).chunks(width).map(cells => cells.join(" | "))
}

// The same, with just the columns that have these headings.
pub fn columns(tab: BrowserTab, table: Str, headings: [Str]) -> List<Text> {
  all = tab.texts(css("{table} thead th"))
  tab.texts(css("{table} tbody td:not([colspan])"))
    .chunks(all.size)
    .map(cells => under(headings, all, cells).join(" | "))
}

fn under(headings: [Str], all: [Text], cells: [Text]) -> List<Text> {
  headings.map(it => copy cells[all.find(it) else panic("no column has that heading")])
}

// The costs in the table of dates, without their warnings.
pub fn costs(tab: BrowserTab) -> List<Text> { tab.texts(css("#ranking strong")) }

// The same for just the date that's picked.
pub fn picked_cost(tab: BrowserTab) -> List<Text> {
  tab.texts(css("#ranking tr:has([aria-pressed=true]) strong"))
}

// The selected tributary's, from January.
pub fn flows(tab: BrowserTab) -> List<Text> { columns(tab, "#flows", ["Flow, m³/s"]) }

// What the station went without, and then each part that shows.
pub fn parts(tab: BrowserTab) -> List<Text> {
  tab.texts(css(".missed strong"))
    + tab.texts(css("#fate :is(dt, .figure)")).chunks(2).map(it => it.join(" "))
}

pub table PriceColumn | position: Int {
  from                | 1
  weekday             | 2
  weekend             | 3
}

pub fn price_cell(hour: Str, column: PriceColumn) -> Text { cell(hour, column.position) }
pub fn flow_cell(month: Str) -> Text { cell(month, 2) }

fn cell(row: Str, position: Int) -> Text { in_row(row, css("td:nth-child({position})")) }

// Opens a cell and replaces its figure, without finishing the entry.
pub fn type_in_cell(tab: BrowserTab, target: Str, text: Str) {
  tab.double_click(target)
  tab.type(css(".cells input"), text)
}

// Each word is a figure to type, or a key's name.
pub fn key_in(tab: BrowserTab, keys: Str) {
  for word in keys.split(' ') {
    if word[0] is 'a'..='z' {
      tab.press(word)
    } else {
      for char in word.chars { tab.press("{char}") }
    }
  }
}

// Pastes at the cell that was last pressed.
pub fn paste(tab: BrowserTab, text: Str) { tab.paste(css(".cells [role=grid]"), text) }

// Chooses a file with this text at Open. The page then asks whether to replace the plan.
pub fn open_text(tab: BrowserTab, text: Str) {
  tab.add_file("plan.json", "application/json", text.bytes)
  tab.type(css("input[type=file]"), "plan.json")
}

pub fn last_download(tab: BrowserTab) -> Text {
  (tab.downloads().last() else panic("a file was saved")).text()
}

fn save(tab: BrowserTab, choice: Str) -> Text {
  tab.click("Save")
  tab.click(choice)
  last_download(tab)
}

pub fn plan_file(tab: BrowserTab) -> Text { save(tab, "The plan, to open later") }

// Each CSV's lines, from its headings on, without quotes.
pub fn dates_csv(tab: BrowserTab) -> List<Text> { csv(tab, "The ranked dates, as CSV") }
pub fn hours_csv(tab: BrowserTab) -> List<Text> { csv(tab, "This date hour by hour, as CSV") }

fn csv(tab: BrowserTab, choice: Str) -> List<Text> {
  save(tab, choice).replace("\"", "").lines().map(line => "{line}")
}

// The lines below a CSV's headings, with just the columns that have these.
pub fn csv_columns(lines: [Text], headings: [Str]) -> List<Text> {
  cells = lines.map(line => line.split(',').list().map(it => "{it}"))
  cells[1..].map(row => under(headings, cells[0], row).join(","))
}
