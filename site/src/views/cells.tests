// Every flow or price is either taken as it was typed, or refused where the clerk can see why.
import random
import test_tabs { BrowserTab, css, in_row, open_tab, wait }
import ../helpers {
  PriceColumn, corner, enter, flow_cell, flows, inspect, key_in, marker, open_plan, paste,
  price_cell, rows, saved_plan,
}
import ../rules/example { three_dams }
import ../rules/fixtures { id_of, small_plan, stream, top_pond }
import ../rules/units { Price }

with test_tabs

fn press_flow(tab: BrowserTab, month: Str) {
  inspect(tab, "Gangri Chhu")
  tab.click(flow_cell(month))
}

fn press_price(tab: BrowserTab, hour: Str) {
  tab.click("Prices")
  tab.click(price_cell(hour, :weekday))
}

fn gangri_station() -> Text { marker(id_of(three_dams(), "Gangri Station")) }

fn ranking(tab: BrowserTab) -> List<Text> {
  tab.texts(css("#ranking :is(.link, strong)")).chunks(2).map(it => it.join(" | "))
}

test "the down arrow finishes a flow, and the next is typed in the month below" {
  tab = open_tab("/")
  press_flow(tab, "March")
  key_in(tab, "35 down 40 enter")
  expect flows(tab)[1..5] == ["19.00", "35.00", "40.00", "42.00"]
  expect ranking(tab)[1] == "Sat 13 Mar 2027, 06:00 | 15,231,655.40"
  expect ranking(tab)[3] == "Sat 17 Apr 2027, 06:00 | 16,590,142.80"

  tab.click(flow_cell("December"))
  key_in(tab, "27 down")
  expect flows(tab)[11] == "27.00"
}

test "a refused entry stays open at an arrow, as it does at Enter or Tab" {
  set_time_limit(120s)
  tab = open_tab("/")
  press_flow(tab, "May")
  key_in(tab, "35.125 {each("down", "up", "left", "right", "enter", "tab")}")
  expect tab.value(in_row("May", css("input"))) == "35.125"
  expect tab.is_focused(css("#flows input")) and tab.is_disabled("Undo")
  expect tab.texts(css(".cell-rule")) == ["May: {flow_rule}"]
}

test "the right arrow finishes a price that was typed over its cell" {
  tab = open_tab("/")
  press_price(tab, "01:00")
  key_in(tab, "3 right 4 enter")
  expect rows(tab, "#prices")[1] == "01:00 | 3.00 | 4.00"
}

test "left and right move the caret in a cell that was opened" {
  set_time_limit(120s)
  tab = open_tab("/")
  press_flow(tab, "March")
  opener = each("f2", "enter", "a double press")
  if opener == "a double press" { tab.double_click(flow_cell("March")) } else { tab.press(opener) }
  key_in(tab, "end left left right backspace 5 enter")
  expect flows(tab)[2] == "20.50"
}

// A clerk goes round the prices as in a spreadsheet, and ends each entry with any key that moves.
test "each figure goes in the cell where it was begun, however it's begun and finished" {
  set_time_limit(120s)
  var rng = random.new(each(1, 2, 3)), plan = small_plan(), hour = each(0, 23), column = 1
  tab = open_plan(plan)
  press_price(tab, "{hour.zero_pad(2)}:00")
  for _ in 0..12 {
    (figure, opener) = (rng.below(10), ["", "", "f2 ctrl+a ", "enter ctrl+a "][rng.below(4)])
    (key, down, across) = moves[rng.below(if opener.is_empty() { moves.size } else { 3 })]
    key_in(tab, "{opener}{figure} {key}")
    edit prices = if column == 1 { plan.prices.weekday } else { plan.prices.weekend }
    prices[hour] = Price.units(figure * 100)
    expect tab.count(css("#prices input")) == 0 and (saved_plan(tab) else small_plan()) == plan

    (hour, column) = ((hour + down).clamp(0, 23), min(column + across, 2))
    if column == 0 {
      // That's the column of hours.
      tab.press("right")
      column = 1
    }
  }
}

// Each key, with how far down and across it goes. Only the first three end an entry that's opened.
const moves: List<(Text, Int, Int)> = [
  ("up", -1, 0), ("down", 1, 0), ("enter", 1, 0), ("left", 0, -1), ("right", 0, 1),
]

test "a page key doesn't join two entries either" {
  tab = open_tab("/")
  press_flow(tab, "March")
  key_in(tab, "35 {each("pageup", "pagedown")} 40 enter")
  expect flows(tab)[2] == "35.00" and flows(tab).count(it => it == "40.00") == 1
}

const flow_rule = "Enter a flow of 0 to 20,000, to two places."
const price_rule = "Enter a price of Nu 0 to 100, to two places."

test "a refused flow is named in the corner when its cell is left" {
  set_time_limit(120s)
  tab = open_tab("/")
  press_flow(tab, "March")
  key_in(tab, "35.125")
  tab.click(each("Shutdown", gangri_station(), "All places"))
  expect corner(tab) == "Nothing was changed. March: {flow_rule}" and tab.is_disabled("Undo")
}

test "a refused price is named in the corner when its cell is left" {
  set_time_limit(120s)
  tab = open_tab("/")
  press_price(tab, "01:00")
  key_in(tab, each("9.125", "120"))
  tab.click(each("Shutdown", gangri_station()))
  expect corner(tab) == "Nothing was changed. 01:00, Mon to Fri: {price_rule}"
  expect tab.is_disabled("Undo")
}

// The field then hears a blur, and is still the page's active element.
test "a refused entry waits while the clerk is in another window" {
  tab = open_tab("/")
  press_flow(tab, "March")
  key_in(tab, "35.125")
  tab.fire_event(css("#flows input"), "blur")
  wait(1m)
  expect tab.texts(css(".cell-rule")) == ["March: {flow_rule}"]
  key_in(tab, "backspace enter")
  expect flows(tab)[2] == "35.12" and tab.count(css(".cell-rule, .toast")) == 0
}

test "Escape drops an entry without a word" {
  tab = open_tab("/")
  press_flow(tab, "March")
  key_in(tab, "35.125 escape 35.125 enter escape 35 escape")
  tab.click("Shutdown")
  expect not tab.has_text(css("body"), "to two places") and tab.is_disabled("Undo")
}

test "a flow may have a comma between its thousands, but not as its point" {
  set_time_limit(120s)
  tab = open_tab("/")
  press_flow(tab, "July")
  if each(true, false) { key_in(tab, "1,200 enter") } else { paste(tab, "1,200") }
  expect flows(tab)[6] == "1200.00"

  tab.click(flow_cell("March"))
  key_in(tab, "3,5 enter")
  expect flows(tab)[2] != "35.00" and tab.has_text(css("body"), flow_rule)
}

const windows: List<(Int, Int)> = [(1366, 650), (1024, 700), (390, 800)]

// The messages that are wholly inside the window.
fn in_view(tab: BrowserTab, window: (Int, Int)) -> List<Text> {
  messages = css(".toast, .cell-rule")
  if tab.count(messages) == 0 { return [] }

  // A toast slides in.
  wait(500ms)
  var seen = List<Text>()
  for at, box in tab.bounding_boxes(messages) {
    is_across = 0.0 <= box.x and box.x + box.width <= F64(window.0)
    is_down = 0.0 <= box.y and box.y + box.height <= F64(window.1)
    if is_across and is_down { seen.push(tab.texts(messages)[at].replace(" ×", "")) }
  }

  seen
}

test "a refused paste says so inside the window, and names its first bad cell" {
  set_time_limit(120s)
  window = windows[each(0..windows.size)]
  tab = open_tab("/")
  tab.resize(window.0, window.1)
  press_flow(tab, "January")
  year = "22 19 35.125 28 42 88 165 185 130 66 36 26".replace(" ", "\n")
  paste(tab, year)
  expect in_view(tab, window) == ["Nothing was changed. March: {flow_rule}"]
  expect tab.is_disabled("Undo") and not tab.has_text(css("aside"), "Changed")

  paste(tab, year.replace("35.125", "35.12"))
  expect ranking(tab)[0] == "Sat 11 Dec 2027, 06:00 | 12,532,452.40"
  expect tab.has_text(css("aside"), "Changed")
}

test "a price that's refused at Enter shows its rule inside the window" {
  set_time_limit(120s)
  window = windows[each(0..windows.size)]
  tab = open_tab("/")
  tab.resize(window.0, window.1)
  press_price(tab, "01:00")
  key_in(tab, "9.125 enter")
  expect in_view(tab, window) == ["01:00, Mon to Fri: {price_rule}"]
  expect not tab.has_text(css("body"), "right format")
}

test "a price goes in the hour that was pressed, however short the window is" {
  set_time_limit(120s)
  (height, hour) = (each(250, 390, 650), each(0, 23))
  var plan = small_plan()
  tab = open_plan(plan)
  tab.resize(800, height)
  press_price(tab, "{hour.zero_pad(2)}:00")
  key_in(tab, "7 enter")
  plan.prices.weekday[hour] = 7
  expect saved_plan(tab) == plan
}

// Each way in which the clerk can be done with a figure, apart from Escape.
type Ending =
  | enter
  | tab
  | arrow
  | other_cell
  | heading
  | other_tab
  | map
  | headline
  | finger
  | paste

fn enter_last_price(tab: BrowserTab, text: Str, ending: Ending) {
  tab.click("Prices")
  tab.click(price_cell("23:00", :weekend))
  if ending != :paste { key_in(tab, text) }
  match ending {
    :enter => tab.press("enter")
    :tab => tab.press("tab")
    :arrow => tab.press("up")
    :other_cell => tab.click(price_cell("22:00", :weekday))
    :heading => tab.click(css("#prices th:first-child"))
    :other_tab => tab.click("Places")
    :map => tab.click(marker(top_pond))
    :headline => tab.click(css(".question"))
    :finger => tab.tap("Shutdown")
    :paste => paste(tab, text)
  }
}

// The grid's last cell is the furthest from the room that a message needs.
test "however it's ended, a figure is taken as it was typed, or refused inside the window" {
  set_time_limit(120s)
  (ending, window) = (Ending.all[each(0..Ending.all.size)], each((1366, 650), (390, 800)))
  var plan = small_plan()
  tab = open_plan(plan)
  tab.resize(window.0, window.1)
  enter_last_price(tab, "9.12", ending)
  plan.prices.weekend[23] = 9.12
  expect saved_plan(tab) == plan and in_view(tab, window).is_empty()

  enter_last_price(tab, "7.125", ending)
  [message] = in_view(tab, window)[..] else panic("just one message shows")
  expect message.ends_with("23:00, Sat and Sun: {price_rule}") and saved_plan(tab) == plan
}

test "whatever else the cells turn down is told of in the corner" {
  set_time_limit(120s)
  (column, pasted, said) = each(
    (PriceColumn.weekday, "", "Nothing was changed. 22:00, Mon to Fri: {price_rule}"),
    (PriceColumn.weekday, "1\tx\n101\t2", "Nothing was changed. 22:00, Sat and Sun: {price_rule}"),
    (PriceColumn.weekday, "1\t2\n\t2", "Nothing was changed. 23:00, Mon to Fri: {price_rule}"),
    (PriceColumn.weekday, "1\n2\n3", "Nothing was pasted, since it doesn't fit here."),
    (PriceColumn.from, "1\n2", "2 cells can't be edited."),
  )

  tab = open_tab("/")
  tab.click("Prices")
  tab.click(price_cell("22:00", column))
  if pasted.is_empty() { tab.press("delete") } else { paste(tab, pasted) }
  expect corner(tab) == said and tab.is_disabled("Undo")
}

const spellings: List<Text> = [
  "1,200", "1,200.5", "20,000", "20,000.01", "3,5", "3,50", "19,125", "1.200", "1.200,5", "12,00",
  "1,2000", "0,200", "01,200", ",200", "1,200,", "1,2,00", "1 200", "+1,200", "-1", "-0", "1e3",
  ".5", "5.", "35.120", "1.234e1", " 5 ", "༣༥", "༡,༢༠༠", "NaN",
]

test "a cell takes just the spellings that the riverbed's field does, as the same figure" {
  set_time_limit(120s)
  tab = open_plan(small_plan(), language: each("en-US", "de"))
  tab.press_in(marker(top_pond), "enter")
  reserves = spellings.map(text => {
    enter(tab, "Reserved for the riverbed", "10")
    enter(tab, "Reserved for the riverbed", text)
    some(:pond(pond)) = saved_plan(tab)?.diagram.place(top_pond)?.works else panic("it's a pond")
    "{text} is {pond.reserve}"
  })

  tab.press_in(marker(stream), "enter")
  tab.click(flow_cell("January"))
  expect reserves == spellings.map(text => {
    paste(tab, "10")
    paste(tab, text)
    "{text} is {flows(tab)[0]}"
  })
}
