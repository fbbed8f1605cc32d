// Every flow or price is either taken as it was typed, or refused where the clerk can see why.
import test_tabs { BrowserTab, css, in_row, open_tab }
import ../helpers { rows }

with test_tabs

fn cell(row: Str, column: Int) -> Text { in_row(row, css("td:nth-child({column})")) }

fn press_flow(tab: BrowserTab, month: Str) {
  tab.click("Places")
  tab.click("Edit Gangri Chhu")
  tab.click(cell(month, 2))
}

fn press_price(tab: BrowserTab, hour: Str) {
  tab.click("Prices")
  tab.click(cell(hour, 2))
}

// Each word is a figure to type, or a key's name.
fn key_in(tab: BrowserTab, keys: Str) {
  for word in keys.split(' ') {
    if word[0] is 'a'..='z' {
      tab.press(word)
    } else {
      for char in word.chars { tab.press("{char}") }
    }
  }
}

fn flows(tab: BrowserTab) -> List<Text> { tab.texts(css("#flows td:nth-child(2)")) }

fn ranking(tab: BrowserTab) -> List<Text> {
  tab.texts(css("#ranking :is(.link, strong)")).chunks(2).map(it => it.join(" | "))
}

test "the down arrow finishes a flow, and the next is typed in the month below" {
  tab = open_tab("/")
  press_flow(tab, "March")
  key_in(tab, "35 down 40 enter")
  expect flows(tab)[1..5] == ["19.00", "35.00", "40.00", "42.00"]
  expect ranking(tab)[1] == "Sat 13 Mar 2027, 06:00 | 15,231,655.40"
  expect ranking(tab)[3] == "Sat 17 Apr 2027, 06:00 | 16,590,142.80"

  tab.click(cell("December", 2))
  key_in(tab, "27 down")
  expect flows(tab)[11] == "27.00"
}

test "a refused entry stays open at an arrow, as it does at Enter or Tab" {
  set_time_limit(120s)
  tab = open_tab("/")
  press_flow(tab, "May")
  key_in(tab, "35.125 {each("down", "up", "left", "right", "enter", "tab")}")
  expect tab.value(in_row("May", css("input"))) == "35.125"
  expect tab.is_focused(css("#flows input")) and tab.is_disabled("Undo")
}

test "the right arrow finishes a price that was typed over its cell" {
  tab = open_tab("/")
  press_price(tab, "01:00")
  key_in(tab, "3 right 4 enter")
  expect rows(tab, "#prices")[1] == "01:00 | 3.00 | 4.00"
}

test "left and right move the caret in a cell that was opened" {
  tab = open_tab("/")
  press_flow(tab, "March")
  opener = each("f2", "enter", "a double press")
  if opener == "a double press" { tab.double_click(cell("March", 2)) } else { tab.press(opener) }
  key_in(tab, "end left left right backspace 5 enter")
  expect flows(tab)[2] == "20.50"
}
