// What's printed on upright A4, which has 718 pixels between margins of 1 cm.
import test_tabs { BrowserTab, becomes_true, css, role }
import ./helpers { open_plan, rows }
import ./rules/drawing { add_place }
import ./rules/example { three_dams }
import ./rules/fixtures { id_of, largest_plan, small_plan, start_at, varied }

with test_tabs

fn print(tab: BrowserTab) {
  tab.resize(718, 1047)
  tab.set_printing(true)
}

fn fits(tab: BrowserTab) -> Bool {
  tab.bounding_boxes(css("th, td")).all(box => 0.0 <= box.x and box.x + box.width <= 718.0)
    and not tab.overflows_horizontally(css("html"))
}

test "every figure and warning is printed, whichever panel is open, and no control is" {
  tab = open_plan(varied(three_dams(), reserves: [("Dorji", 15)]))
  tab.click(role(:tab, each("Shutdown", "Places", "Prices")))
  results = css("#ranking :is(th, td), #dams :is(th, td), .note, .answer")
  on_screen = tab.texts(results)
  print(tab)
  expect fits(tab) and tab.texts(results) == on_screen and on_screen.size == 6 * 9 + 4 * 9 + 4
  expect tab.texts(css(".question, .terms")) == [
    "Stopping 4 turbines at Gangri Station for 36 hours",
    "The water is followed for 2 days more, and leftover water sells at Nu 4.00/kWh.",
  ]
  expect not tab.is_visible(css("button:not(table *), input"))

  // No figure is broken over two lines.
  expect tab.bounding_boxes(css("#dams td")).all(box => box.height < 30.0)
}

test "the lead-in, each drawdown and the marked hours are printed whole" {
  tab = open_plan(varied(three_dams(), lead_in: 48, reserves: [("Dorji", each(4.5, 15))]))
  tab.click("Show Sat 11 Dec 2027, 06:00")
  results = css("#ranking :is(th, td), .drawdown, #fate .figure, .phases-key")
  on_screen = tab.texts(results)
  print(tab)
  expect fits(tab) and tab.texts(results) == on_screen and on_screen.size == 6 * 11 + 2 + 4 + 2
  expect tab.has_text(css(".terms"), "The lead-in is 48 hours.")
  expect tab.is_visible(css(".timeline .phases [data-phase=drawdown]"))
  expect not tab.is_visible(css("button:not(table *), input"))

  // No figure is broken over two lines. If there's too little room, every column has less.
  expect tab.bounding_boxes(css("#ranking :is(strong, .saving)")).count(box => box.height < 18.0)
    == 10
}

test "the rows that are on a table's other pages are printed too, in order" {
  var plan = small_plan()
  plan.starts = List.filled_by(30, day => start_at("2027-03-{(day + 1).zero_pad(2)}", 0))
  for _ in 0..25 { _ = add_place(edit plan.diagram, :pond, none) }
  tab = open_plan(plan)
  expect rows(tab, "#ranking").size == 25 and rows(tab, "#dams").size == 25
  tab.click(css("section:has(#ranking) nav button", text: "2"))
  expect tab.texts(css("#ranking td:first-child")) == ["26", "27", "28", "29", "30"]
  print(tab)
  expect tab.texts(css("#ranking td:first-child")) == List.filled_by(30, at => "{at + 1}")
  expect rows(tab, "#dams").size == 27 and fits(tab)

  tab.set_printing(false)
  tab.resize(1280, 800)
  tab.click("Rank")
  expect tab.texts(css("#ranking td:first-child")) == List.filled_by(25, at => "{30 - at}")
}

test "the largest figures and the longest name fit the paper" {
  set_time_limit(120s)
  var plan = varied(largest_plan(), lead_in: each(0, 72))
  plan.diagram.change(id_of(plan, "Station"), it => it.name = "W".repeat(120))
  tab = open_plan(plan)
  print(tab)
  expect fits(tab)
}

test "the search of the year is printed with its costs" {
  tab = open_plan(varied(three_dams(), reserves: [("Dorji", 15)]))
  tab.click("Search the year")
  expect becomes_true(5s, () => tab.count(css(".quote")) == 84)
  print(tab)
  expect fits(tab) and tab.texts(css(".quote")).size == 84 and not tab.is_visible("Done")
}
