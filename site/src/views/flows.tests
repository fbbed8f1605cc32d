import test_tabs { css }
import ../helpers { flow_cell, open_plan, rows, type_in_cell }
import ../rules/fixtures { small_plan }

test "a flow that's typed in changes that month alone" with test_tabs {
  tab = open_plan(small_plan())
  tab.click("Stream, 10.0 m³/s")
  type_in_cell(tab, flow_cell("March"), "12.5")
  tab.press("enter")
  expect rows(tab, "#flows")[1..4]
    == ["February | 10.00 | ", "March | 12.50 | ", "April | 10.00 | "]
  expect tab.texts(css("#map .reading"))[0] == "12.5 m³/s"
}

test "a click on a grid that's partly out of the window picks just the cell under it"
    with test_tabs {
  tab = open_plan(small_plan())
  tab.resize(1366, 600)
  tab.click("Stream, 10.0 m³/s")
  tab.click(flow_cell("March"))
  expect tab.texts(css("#flows tr:has(td[aria-selected=true]) td:first-child")) == ["March"]
}
