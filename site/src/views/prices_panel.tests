import test_tabs { css, role }
import ../helpers { open_plan, paste, price_cell, rows, save_in_other_tab, type_in_cell }
import ../rules/fixtures { small_plan }

with test_tabs

// In hours 0 and 1 the top station loses 32,400 kWh, and in hour 1 the low one loses 16,200.
test "a pasted block of prices goes to the right hours and days, as one step" {
  tab = open_plan(small_plan())
  tab.click(role(:tab, "Prices"))
  tab.click(price_cell("00:00", :weekday))
  paste(tab, "3\t1\n2\t1.5")
  expect rows(tab, "#prices")[..3]
    == ["00:00 | 3.00 | 1.00", "01:00 | 2.00 | 1.50", "02:00 | 2.00 | 1.00"]
  tab.click(role(:tab, "Shutdown"))
  expect tab.texts(css(".dates .cost"))[..2] == ["Nu 71,500", "Nu 126,800"]
  tab.click("Undo")
  expect tab.texts(css(".dates .cost"))[..2] == ["Nu 47,200", "Nu 94,400"]
}

test "a price below zero is turned down" {
  tab = open_plan(small_plan())
  tab.click(role(:tab, "Prices"))
  type_in_cell(tab, price_cell("00:00", :weekday), "-1")
  tab.press("enter")
  expect tab.has_text(css("aside"), "Enter a price of Nu 0 to 100, to two places.")
    and tab.is_disabled("Undo")
}

test "a weekday's price leaves the weekend's that another tab has just entered" {
  var plan = small_plan()
  tab = open_plan(plan)
  tab.click(role(:tab, "Prices"))
  type_in_cell(tab, price_cell("00:00", :weekday), "7")
  plan.prices.weekend[0] = 9
  save_in_other_tab(tab, plan)
  tab.press("enter")
  expect rows(tab, "#prices")[0] == "00:00 | 7.00 | 9.00"
}
