import test_tabs { css }
import ../helpers { open_plan, small_plan }

with test_tabs

test "a travel time is still there after the arrow keys have passed over Not wired" {
  tab = open_plan(small_plan())
  tab.click(css("[data-place='4'] .body"))
  tab.press_in("Flows to", "up")
  expect tab.count(css("[data-wire='4-5']")) == 0
  tab.press("down")
  expect tab.texts(css("[data-wire='4-5'] text")) == ["2 h"]
}

test "the arrow keys in one pond's list leave another pond its station" {
  tab = open_plan(small_plan())
  tab.click(css("[data-place='2'] .body"))
  tab.press_in("Its station", "down")
  expect tab.count(css("[data-wire='5-6']")) == 1
}
