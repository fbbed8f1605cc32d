import test_tabs { becomes_true, css }
import ../helpers { open_plan, small_plan }

// The page's clock starts in March 2027.
test "the year's dates are priced as proposed ones are, and a press proposes one" with test_tabs {
  tab = open_plan(small_plan())
  tab.click("Search the year")
  tab.type("Turbines stop at", "00:00")
  expect becomes_true(5s, () => tab.count(css(".quote")) == 84)
  expect tab.is_visible("Mon 12 Apr 2027, 00:00: Nu 94,400")
  expect tab.is_visible("Thu 8 Jul 2027, 00:00: Nu 194,000")

  // A shutdown on a Saturday or a Sunday is over before the weekend is, in every month but July.
  expect tab.count(css(".cheapest")) == 22

  tab.click("Sat 8 Jan 2028, 00:00: Nu 47,200")
  tab.click("Sat 12 Feb 2028, 00:00: Nu 47,200")
  tab.click("Sat 12 Feb 2028, 00:00: Nu 47,200")
  tab.click("Done")
  expect tab.texts(css(".dates .when"))[..3]
    == ["Sat 6 Mar 2027, 00:00", "Sat 8 Jan 2028, 00:00", "Mon 1 Mar 2027, 00:00"]
}
