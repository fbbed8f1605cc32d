import test_tabs { css }
import ../helpers { enter, marker, open_plan, saved_plan }
import ../rules/fixtures { small_plan, top_pond, top_station }

with test_tabs

// Each field with the place that has it, or none for the shutdown, and its rule.
const typed_fields: List<(Int?, Text, Text)> = [
  (none, "Stopped for", "Enter whole hours, from 1 to 2,160."),
  (none, "Follow the water for", "Enter whole days, from 0 to 30."),
  (none, "Leftover water sells at", "Enter Nu 0 to 100, to two places."),
  (none, "Lead-in", "Enter whole hours, from 0 to 72."),
  (top_pond, "Name", "Enter a name of up to 120 letters, or 40 in Dzongkha."),
  (top_pond, "Capacity", "Enter whole m³, up to 10 billion."),
  (top_pond, "Starting storage", "Enter whole m³, up to 10 billion."),
  (top_pond, "Lowest level", "Enter whole m³, from 0 to the starting storage of 0."),
  (top_pond, "Reserved for the riverbed", "Enter 0 to 20,000, to two places."),
  (top_station, "Turbines", "Enter from 1 to 12."),
  (top_station, "Limit of each", "Enter 0 to 20,000, to two places."),
  (top_station, "Energy from the water", "Enter 0 to 10, to three places."),
  (top_station, "Lowest selling price", "Enter Nu 0 to 100, to two places."),
  (top_station, "Travel time", "Enter whole hours, from 0 to 72."),
]

test "a refused entry shows its rule alone, in any field, and still does once the field is left" {
  set_time_limit(120s)
  (place, field, rule) = typed_fields[each(0..typed_fields.size)]
  tab = open_plan(small_plan())
  if place is some(id) { tab.press_in(marker(id), "enter") }
  enter(tab, field, "9".repeat(each(0, 121)))
  expect tab.texts(css(".rule")) == [rule] and tab.texts(css("#notices, .toast")).is_empty()

  tab.press("tab")
  expect tab.texts(css("#notices, .rule")).is_empty() and tab.is_visible("{field}: {rule}")
  expect saved_plan(tab) == small_plan()
}

test "a refused entry shows its rule alone when a press takes its field away" {
  tab = open_plan(small_plan())
  tab.type("Stopped for", "0")
  tab.click(each("Prices", marker(top_station)))
  expect tab.texts(css("#notices, .rule")).is_empty()
  expect tab.is_visible("Stopped for: Enter whole hours, from 1 to 2,160.")
}

test "an entry that's put right leaves no rule behind, and a failed save is still told of" {
  tab = open_plan(small_plan())
  tab.set_storage_full(true)
  enter(tab, "Stopped for", "0")
  enter(tab, "Stopped for", "5")
  tab.press("tab")
  expect not tab.has_text(css("body"), "Enter whole hours")
  expect tab.has_text(css("#notices"), "couldn't be saved")
}

test "a refused entry's rule is inside the window, even for a field at its edge" {
  set_time_limit(120s)
  (place, field, _) = typed_fields[each(0..typed_fields.size)]
  tab = open_plan(small_plan())
  tab.resize(390, 800)
  if place is some(id) { tab.press_in(marker(id), "enter") }
  tab.click(field)
  box = tab.bounding_box(field)
  tab.scroll_by(field, 0.0, box.y + box.height - 800.0)
  tab.press("ctrl+a")
  tab.press("backspace")
  tab.press("enter")
  rule = tab.bounding_box(css(".rule"))
  expect rule.y >= 0.0 and rule.y + rule.height <= 800.0
}
