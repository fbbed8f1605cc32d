import test_tabs { BrowserTab, css }
import ../helpers { marker, open_plan }
import ../rules/fixtures { small_plan, weir }

with test_tabs

fn line(tab: BrowserTab, measure: Str, run: Str) -> Text {
  tab.attribute(css("[data-measure={measure}] .{run}"), "d") else panic("a line has a path")
}

test "the charts draw both runs, for the river or for one dam" {
  tab = open_plan(small_plan())
  expect tab.texts(css("figure .key")) == [
    "Nu 50,400 without", "Nu 1,800 with", "0 m³ without", "50,000 m³ with", "0 m³ without",
    "14,800 m³ with",
  ]

  // The pond holds 32,400, 50,000, 39,200, 28,400, 17,600 and 6,800 m³, and then nothing.
  expect line(tab, "stored", "shut").starts_with("M0 384h1V50h1V255h1V460h1V666h1V871h1V1000h1")
  expect line(tab, "stored", "normal") == "M0 1000h1" + "V1000h1".repeat(25)
  expect line(tab, "spilled", "shut").starts_with("M0 1000h1V451h1V1000h1V50h1")

  tab.type("Dam to chart", "Low Station")
  expect tab.texts(css("[data-measure=earned] .key")) == ["Nu 18,000 without", "Nu 1,800 with"]
  expect line(tab, "spilled", "shut").starts_with("M0 1000h1V1000h1V1000h1V50h1")
}

test "pointing at a chart moves the map to that hour" {
  tab = open_plan(small_plan())
  tab.point_at(css("[data-measure=spilled] svg"), 3.5, 500.0)
  expect tab.value("Hour") == "3"
  expect tab.attribute(css("[data-measure=spilled] .stoppage"), "width") == "2"
  expect tab.texts(css("[data-measure=spilled] .with")) == ["25,600 m³ with"]
}

test "the charts go back to the whole river if their dam is removed" {
  tab = open_plan(small_plan())
  tab.type("Dam to chart", "Low Station")
  tab.click(marker(weir))
  tab.click("Remove")
  expect tab.texts(css("[data-measure=earned] .key")) == ["Nu 32,400 without", "Nu 0 with"]
}
