import test_tabs { BrowserTab, css, wait }
import ../helpers { marker, open_plan, wire }
import ../rules/diagram { Point }
import ../rules/fixtures { small_plan, top_pond, top_spillway, top_station, weir }

with test_tabs

fn readings(tab: BrowserTab) -> List<Text> { tab.texts(css("#map .reading")) }

fn widths(tab: BrowserTab, from: Int, to: Int) -> List<Text?> {
  List.filled_by(
    tab.count(wire(from, to, part: ".water")),
    at => tab.attribute(wire(from, to, part: ".water:nth-of-type({at + 2})"), "stroke-width"),
  )
}

test "the map opens at the shutdown's last hour, and can show that hour without it" {
  tab = open_plan(small_plan())
  expect tab.texts(css("#now > *")) == ["Sat 6 Mar 2027, 01:00", "Hour 2 of 26, at Nu 1.00/kWh"]
  expect readings(tab)
    == ["10.0 m³/s", "50,000 m³", "0.0 MW, 2 stopped", "spilling 4.1 m³/s", "0 m³", "1.8 MW"]
  expect tab.count(css("#map .stopped")) == 2 and tab.count(css("#map .turning")) == 1
  expect tab.attribute(marker(top_pond, part: ".level"), "points")
    == "-46.0,-30.0 -28,24 32,24 32,-30.0"

  tab.click("Without")
  expect readings(tab) == ["10.0 m³/s", "0 m³", "32.4 MW", "riverbed 1.0 m³/s", "0 m³", "18.0 MW"]
  expect tab.count(css("#map .stopped")) == 0 and tab.count(css("#map .turning")) == 3
}

// The reaches start with 75,600 m³ in them, and the stream adds 36,000 an hour.
test "all the water is stored, traveling or gone" {
  tab = open_plan(small_plan())
  expect tab.texts(css("#balance dd")) == ["147,600 m³", "50,000 m³", "58,000 m³", "39,600 m³"]
  tab.type("Hour", "25")
  expect tab.texts(css("#balance dd")) == ["1,011,600 m³", "0 m³", "75,600 m³", "936,000 m³"]
}

// The spillway's reach takes two hours, and the widest water is the 61,600 m³ that reach the weir.
test "spilled water moves down its reach an hour at a time" {
  tab = open_plan(small_plan())
  expect widths(tab, top_spillway, weir) == ["10.2", "5.6"]
    and widths(tab, top_station, weir) == ["0.0"]
  tab.type("Hour", "2")
  expect widths(tab, top_spillway, weir) == ["5.6", "10.2"] and tab.count(css("#map .spill")) == 1
  tab.type("Hour", "3")
  expect tab.count(css("#map .spill")) == 0
}

test "picking a date shows that date's river" {
  tab = open_plan(small_plan())
  tab.click(each("Look at Thu 1 Jul 2027, 00:00", "Show Thu 1 Jul 2027, 00:00"))
  expect readings(tab)[0] == "20.0 m³/s" and readings(tab)[3] == "spilling 19.0 m³/s"
}

test "playing runs from the first hour to the last, and stops there" {
  tab = open_plan(small_plan())
  tab.click("Play")
  expect tab.value("Hour") == "0"
  wait(700ms)
  tab.click("Pause")
  wait(1s)
  expect tab.value("Hour") == "3"
  tab.click("Play")
  wait(6s)
  expect tab.value("Hour") == "25" and tab.is_visible("Play")
}

test "the river runs even when there's no shutdown to price" {
  var plan = small_plan()
  plan.shutdown.station = none
  tab = open_plan(plan)
  expect readings(tab)[2] == "32.4 MW" and not tab.is_visible("Without")
}

test "an outlet gets what left the station three hours ago, even from before the run" {
  var plan = small_plan()
  outlet = plan.diagram.add("Border", Point { x: 1100, y: 300 }, :outlet)
  plan.diagram.connect(top_station, outlet)
  plan.diagram.set_travel(top_station, 3)
  tab = open_plan(plan)
  for (hour, flow) in [("2", "9.0 m³/s"), ("3", "0.0 m³/s"), ("5", "12.0 m³/s")] {
    tab.type("Hour", hour)
    expect readings(tab)[6] == flow
  }
}

// 32,400 m³ of 50,000 is 35 of the basin's depth of 54.
test "a pond's level is drawn to scale, and a place that lacks a wire is marked" {
  tab = open_plan(small_plan())
  tab.type("Hour", "0")
  expect tab.attribute(marker(top_pond, part: ".level"), "points")
    == "-39.7,-11.0 -28,24 32,24 32,-11.0"
  expect tab.texts(css(".place:has(.loose) .name")) == ["Weir", "Low Station"]
}
