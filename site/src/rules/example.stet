// The plan that a first visit shows. Its river and its figures are made up.
import time
import ./calendar { HourOfDay, Prices, Start }
import ./diagram { Diagram, Id, Point }
import ./plan { Plan, Shutdown }
import ./units { Flow, Price, TravelHours }
import ./works { Pond, Station, Tributary }

pub fn three_dams() -> Plan {
  var river = Diagram()
  gangri = add_dam(
    edit river,
    "Gangri",
    Point { x: 230, y: 190 },
    Pond { capacity: 3_000_000, starting: 1_200_000, reserve: 3.5 },
    Station { turbines: 4, flow_each: 24, yield: 1.02, lowest_price: 4 },
  )
  dorji = add_dam(
    edit river,
    "Dorji",
    Point { x: 540, y: 265 },
    Pond { capacity: 1_600_000, starting: 700_000, reserve: 4.5 },
    Station { turbines: 4, flow_each: 28, yield: 1.45, lowest_price: 4 },
  )
  pema = add_dam(
    edit river,
    "Pema",
    Point { x: 850, y: 340 },
    Pond { capacity: 900_000, starting: 400_000, reserve: 5 },
    Station { turbines: 3, flow_each: 40, yield: 0.38, lowest_price: 3 },
  )
  plains = river.add("To the plains", Point { x: 1140, y: 450 }, :outlet)

  lead(edit river, gangri.station, dorji.pond, 2)
  lead(edit river, gangri.spillway, dorji.pond, 4)
  lead(edit river, dorji.station, pema.pond, 3)
  lead(edit river, dorji.spillway, pema.pond, 5)
  lead(edit river, pema.station, plains, 1)
  lead(edit river, pema.spillway, plains, 2)

  add_stream(edit river, "Gangri Chhu", Point { x: 65, y: 90 }, gangri.pond, 3, [
    22, 19, 20, 28, 42, 88, 165, 185, 130, 66, 36, 26,
  ])
  add_stream(edit river, "Tsheri Chhu", Point { x: 65, y: 300 }, gangri.pond, 2, [
    12, 10, 11, 15, 24, 48, 90, 102, 72, 37, 20, 14,
  ])
  add_stream(edit river, "Dungkar Chhu", Point { x: 350, y: 450 }, dorji.pond, 2, [
    9, 8, 8, 11, 17, 35, 66, 74, 52, 27, 15, 11,
  ])
  add_stream(edit river, "Sengye Chhu", Point { x: 660, y: 515 }, pema.pond, 4, [
    6, 5, 6, 8, 13, 28, 55, 60, 41, 20, 11, 8,
  ])

  Plan {
    diagram: river,
    prices: Prices { weekday: weekday_prices, weekend: weekend_prices },
    shutdown: Shutdown {
      station: gangri.station,
      turbines: 4,
      hours: 36,
      days_after: 2,
      leftover_price: 4,
    },
    starts: [start(2, 16, 6), start(3, 13, 6), start(4, 17, 6), start(7, 13, 6), start(12, 11, 6)],
  }
}

// An empty sheet, with some prices to start from.
pub fn blank() -> Plan {
  Plan {
    diagram: Diagram(),
    prices: Prices { weekday: weekday_prices, weekend: weekend_prices },
    shutdown: Shutdown { station: none, turbines: 1, hours: 24, days_after: 2, leftover_price: 4 },
    starts: [],
  }
}

const weekday_prices: List<Price> = [
  2.6, 2.4, 2.3, 2.3, 2.5, 3.1, 3.9, 4.6, 4.4, 3.7, 3.1, 2.8,
  2.6, 2.6, 2.8, 3.2, 3.8, 5.2, 6.8, 7.4, 6.6, 5.1, 3.8, 3,
]

const weekend_prices: List<Price> = [
  2.4, 2.2, 2.1, 2.1, 2.2, 2.5, 2.9, 3.2, 3.1, 2.7, 2.3, 2,
  1.9, 1.9, 2.1, 2.5, 3, 4.1, 5.2, 5.6, 5, 4.1, 3.2, 2.7,
]

data DamIds { pond: Id, station: Id, spillway: Id }

fn add_dam(edit river: Diagram, name: Str, at: Point, pond: Pond, station: Station) -> DamIds {
  ids = DamIds {
    pond: river.add("{name} Pond", at, :pond(pond)),
    station: river.add("{name} Station", Point { x: at.x + 140, y: at.y - 105 }, :station(station)),
    spillway: river.add("{name} Spillway", Point { x: at.x + 140, y: at.y + 100 }, :spillway),
  }

  lead(edit river, ids.pond, ids.station, 0)
  lead(edit river, ids.pond, ids.spillway, 0)
  ids
}

fn add_stream(
  edit river: Diagram,
  name: Str,
  at: Point,
  to: Id,
  hours: TravelHours,
  flows: List<Flow>,
) {
  id = river.add(name, at, :tributary(Tributary { flows }))
  lead(edit river, id, to, hours)
}

fn lead(edit river: Diagram, from: Id, to: Id, hours: TravelHours) {
  river.connect(from, to) catch _ { panic("the example is wired wrongly") }
  if hours > 0 { river.set_travel(from, hours) }
}

fn start(month: Int, day: Int, hour: HourOfDay) -> Start {
  Start { day: time.Date.of(2027, month, day) else panic("the example has no such date"), hour }
}

expect not three_dams().diagram.has_loop()
