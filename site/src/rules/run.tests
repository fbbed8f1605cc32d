import ./fixtures { two_dams }
import ./network { runs_downhill }
import ./outage { no_outage }
import ./works { Pond, Station }

const five_hours = List.filled(5, Conditions { month: 1, price: 2 })

test "an undisturbed river is steady from its first hour" {
  run = follow(two_dams(), five_hours, no_outage)
  expect run.accounts[0].traveling == [36_000, 39_600, 0]
  expect run.hours.map(dams => dams[0].earnings) == List.filled(5, Money(64_800))
  expect run.hours.map(dams => dams[1].earnings) == List.filled(5, Money(36_000))
  expect run.accounts[5].gone == 180_000
}

test "an outage fills the pond, spills, and reaches the next dam after the travel time" {
  run = follow(two_dams(), five_hours, Outage { dam: 0, turbines: 2, hours: 2 })
  expect run.hours.map(dams => dams[0].share.turbines) == [0, 0, 43_200, 43_200, 43_200]
  expect run.hours.map(dams => dams[0].share.stored) == [32_400, 50_000, 39_200, 28_400, 17_600]
  expect run.hours.map(dams => dams[0].share.spilled) == [0, 14_800, 0, 0, 0]
  expect run.hours.map(dams => dams[1].arrived) == [36_000, 3_600, 3_600, 61_600, 46_800]
  expect run.hours.map(dams => dams[1].share.spilled) == [0, 0, 0, 25_600, 10_800]
}

test "stopping more turbines than there are stops them all" {
  run = follow(two_dams(), five_hours, Outage { dam: 1, turbines: 9, hours: 1 })
  expect run.hours.map(dams => dams[1].share.turbines) == [0, 36_000, 36_000, 36_000, 36_000]
}

test "a station sells at its lowest price, and waits below it" {
  var dams = two_dams().dams
  dams[0].station = Station { turbines: 2, flow_each: 6, yield: 1, lowest_price: 2 }
  prices = [Conditions { month: 1, price: 1.99 }, Conditions { month: 1, price: 2 }]
  run = follow(Network { ..two_dams(), dams }, prices, no_outage)
  expect run.hours.map(hour => hour[0].share.turbines) == [0, 43_200]
}

test "a drawdown ignores the lowest price at its own station, and the riverbed still comes first" {
  var dams = two_dams().dams
  dams[0].station = Station { turbines: 2, flow_each: 6, yield: 1, lowest_price: 9 }
  dams[1].station = Station { turbines: 1, flow_each: 10, yield: 0.5, lowest_price: 9 }
  dams[1].pond.capacity = 500_000
  outage = Outage { dam: 0, turbines: 2, hours: 1, lead_in: 4, drawdown: 3 }
  run = follow(Network { ..two_dams(), dams }, five_hours, outage)
  expect run.hours.map(hour => hour[0].share.turbines) == [0, 43_200, 43_200, 43_200, 0]
  expect run.hours.map(hour => hour[0].share.stored) == [32_400, 21_600, 10_800, 0, 32_400]
  expect run.hours.all(hour => hour[0].share.riverbed == 3_600 and hour[1].share.turbines == 0)
  expect run.hours[1][0].earnings == 86_400
}

// The stream is dry for the first two hours. It then brings 36,000 m³ an hour, of which the
// riverbed takes 3,600, and the pond is 7,200 short of its level.
test "a station waits until a pond that its riverbed took below the lowest level is back above it" {
  var network = two_dams()
  network.streams[0].tributary.flows[0] = 0
  network.streams[0].route.hours = 0
  network.dams[0].pond = Pond {
    capacity: 50_000,
    starting: 20_000,
    reserve: 1,
    lowest_level: 20_000,
  }

  run = follow(network, [1, 1, 2, 2].map(month => Conditions { month, price: 2 }), no_outage)
  expect run.hours.map(hour => hour[0].share.riverbed) == [3_600, 3_600, 3_600, 3_600]
  expect run.hours.map(hour => hour[0].share.stored) == [16_400, 12_800, 20_000, 20_000]
  expect run.hours.map(hour => hour[0].share.turbines) == [0, 0, 25_200, 32_400]
}

test "a network that leads water uphill or off the end is refused" {
  (streams, dams) = (two_dams().streams, two_dams().dams)
  expect runs_downhill(streams, dams)
  expect not runs_downhill([Stream { ..streams[0], route: Route { to: 3, hours: 0 } }], dams)
  wrong = Route { to: each(0, 1, 3), hours: 1 }
  expect not runs_downhill(streams, [dams[0], Dam { ..dams[1], tailrace: wrong }])
  expect not runs_downhill(streams, [dams[0], Dam { ..dams[1], riverbed: wrong }])
}
