test "water arrives after its travel time, and is traveling until then" {
  var river = River([5])
  river.pour(70, Route { to: 0, hours: 2 })
  expect river.fill(0) == 0 and river.fill(0) == 0
  expect river.account() == Account { entered: 75, stored: [5], traveling: [70, 0], gone: 0 }
  expect river.fill(0) == 70
  expect river.account() == Account { entered: 75, stored: [75], traveling: [0, 0], gone: 0 }
}

test "water with no travel time arrives in the same hour" {
  var river = River([40, 0])
  river.release(0, 30, Route { to: 1, hours: 0 })
  expect river.fill(1) == 30 and river.ponds == [10, 30]
}

test "water that passes the last pond is gone once it has traveled" {
  var river = River([40])
  river.release(0, 30, Route { to: 1, hours: 1 })
  river.drain()
  expect river.account() == Account { entered: 40, stored: [10], traveling: [0, 30], gone: 0 }
  river.drain()
  expect river.account() == Account { entered: 40, stored: [10], traveling: [0, 0], gone: 30 }
}
