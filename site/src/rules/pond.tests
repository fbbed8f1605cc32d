const selling = Orders {
  reserve: 10,
  capacity: 100,
  lowest_level: 0,
  turbine_limit: 50,
  is_selling: true,
}

const waiting = Orders { ..selling, is_selling: false }

test "a trickle all goes to the riverbed" {
  expect share_out(7, selling) == Share { riverbed: 7, turbines: 0, spilled: 0, stored: 0 }
}

test "at a good price the turbines are supplied before the pond fills" {
  expect share_out(40, selling) == Share { riverbed: 10, turbines: 30, spilled: 0, stored: 0 }
  expect share_out(90, selling) == Share { riverbed: 10, turbines: 50, spilled: 0, stored: 30 }
}

test "at a low price the pond fills before the turbines are supplied" {
  expect share_out(90, waiting) == Share { riverbed: 10, turbines: 0, spilled: 0, stored: 80 }
  expect share_out(130, waiting) == Share { riverbed: 10, turbines: 20, spilled: 0, stored: 100 }
}

test "a flood is spilled at any price" {
  flood = Share { riverbed: 10, turbines: 50, spilled: 40, stored: 100 }
  expect share_out(200, each(selling, waiting)) == flood
}

const shallow = Orders { ..selling, lowest_level: 30 }

test "the turbines take only what's above the lowest level, once the riverbed has its water" {
  expect share_out(40, shallow) == Share { riverbed: 10, turbines: 0, spilled: 0, stored: 30 }
  expect share_out(41, shallow) == Share { riverbed: 10, turbines: 1, spilled: 0, stored: 30 }
  expect share_out(91, shallow) == Share { riverbed: 10, turbines: 50, spilled: 0, stored: 31 }
}

test "the riverbed is supplied from below the lowest level" {
  expect share_out(35, shallow) == Share { riverbed: 10, turbines: 0, spilled: 0, stored: 25 }
  expect share_out(7, shallow) == Share { riverbed: 7, turbines: 0, spilled: 0, stored: 0 }
}
