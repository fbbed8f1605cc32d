const selling = Orders { reserve: 10, capacity: 100, turbine_limit: 50, is_selling: true }
const waiting = Orders { ..selling, is_selling: false }

test "a trickle all goes to the riverbed" {
  expect share_out(7, selling) == Share { riverbed: 7, turbines: 0, spilled: 0, stored: 0 }
}

test "at a good price the turbines are supplied before the pond fills" {
  expect share_out(40, selling) == Share { riverbed: 10, turbines: 30, spilled: 0, stored: 0 }
  expect share_out(90, selling) == Share { riverbed: 10, turbines: 50, spilled: 0, stored: 30 }
}

test "at a low price the pond fills before the turbines are supplied" {
  expect share_out(90, waiting) == Share { riverbed: 10, turbines: 0, spilled: 0, stored: 80 }
  expect share_out(130, waiting) == Share { riverbed: 10, turbines: 20, spilled: 0, stored: 100 }
}

test "a flood is spilled at any price" {
  flood = Share { riverbed: 10, turbines: 50, spilled: 40, stored: 100 }
  expect share_out(200, each(selling, waiting)) == flood
}
