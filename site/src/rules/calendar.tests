import ./fixtures { start_at }

test "the price and the month change at midnight" {
  prices = Prices {
    weekday: List.filled_by(24, hour => Price.units(100 + hour)),
    weekend: List.filled_by(24, hour => Price.units(200 + hour)),
  }

  // 30 April 2027 is a Friday, and 2 May a Sunday.
  friday_night = conditions(prices, start_at("2027-04-30", 23), 2)
  expect friday_night == [Conditions { month: 4, price: 1.23 }, Conditions { month: 5, price: 2 }]
  expect conditions(prices, start_at("2027-05-02", 23), 2).map(now => now.price) == [2.23, 1]
}

test "a lead-in goes back past midnight, and past the earliest date" {
  prices = Prices { weekday: List.filled(24, 2), weekend: List.filled(24, 1) }

  // 1 January 2000 was a Saturday.
  expect conditions(prices, start_at("2000-01-01", 0), 2, lead_in: 1)
    == [Conditions { month: 12, price: 2 }, Conditions { month: 1, price: 1 }]
}
