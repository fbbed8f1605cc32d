pub fn start_at(date: Str, hour: HourOfDay) -> Start {
  Start { day: time.Date.parse(date) else panic("that's a date"), hour }
}

test "the price and the month change at midnight" {
  prices = Prices {
    weekday: List.filled_by(24, hour => Price.units(100 + hour)),
    weekend: List.filled_by(24, hour => Price.units(200 + hour)),
  }

  // 30 April 2027 is a Friday, and 2 May a Sunday.
  friday_night = conditions(prices, start_at("2027-04-30", 23), 2)
  expect friday_night == [Conditions { month: 4, price: 1.23 }, Conditions { month: 5, price: 2 }]
  expect conditions(prices, start_at("2027-05-02", 23), 2).map(now => now.price) == [2.23, 1]
}
