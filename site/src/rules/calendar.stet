// Dates, and the price and season of each hour. Bhutan never changes its clocks, so every day has
// 24 hours.
import json { Json }
import time
import ./run { Conditions }
import ./units { Price }

pub type Day = time.Date where 2000 <= it.year <= 2199
pub type HourOfDay = Int where 0 <= it <= 23

// When the turbines stop.
pub data Start is Json { day: Day, hour: HourOfDay }

// The selling price in each hour of the day, from midnight.
pub data Prices is Json { weekday: List<Price>, weekend: List<Price> }
  where weekday.size == 24 and weekend.size == 24

// Hours below zero go back, perhaps to a day that couldn't be proposed.
pub fn Start.plus_hours(self, hours: Int) -> (time.Date, HourOfDay) {
  claim result.0.day_number() * 24 + result.1 == @day.day_number() * 24 + @hour + hours

  since_midnight = @hour + hours
  day = @day.plus_days(since_midnight.floor_div(24)) else panic("a run is well inside the calendar")
  (day, since_midnight.floor_mod(24))
}

// Read in UTC, this gives the same day and hour.
pub fn Start.moment(self) -> Moment {
  claim result.ms() == (@day.day_number() * 24 + @hour) * 3_600_000

  @day.start_of_day() + 1h * @hour
}

// Each hour from the lead-in's first has its own month, and the price that was entered for that
// time of day. Days are numbered from 1 January 1970, which was a Thursday.
pub spec fn is_calendar(
  conditions: [Conditions],
  prices: Prices,
  start: Start,
  lead_in: Int,
) -> Bool {
  every elapsed, now in conditions {
    hour = start.day.day_number() * 24 + start.hour - lead_in + elapsed
    is_weekend = hour.floor_div(24).floor_mod(7) is 2 | 3
    now.price == (if is_weekend { prices.weekend } else { prices.weekday })[hour.floor_mod(24)]
      and any day: time.Date {
        day.day_number() == hour.floor_div(24) and now.month == day.month
      }
  }
}

pub fn conditions(
  prices: Prices,
  start: Start,
  hours: Size,
  lead_in: Size = 0,
) -> List<Conditions> {
  claim result.size == hours and is_calendar(result, prices, start, lead_in)

  List.filled_by(hours, elapsed => {
    (day, hour) = start.plus_hours(elapsed - lead_in)
    price = if day.weekday() >= 6 { prices.weekend[hour] } else { prices.weekday[hour] }
    Conditions { month: day.month, price }
  })
}
