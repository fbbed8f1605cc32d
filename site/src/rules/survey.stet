// A sample of the coming year's dates, to show where the cheap ones are.
import time
import ./calendar { Day, HourOfDay, Start }

// The twelve months after today's. Each has its second Monday to its second Sunday.
pub fn coming_year(today: time.Date, hour: HourOfDay) -> List<List<Start>> {
  var months = List<List<Start>>()
  for ahead in 1..=12 {
    eighth = today.with_day(8).plus_months(ahead) else break
    week = eighth.through(eighth.with_day(14)).sorted_by(day => day.weekday())
    months.push(week.filter_map(day => Start { day: try Day.of(day), hour }))
  }

  months
}

test "each month gives one of each day of the week, from Monday" {
  year = coming_year(time.Date.of(2027, 1, 31) else panic("that's a date"), 6)
  expect year[3].map(start => "{start.day}") == [
    "2027-05-10", "2027-05-11", "2027-05-12", "2027-05-13", "2027-05-14", "2027-05-08",
    "2027-05-09",
  ]
  expect year.map(week => week[0].day.month) == [2, 3, 4, 5, 6, 7, 8, 9, 10, 11, 12, 1]
}
