// How figures and dates are written. They're the same for every reader, as in a ledger.
import time
import zone
import ../rules/calendar { Start }
import ../rules/units { Money }

// Exact, and without its currency, for a table.
pub fn amount(money: Money) -> Text {
  chhertum = money.units.abs()
  "{minus(money.units)}{(chhertum / 100).with_commas()}.{(chhertum % 100).zero_pad(2)}"
}

// Rounded, for a sentence.
pub fn rough_money(money: Money) -> Text {
  ngultrum = money.abs().to_int(:half_up)
  sign = if ngultrum == 0 { "" } else { minus(money.units) }
  if ngultrum < 1_000_000 { return "{sign}Nu {ngultrum.with_commas()}" }
  "{sign}Nu {amount(Money.units((ngultrum + 5000) / 10_000))} million"
}

// For a small cell.
pub fn short_money(money: Money) -> Text {
  rough_money(money).replace("Nu ", "").replace(" million", "M")
}

pub fn whole(number: Int) -> Text { "{minus(number)}{number.abs().with_commas()}" }

// A difference, which shows its sign.
pub fn change(number: Int) -> Text {
  if number > 0 { "+{whole(number)}" } else { whole(number) }
}

pub fn water(cubic_meters: Int) -> Text { "{whole(cubic_meters)} m³" }

// An hour's water, as a rate.
pub fn flow(cubic_meters: Int) -> Text { "{(F64(cubic_meters) / 3600.0).to_fixed(1)} m³/s" }

// An hour's energy, as a rate.
pub fn power(kilowatt_hours: Int) -> Text { "{(F64(kilowatt_hours) / 1000.0).to_fixed(1)} MW" }

pub fn date(day: time.Date) -> Text { zone.format("%a %-d %b %Y", day.start_of_day()) }

const month_names: List<Text> = [
  "January", "February", "March", "April", "May", "June", "July", "August", "September", "October",
  "November", "December",
]

pub fn month(number: Int) -> Text { month_names[number - 1] }

pub fn clock(hour: Int) -> Text { "{hour.zero_pad(2)}:00" }

pub fn start(start: Start) -> Text { hour_after(start, 0) }

pub fn hour_after(start: Start, hours: Int) -> Text {
  (day, hour) = start.plus_hours(hours)
  "{date(day)}, {clock(hour)}"
}

// For an instruction, which is read out to someone else.
pub fn spelled_out(start: Start, hours_later: Int) -> Text {
  (day, hour) = start.plus_hours(hours_later)
  "{clock(hour)} on {zone.format("%A %-d %B %Y", day.start_of_day())}"
}

fn minus(number: Int) -> Str {
  if number < 0 { "−" } else { "" }
}

expect amount(1234567.05) == "1,234,567.05" and amount(-0.4) == "−0.40"
expect rough_money(999_999.49) == "Nu 999,999" and rough_money(999_999.5) == "Nu 1.00 million"
expect rough_money(-12_345_000) == "−Nu 12.35 million" and rough_money(-0.2) == "Nu 0"
expect [change(1200), change(0), change(-5)] == ["+1,200", "0", "−5"]
expect flow(85_500) == "23.8 m³/s" and power(88_128) == "88.1 MW"
