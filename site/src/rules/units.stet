// The quantities that a clerk enters, and those that are worked out from them. The upper limits
// are far beyond any river in Bhutan. They catch a slip of the finger, and keep every total exact.
// Each type that's entered is followed by its limits in words, for when an entry is refused.

// Whole cubic meters.
pub type Water = Int where it >= 0

// What a pond can hold, in cubic meters.
pub type Volume = Int where 0 <= it <= 10_000_000_000
pub const volume_limits = "whole m³, up to 10 billion"

// Cubic meters a second. With two places, an hour's flow is always a whole number of cubic meters.
pub type Flow = Decimal(2) where 0 <= it <= 20_000
pub const flow_limits = "0 to 20,000, to two places"

// The kilowatt-hours that a station makes from a cubic meter.
pub type Yield = Decimal(3) where 0 <= it <= 10
pub const yield_limits = "0 to 10, to three places"

// Ngultrum for a kilowatt-hour.
pub type Price = Decimal(2) where 0 <= it <= 100
pub const price_limits = "Nu 0 to 100, to two places"

// Ngultrum, to the chhertum.
pub type Money = Decimal(2)

pub const longest_travel = 72
pub type TravelHours = Int where 0 <= it <= longest_travel
pub const travel_limits = "whole hours, from 0 to {longest_travel}"

pub type TurbineCount = Int where 1 <= it <= 12
pub const turbine_limits = "from 1 to 12"

pub fn hourly(flow: Flow) -> Water {
  claim result * 100 == flow.units * 3600

  flow.units * 36
}

// A meter counts whole kilowatt-hours, so a part of one is dropped.
pub fn kilowatt_hours(water: Int, watt_hours_each: Int) -> Int { water * watt_hours_each / 1000 }

pub fn sale(energy: Int, price: Price) -> Money { Money.units(energy * price.units) }

expect hourly(0.01) == 36 and hourly(23.75) == 85_500
expect kilowatt_hours(1001, 1999) == 2000
expect sale(1000, 2.55) == 2550.00
