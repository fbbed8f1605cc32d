// The figures that a clerk enters for each kind of place.
import json { Json }
import time
import ./units { Flow, Price, TurbineCount, Volume, Water, Yield, hourly }

// `flows` has one for each month, from January.
pub data Tributary is Json { flows: List<Flow> } where flows.size == 12

pub data Pond is Json {
  capacity: Volume,
  starting: Volume,
  // The flow that's owed to the riverbed below the dam.
  reserve: Flow,
  // Below this the station's intake would draw air and silt.
  lowest_level: Volume = 0,
} where lowest_level <= starting <= capacity

pub data Station is Json {
  turbines: TurbineCount,
  flow_each: Flow,
  yield: Yield,
  // Below this price the station lets its pond fill, and runs only to keep it from spilling.
  lowest_price: Price,
}

pub fn Tributary.supply(self, month: time.Month) -> Water {
  claim result * 100 == @flows[month - 1].units * 3600

  hourly(@flows[month - 1])
}

// The starting storage and the lowest level come down to fit, and no further.
pub fn Pond.with_capacity(self, capacity: Volume) -> Pond {
  claim result.capacity == capacity and result.reserve == @reserve
  claim result.starting == @starting or result.starting == capacity < @starting
  claim result.lowest_level == @lowest_level or result.lowest_level == capacity < @lowest_level

  starting = min(@starting, capacity)
  Pond { ..self, capacity, starting, lowest_level: min(@lowest_level, capacity) }
}

// The most that the station can take in an hour, with some of its turbines stopped.
pub fn Station.limit(self, stopped: Size) -> Water {
  claim if stopped >= @turbines {
    result == 0
  } else {
    result * 100 == (@turbines - stopped) * @flow_each.units * 3600
  }

  max(0, @turbines - stopped) * hourly(@flow_each)
}
