// One proposed date, tried with and without the shutdown.
import ./calendar { Prices, Start, is_calendar }
import ./network { Network }
import ./run { Conditions, Outage, Run, follow, is_sound_run, no_outage }
import ./travel { is_on_time }
import ./units { Money, Price, kilowatt_hours, sale }

// All that the proposed dates have in common.
pub data Study {
  network: Network,
  prices: Prices,
  outage: Outage,
  // How long the water is followed, from when the turbines stop.
  hours: Size,
  // What leftover water is expected to sell for.
  leftover_price: Price,
} where outage.dam < network.dams.size and 0 < outage.hours <= hours

pub data Trial { conditions: List<Conditions>, normal: Run, shut: Run }

// One dam's figures over a whole run. Its leftover water is in the pond, or on the way there.
pub data Totals { earnings: Money, spilled: Int, leftover: Int }

// What became of the water that the stopped turbines would have taken.
pub data Fate {
  missed: Int,
  spilled: Int,
  // A pond that would have run dry had this much more to give the riverbed.
  riverbed: Int,
  sold_later: Int,
  still_held: Int,
}

pub fn Study.try_date(self, start: Start) -> Trial {
  // Whatever the date, both runs begin with the storage that was entered, and last just as long.
  claim result.normal.accounts[0].stored == @network.starting_storage()
  claim result.shut.accounts[0].stored == @network.starting_storage()
  claim result.conditions.size == @hours and is_calendar(result.conditions, @prices, start)
  claim is_sound_run(result.normal, @network, result.conditions, no_outage)
  claim is_sound_run(result.shut, @network, result.conditions, @outage)
  claim is_on_time(result.normal, @network, result.conditions)
  claim is_on_time(result.shut, @network, result.conditions)

  conditions = calendar.conditions(@prices, start, @hours)
  normal = follow(@network, conditions, no_outage)
  shut = follow(@network, conditions, @outage)
  Trial { conditions, normal, shut }
}

pub fn totals(run: Run, dam: Size) -> Totals {
  closing = run.accounts[run.hours.size]
  Totals {
    earnings: run.hours.sum(dams => dams[dam].earnings),
    spilled: run.hours.sum(dams => dams[dam].share.spilled),
    leftover: closing.stored[dam] + closing.traveling[dam],
  }
}

pub fn Trial.fate(self, outage: Outage) -> Fate {
  var fate = Fate { missed: 0, spilled: 0, riverbed: 0, sold_later: 0, still_held: 0 }
  for hour, dams in @shut.hours {
    (shut, normal) = (dams[outage.dam].share, @normal.hours[hour][outage.dam].share)
    if hour < outage.hours {
      fate.missed += normal.turbines - shut.turbines
    } else {
      fate.sold_later += shut.turbines - normal.turbines
    }

    fate.spilled += shut.spilled - normal.spilled
    fate.riverbed += shut.riverbed - normal.riverbed
    fate.still_held = shut.stored - normal.stored
  }

  fate
}

// What some water at a dam would sell for, if it went through each station from there on down.
pub fn Study.worth(self, dam: Size, water: Int) -> Money {
  var watt_hours = 0, at = dam
  while @network.dams.get(at) is some(next) {
    watt_hours += next.station?.yield.units else 0
    at = if next.station is none { next.riverbed.to } else { next.tailrace.to }
  }

  sale(kilowatt_hours(water, watt_hours), @leftover_price)
}
