// One proposed date, tried with and without the shutdown.
import ./calendar { Prices, Start, is_calendar }
import ./network { Network }
import ./run { Conditions, Outage, Run, follow, is_sound_run, keeps_rules, no_outage }
import ./travel { arriving, is_on_time, share_in }
import ./units { Flow, Money, Price, hourly, kilowatt_hours, sale }
import ./works { Pond }

part proofs/trial
part proofs/settling
part proofs/room

// All that the proposed dates have in common.
pub data Study {
  network: Network,
  prices: Prices,
  outage: Outage,
  // How long the water is followed, from the lead-in's first hour.
  hours: Size,
  // What leftover water is expected to sell for.
  leftover_price: Price,
} where outage.dam < network.dams.size and 0 < outage.hours <= hours - outage.lead_in

pub data Trial { conditions: List<Conditions>, normal: Run, shut: Run }

// One dam's figures over a whole run. Its leftover water is in the pond, or on the way there. Its
// shortfall is what its riverbed was owed and didn't get.
pub data Totals { earnings: Money, spilled: Int, leftover: Int, shortfall: Int }

// In how many hours a riverbed gets less than it would have, and how much less in those hours.
pub data Dryness { hours: Int, water: Int }

// What became of the water that the stopped turbines would have taken.
pub data Fate {
  // How much less the station took, in just those stopped hours in which it took less.
  missed: Int,
  // The extra that the turbines took in the lead-in.
  sold_before: Int,
  spilled: Int,
  // A pond that would have run dry had this much more to give the riverbed.
  riverbed: Int,
  // The extra that the working turbines took in the other stopped hours.
  sold_during: Int,
  sold_later: Int,
  still_held: Int,
}

pub fn Study.outage_with(self, drawdown: Size) -> Outage { Outage { ..@outage, drawdown } }

// Whatever the date, both runs begin with the storage that was entered, and have the same hours,
// flows and prices. They differ only in the outage and its drawdown.
pub spec fn is_fair(trial: Trial, study: Study, start: Start, drawdown: Size) -> Bool {
  trial.conditions.size == study.hours
    and is_calendar(trial.conditions, study.prices, start, study.outage.lead_in)
    and is_run_of(trial.normal, study.network, trial.conditions, no_outage)
    and is_run_of(trial.shut, study.network, trial.conditions, Outage { ..study.outage, drawdown })
}

pub spec fn is_run_of(
  run: Run,
  network: Network,
  conditions: [Conditions],
  outage: Outage,
) -> Bool {
  is_sound_run(run, network, conditions, outage)
    and is_on_time(run, network, conditions)
    and travel.lists_what_is_due(run, network, conditions)
    and run.accounts[0].stored.size == network.dams.size
    and every at, dam in network.dams { run.accounts[0].stored[at] == dam.pond.starting }
}

pub fn Study.try_date(self, start: Start, drawdown: Size) -> Trial {
  claim is_fair(result, self, start, drawdown)

  conditions = calendar.conditions(@prices, start, @hours, lead_in: @outage.lead_in)
  normal = follow(@network, conditions, no_outage)
  shut = follow(@network, conditions, @outage_with(drawdown))
  Trial { conditions, normal, shut }
}

// No station takes its pond below the lowest level, on any date and with any drawdown.
pub proof fn no_station_draws_too_low(trial: Trial, study: Study, start: Start, drawdown: Size) {
  require is_fair(trial, study, start, drawdown)
  claim every at, dam in study.network.dams, hour in 0..study.hours {
    only_riverbed_draws_low(trial.normal, at, dam.pond, hour)
      and only_riverbed_draws_low(trial.shut, at, dam.pond, hour)
  }
}

// A pond that ends an hour below its lowest level has lost no more than its riverbed's reserve.
spec fn only_riverbed_draws_low(run: Run, at: Int, pond: Pond, hour: Int) -> Bool {
  done = run.hours.get(hour)?.get(at) else return false
  before = run.accounts.get(hour)?.stored.get(at) else return false
  after = run.accounts.get(hour + 1)?.stored.get(at) else return false
  after >= pond.lowest_level
    or (done.share.turbines == 0 and after >= before + done.arrived - hourly(pond.reserve))
}

// The same date with another drawdown, which needs no new run without the shutdown.
pub fn Study.try_again(self, edit trial: Trial, drawdown: Size) {
  trial.shut = follow(@network, trial.conditions, @outage_with(drawdown))
}

// The runs end with the same water in each pond, and the same due to reach it in each coming hour.
pub spec fn ends_alike(trial: Trial, network: Network) -> Bool {
  trial.normal.accounts.last()?.stored == trial.shut.accounts.last()?.stored
    and every pond in 0..network.dams.size, later: Size {
      arriving(trial.normal, network, trial.conditions, pond, trial.conditions.size + later)
        == arriving(trial.shut, network, trial.conditions, pond, trial.conditions.size + later)
    }
}

// Whether the two runs end alike, so that following them further would show no more difference.
// Water that's bound for downstream doesn't count, since it will pass no station.
pub fn Trial.has_settled(self) -> Bool {
  @normal.accounts.last()?.stored == @shut.accounts.last()?.stored
    and @normal.still_due == @shut.still_due
}

// In some hour, a dam spills less with the shutdown than it does in that same hour without it.
pub spec fn ever_spills_less(trial: Trial, dam: Int) -> Bool {
  any hour in 0..trial.shut.hours.size { extra(trial, dam, hour, :spilled) < 0 }
}

pub fn Trial.cuts_normal_spill(self, dam: Size) -> Bool {
  claim result == ever_spills_less(self, dam)

  for hour, dams in @shut.hours {
    if dams[dam].share.spilled < @normal.hours[hour][dam].share.spilled { return true }
  }

  false
}

pub spec fn are_totals(found: Totals, run: Run, dam: Int) -> Bool {
  closing = run.accounts.last() else return false
  found.earnings.units == run.hours.sum(dams => dams.get(dam)?.earnings.units else 0)
    and found.spilled == run.hours.sum(dams => dams.get(dam)?.share.spilled else 0)
    and closing.stored.get(dam) is some(stored)
    and closing.traveling.get(dam) is some(traveling)
    and found.leftover == stored + traveling
}

// All that a dam's riverbed got of its reserve in a run.
pub spec fn riverbed_water(run: Run, dam: Int) -> Int {
  run.hours.sum(dams => dams.get(dam)?.share.riverbed else 0)
}

pub fn totals(run: Run, dam: Size, reserve: Flow) -> Totals {
  claim if run.accounts.size == run.hours.size + 1 { are_totals(result, run, dam) }
  claim result.shortfall == hourly(reserve) * run.hours.size - riverbed_water(run, dam)

  closing = run.accounts[run.hours.size]
  Totals {
    earnings: run.hours.sum(dams => dams[dam].earnings),
    spilled: run.hours.sum(dams => dams[dam].share.spilled),
    leftover: closing.stored[dam] + closing.traveling[dam],
    shortfall: hourly(reserve) * run.hours.size - run.hours.sum(dams => dams[dam].share.riverbed),
  }
}

spec type Use = riverbed | turbines | spilled | stored

// How much more of a dam's water went to one use in an hour, because of the shutdown.
spec fn extra(trial: Trial, dam: Int, hour: Int, use: Use) -> Int {
  (shut, normal) = (share_in(trial.shut, dam, hour), share_in(trial.normal, dam, hour))
  match use {
    :riverbed => shut.riverbed - normal.riverbed
    :turbines => shut.turbines - normal.turbines
    :spilled => shut.spilled - normal.spilled
    :stored => shut.stored - normal.stored
  }
}

// Only the drier hours count, so no other hour's extra makes up for one.
pub spec fn is_dryness(found: Dryness, trial: Trial, dam: Int, hours: Int) -> Bool {
  found.hours == range_list(0, hours).count(hour => extra(trial, dam, hour, :riverbed) < 0)
    and found.water == range_list(0, hours).sum(hour => max(0, -extra(trial, dam, hour, :riverbed)))
}

pub fn Trial.dryness(self, dam: Size) -> Dryness {
  claim is_dryness(result, self, dam, @shut.hours.size)

  var found = Dryness { hours: 0, water: 0 }
  for hour, dams in @shut.hours {
    invariant is_dryness(found, self, dam, hour)

    less = @normal.hours[hour][dam].share.riverbed - dams[dam].share.riverbed
    if less > 0 {
      found.hours += 1
      found.water += less
    }
  }

  found
}

// Each part is what its name says, over the first so many hours.
pub spec fn is_fate(fate: Fate, trial: Trial, outage: Outage, hours: Int) -> Bool {
  (dam, stop, back) =
    (outage.dam, min(outage.lead_in, hours), min(outage.lead_in + outage.hours, hours))
  fate.sold_before == range_list(0, stop).sum(hour => extra(trial, dam, hour, :turbines))
    and fate.missed
      == range_list(stop, back).sum(hour => max(0, -extra(trial, dam, hour, :turbines)))
    and fate.sold_during
      == range_list(stop, back).sum(hour => max(0, extra(trial, dam, hour, :turbines)))
    and fate.sold_later == range_list(back, hours).sum(hour => extra(trial, dam, hour, :turbines))
    and fate.spilled == range_list(0, hours).sum(hour => extra(trial, dam, hour, :spilled))
    and fate.riverbed == range_list(0, hours).sum(hour => extra(trial, dam, hour, :riverbed))
    and fate.still_held == if hours > 0 { extra(trial, dam, hours - 1, :stored) } else { 0 }
}

// All the missed water is in one part or another. Without a drawdown, none was sold beforehand and
// no part is below zero.
pub spec fn Fate.adds_up(self, drawdown: Int) -> Bool {
  @missed == @sold_before + @spilled + @riverbed + @sold_during + @sold_later + @still_held
    and @sold_during >= 0
    and if drawdown == 0 {
      @sold_before == 0
        and @spilled >= 0
        and @riverbed >= 0
        and @sold_later >= 0
        and @still_held >= 0
    }
}

pub fn Trial.fate(self, outage: Outage) -> Fate {
  proved require is_held_back(self, outage)
  claim is_fate(result, self, outage, @shut.hours.size) and result.adds_up(outage.drawdown)

  var fate = Fate {
    missed: 0,
    sold_before: 0,
    spilled: 0,
    riverbed: 0,
    sold_during: 0,
    sold_later: 0,
    still_held: 0,
  }

  for hour, dams in @shut.hours {
    invariant is_fate(fate, self, outage, hour) and fate.adds_up(outage.drawdown)

    (shut, normal) = (dams[outage.dam].share, @normal.hours[hour][outage.dam].share)
    if hour < outage.lead_in {
      fate.sold_before += shut.turbines - normal.turbines
    } else if hour < outage.lead_in + outage.hours {
      fate.missed += max(0, normal.turbines - shut.turbines)
      fate.sold_during += max(0, shut.turbines - normal.turbines)
    } else {
      fate.sold_later += shut.turbines - normal.turbines
    }

    fate.spilled += shut.spilled - normal.spilled
    fate.riverbed += shut.riverbed - normal.riverbed
    fate.still_held = shut.stored - normal.stored
  }

  fate
}

// The watt-hours that a cubic meter makes from this dam on down. It leaves each dam through the
// turbines, if there are any that can take water.
pub spec fn yield_from(network: Network, at: Int) -> Int {
  decreases network.dams.size - at
  claim result >= 0

  dam = network.dams.get(at) else return 0
  station = dam.station else return yield_from(network, dam.riverbed.to)
  if station.flow_each == 0 { return yield_from(network, dam.riverbed.to) }
  station.yield.units + yield_from(network, dam.tailrace.to)
}

// What some water at a dam would sell for, if it went through each station from there on down.
pub fn Study.worth(self, dam: Size, water: Int) -> Money {
  claim result.units == water * yield_from(@network, dam) / 1000 * @leftover_price.units

  // Having more water never counts as a loss, nor having less as a gain.
  claim (water < 0 or result >= 0) and (water > 0 or result <= 0)

  var watt_hours = 0, at = dam
  while @network.dams.get(at) is some(next) {
    // What has been passed and what's still ahead make up the whole way down.
    invariant watt_hours + yield_from(@network, at) == yield_from(@network, dam)

    if next.station is some(station) and station.flow_each > 0 {
      watt_hours += station.yield.units
      at = next.tailrace.to
    } else {
      at = next.riverbed.to
    }
  }

  sale(kilowatt_hours(water, watt_hours), @leftover_price)
}
