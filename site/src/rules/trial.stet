// One proposed date, tried with and without the shutdown.
import ./calendar { Prices, Start, is_calendar }
import ./network { Dam, Network }
import ./outage { Outage, no_outage }
import ./run { Conditions, Run, follow, is_sound_run, keeps_rules }
import ./travel { arriving, is_on_time, share_in }
import ./units { Price, hourly }
import ./works { Pond }

part proofs/trial

// All that the proposed dates have in common.
pub data Study {
  network: Network,
  prices: Prices,
  outage: Outage,
  // How long the water is followed, from the lead-in's first hour.
  hours: Size,
  // What leftover water is expected to sell for.
  leftover_price: Price,
} where outage.dam < network.dams.size and 0 < outage.hours <= hours - outage.lead_in

pub data Trial { conditions: List<Conditions>, normal: Run, shut: Run }

pub fn Study.stopped_dam(self) -> read Dam { @network.dams[@outage.dam] }

pub fn Study.outage_with(self, drawdown: Size) -> Outage { Outage { ..@outage, drawdown } }

// Whatever the date, both runs begin with the storage that was entered, and have the same hours,
// flows and prices. They differ only in the outage and its drawdown.
pub spec fn is_fair(trial: Trial, study: Study, start: Start, drawdown: Size) -> Bool {
  trial.conditions.size == study.hours
    and is_calendar(trial.conditions, study.prices, start, study.outage.lead_in)
    and is_run_of(trial.normal, study.network, trial.conditions, no_outage)
    and is_run_of(trial.shut, study.network, trial.conditions, Outage { ..study.outage, drawdown })
}

pub spec fn is_run_of(
  run: Run,
  network: Network,
  conditions: [Conditions],
  outage: Outage,
) -> Bool {
  is_sound_run(run, network, conditions, outage)
    and is_on_time(run, network, conditions)
    and travel.lists_what_is_due(run, network, conditions)
    and run.accounts[0].stored.size == network.dams.size
    and every at, dam in network.dams { run.accounts[0].stored[at] == dam.pond.starting }
}

pub fn Study.try_date(self, start: Start, drawdown: Size) -> Trial {
  claim is_fair(result, self, start, drawdown)

  conditions = calendar.conditions(@prices, start, @hours, lead_in: @outage.lead_in)
  normal = follow(@network, conditions, no_outage)
  shut = follow(@network, conditions, @outage_with(drawdown))
  Trial { conditions, normal, shut }
}

// The same date with another drawdown, which needs no new run without the shutdown.
pub fn Study.try_again(self, edit trial: Trial, drawdown: Size) {
  trial.shut = follow(@network, trial.conditions, @outage_with(drawdown))
}

pub spec type Use = riverbed | turbines | spilled | stored

// How much more of a dam's water went to one use in an hour, because of the shutdown.
pub spec fn extra(trial: Trial, dam: Int, hour: Int, use: Use) -> Int {
  (shut, normal) = (share_in(trial.shut, dam, hour), share_in(trial.normal, dam, hour))
  match use {
    :riverbed => shut.riverbed - normal.riverbed
    :turbines => shut.turbines - normal.turbines
    :spilled => shut.spilled - normal.spilled
    :stored => shut.stored - normal.stored
  }
}

// No station takes its pond below the lowest level, on any date and with any drawdown.
pub proof fn no_station_draws_too_low(trial: Trial, study: Study, start: Start, drawdown: Size) {
  require is_fair(trial, study, start, drawdown)
  claim every at, dam in study.network.dams, hour in 0..study.hours {
    only_riverbed_draws_low(trial.normal, at, dam.pond, hour)
      and only_riverbed_draws_low(trial.shut, at, dam.pond, hour)
  }
}

// A pond that ends an hour below its lowest level has lost no more than its riverbed's reserve.
spec fn only_riverbed_draws_low(run: Run, at: Int, pond: Pond, hour: Int) -> Bool {
  done = run.hours.get(hour)?.get(at) else return false
  before = run.accounts.get(hour)?.stored.get(at) else return false
  after = run.accounts.get(hour + 1)?.stored.get(at) else return false
  after >= pond.lowest_level
    or (done.share.turbines == 0 and after >= before + done.arrived - hourly(pond.reserve))
}
