// What one run comes to at one dam.
import ./run { Run }
import ./units { Flow, Money, hourly }

// One dam's figures over a whole run. Its leftover water is in the pond, or on the way there. Its
// shortfall is what its riverbed was owed and didn't get.
pub data Totals { earnings: Money, spilled: Int, leftover: Int, shortfall: Int }

pub spec fn are_totals(found: Totals, run: Run, dam: Int) -> Bool {
  closing = run.accounts.last() else return false
  found.earnings.units == run.hours.sum(dams => dams.get(dam)?.earnings.units else 0)
    and found.spilled == run.hours.sum(dams => dams.get(dam)?.share.spilled else 0)
    and closing.stored.get(dam) is some(stored)
    and closing.traveling.get(dam) is some(traveling)
    and found.leftover == stored + traveling
}

// All that a dam's riverbed got of its reserve in a run.
pub spec fn riverbed_water(run: Run, dam: Int) -> Int {
  run.hours.sum(dams => dams.get(dam)?.share.riverbed else 0)
}

pub fn totals_of(run: Run, dam: Size, reserve: Flow) -> Totals {
  claim if run.accounts.size == run.hours.size + 1 { are_totals(result, run, dam) }
  claim result.shortfall == hourly(reserve) * run.hours.size - riverbed_water(run, dam)

  closing = run.accounts[run.hours.size]
  Totals {
    earnings: run.hours.sum(dams => dams[dam].earnings),
    spilled: run.hours.sum(dams => dams[dam].share.spilled),
    leftover: closing.stored[dam] + closing.traveling[dam],
    shortfall: hourly(reserve) * run.hours.size - run.hours.sum(dams => dams[dam].share.riverbed),
  }
}
