import ./calendar { Prices }
import ./fate { Fate }
import ./fixtures { start_at, two_dams }
import ./leftover { worth_of }
import ./network { Dam, Network }
import ./outage { Outage }
import ./river { Route }

// The upper station stops for two hours of five. run.tests has the water hour by hour.
fn study() -> Study {
  Study {
    network: two_dams(),
    prices: Prices { weekday: List.filled(24, 2), weekend: List.filled(24, 1) },
    outage: Outage { dam: 0, turbines: 2, hours: 2 },
    hours: 5,
    leftover_price: 1,
  }
}

test "a shutdown is priced across the whole river" {
  found = outcome(study(), start_at("2027-03-01", 0))
  [upper, lower] = found.taken.dams[..] else panic("there are two dams")

  // The upper turbines take 129,600 m³ in place of 162,000, and the lower 115,200 for 180,000.
  expect upper.lost() == 64_800 and lower.lost() == 64_800
  expect upper.extra_spill() == 14_800 and lower.extra_spill() == 36_400

  // What's left in the upper pond has both stations ahead of it, and the rest has only the lower.
  expect upper.extra_leftover() == 17_600 and upper.worth == 26_400
  expect lower.extra_leftover() == 10_800 and lower.worth == 5_400
  expect found.taken.cost == 97_800
}

test "spilled water is told apart from water that's held for later" {
  expect outcome(study(), start_at("2027-03-01", 0)).taken.fate == Fate {
    missed: 64_800,
    sold_before: 0,
    spilled: 14_800,
    riverbed: 0,
    sold_during: 0,
    sold_later: 32_400,
    still_held: 17_600,
  }
}

test "the cheapest date is first, and a tie goes to the earlier" {
  (monday, tuesday) = (start_at("2027-03-01", 9), start_at("2027-03-02", 0))
  saturday = start_at("2027-03-06", 0)
  ranked = rank(study(), [tuesday, saturday, monday])
  expect ranked.map(it => it.start) == [saturday, monday, tuesday]
  expect ranked.map(it => it.taken.cost) == [33_000, 97_800, 97_800]
  expect rank(study(), []).is_empty()
}

test "leftover water is valued along the turbines' way down, and past a pond with no station" {
  [top, bottom] = two_dams().dams[..] else panic("there are two dams")
  (middle, last, away) =
    (Route { to: 1, hours: 0 }, Route { to: 2, hours: 0 }, Route { to: 3, hours: 0 })
  dams: List<Dam> = [
    Dam { ..top, tailrace: middle, riverbed: away },
    Dam { ..top, station: none, tailrace: away, riverbed: last },
    Dam { ..bottom, tailrace: away, riverbed: away },
  ]
  three = Study { ..study(), network: Network { streams: [], dams } }
  expect [worth_of(three, 0, 1000), worth_of(three, 1, 1000), worth_of(three, 2, 1000)]
    == [1500, 500, 500]
}
