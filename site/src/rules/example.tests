// The owner's cases, each of which changes a few of the example's figures.
import ./fate { Fate }
import ./fixtures { report, standing, studied, varied, with_pond }
import ./ranking { Outcome, outcome, rank }
import ./settling { has_settled }

test "two dates are estimates, until the water is followed for long enough" {
  var plan = three_dams()
  (days, march, february) = each(
    (2, "10085350.20 estimate", "16423302.80 estimate"),
    (7, "10574430.00 final", "19599949.80 estimate"),
    (30, "10574430.00 final", "22455528.00 final"),
  )

  plan.shutdown.days_after = days
  expect report(plan, standing) == [
    "2027-03-13 {march}",
    "2027-12-11 12532452.40 final",
    "2027-04-17 13644468.40 final",
    "2027-02-16 {february}",
    "2027-07-13 47018710.80 final",
  ]
}

test "an estimate is still one when leftover water sells at nothing" {
  var plan = three_dams()
  plan.shutdown.leftover_price = 0
  expect rank(studied(plan), plan.starts).filter(it => not it.is_final).map(it => it.start)
    == [start(3, 13, 6), start(2, 16, 6)]
}

test "the same leftover water makes an estimate if it arrives in different hours" {
  var plan = three_dams()
  plan.shutdown = Shutdown { ..plan.shutdown, hours: 3, days_after: 0 }
  found = outcome(studied(plan), start(7, 13, 6))
  expect standing(found) == "3172608.00 estimate"
    and found.taken.dams.all(it => it.extra_leftover() == 0)
  plan.shutdown.days_after = 1
  expect standing(outcome(studied(plan), start(7, 13, 6))) == "3933162.00 final"
}

// In July the last pond is full either way, and its spillway is an hour slower than its station.
test "water that's past the last pond doesn't make an estimate" {
  plan = varied(three_dams(), station: "Pema Station", days_after: 0)
  trial = studied(plan).try_date(start(7, 13, 6), 0)
  expect trial.normal.accounts[36].traveling != trial.shut.accounts[36].traveling
  expect has_settled(trial)
}

fn shortfalls(found: Outcome) -> Text {
  dams = found.taken.dams.map(it => "{it.normal.shortfall} to {it.shut.shortfall}")
  dams.join(", ") + if found.taken.is_flagged() { ", flagged" } else { "" }
}

test "the example leaves no riverbed short" {
  expect report(three_dams(), shortfalls).count(it => it.ends_with(" 0 to 0, 0 to 0, 0 to 0")) == 5
}

test "a shutdown that leaves a riverbed below it shorter is flagged" {
  expect report(varied(three_dams(), reserves: [("Dorji", 15)]), shortfalls) == [
    "2027-03-13 0 to 0, 0 to 113400, 0 to 0, flagged",
    "2027-12-11 0 to 0, 0 to 5400, 0 to 0, flagged",
    "2027-02-16 0 to 0, 12600 to 212600, 0 to 0, flagged",
    "2027-04-17 0 to 0, 0 to 3600, 0 to 0, flagged",
    "2027-07-13 0 to 0, 0 to 0, 0 to 0",
  ]
}

test "a shortfall that shrinks isn't flagged, and doesn't hide one that grows" {
  february = start(2, 16, 6)
  expect shortfalls(outcome(studied(varied(three_dams(), reserves: [("Gangri", 40)])), february))
    == "2851200 to 2126400, 0 to 0, 0 to 0"
  both = outcome(studied(varied(three_dams(), reserves: [("Gangri", 40), ("Pema", 15)])), february)
  expect shortfalls(both) == "2851200 to 2126400, 0 to 0, 415800 to 435600, flagged"
  river = both.taken.whole_river()
  expect (river.normal.shortfall, river.shut.shortfall) == (3_267_000, 2_562_000)
}

test "Gangri's lowest level changes what February costs" {
  expect report(varied(three_dams(), levels: [("Gangri", 600_000)]), it => "{it.taken.cost}") == [
    "2027-03-13 10085350.20",
    "2027-12-11 12532452.40",
    "2027-04-17 13644468.40",
    "2027-02-16 15589805.60",
    "2027-07-13 47018710.80",
  ]
  higher = varied(three_dams(), levels: [("Gangri", 1_200_000)])
  expect outcome(studied(higher), start(2, 16, 6)).taken.cost == 13_842_562.60
}

// The run begins at 06:00, so its hour 14 is the one from 20:00.
test "at a good price a pond is drawn down to its lowest level, and no further" {
  run = studied(varied(three_dams(), levels: [("Gangri", 600_000)]))
    .try_date(start(2, 16, 6), 0).normal
  expect run.accounts[14..17].map(it => it.stored[0]) == [757_200, 600_000, 600_000]
  expect run.hours[14..16].map(dams => dams[0].share.turbines) == [249_000, 91_800]
  expect (run.accounts[0].stored.sum(), run.accounts[0].traveling.sum()) == (2_300_000, 1_242_000)
}

test "a drawdown stops at the lowest level" {
  plan = varied(three_dams(), lead_in: 48, levels: [("Gangri", 600_000)])
  expect report(plan, it => "{standing(it)}, {it.taken.drawdown} hours save {it.saving}") == [
    "2027-03-13 8215741.00 estimate, 3 hours save 2300646.60",
    "2027-12-11 11532844.60 final, 6 hours save 3504618.20",
    "2027-02-16 12420915.60 estimate, 3 hours save 2273534.40",
    "2027-04-17 13122837.00 final, 9 hours save 4219338.60",
    "2027-07-13 46989849.60 final, 0 hours save 0.00",
  ]

  ranked = rank(studied(plan), plan.starts)
  expect ranked[..4].all(it => it.taken.stored_at_stop == 600_000)
  expect ranked[1].taken.fate == Fate {
    missed: 4_613_400,
    sold_before: 2_068_800,
    spilled: 2_330_400,
    riverbed: 0,
    sold_during: 0,
    sold_later: 214_200,
    still_held: 0,
  }
}

test "a lowest level counts at a dam that isn't stopped" {
  study = studied(varied(three_dams(), levels: [("Dorji", 400_000), ("Pema", 200_000)]))
  expect outcome(study, start(3, 13, 6)).taken.cost == 11_779_691.00
  expect outcome(study, start(12, 11, 6)).taken.cost == 14_116_014.20
}

test "a pond whose lowest level is its capacity has no drawdown, and spills all that's missed" {
  full = with_pond(three_dams(), "Gangri Pond", it => it.starting = 3_000_000)
  plan = varied(full, lead_in: 48, levels: [("Gangri", 3_000_000)])
  ranked = rank(studied(plan), plan.starts)
  expect ranked.all(it => it.taken.drawdown == 0)
  expect ranked[0].start == start(3, 13, 6) and standing(ranked[0]) == "10054841.00 final"
  expect (ranked[0].taken.fate.missed, ranked[0].taken.fate.spilled) == (3_564_000, 3_564_000)
}

// In February Gangri gets 29 m³/s, and so its reserve takes 39,600 m³ an hour from the pond, until
// that's empty. The only leftover water is then what's in its two tributaries.
test "a riverbed gets the water below the lowest level, and the station gets none of it" {
  plan = varied(three_dams(), reserves: [("Gangri", 40)], levels: [("Gangri", 1_200_000)])
  gangri = outcome(studied(plan), start(2, 16, 6)).taken.dams[0].normal
  expect (gangri.shortfall, gangri.leftover) == (84 * 39_600 - 1_200_000, 277_200)
  expect gangri.earnings == 0
}
