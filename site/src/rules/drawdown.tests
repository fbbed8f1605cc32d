// The owner's cases for choosing a drawdown, and the ties that they don't reach.
import ./choice { Effect, choices }
import ./example { three_dams }
import ./fate { Fate }
import ./fixtures { report, short_stop_at_dorji, standing, start_at, studied, varied }
import ./plan { Plan }
import ./ranking { Outcome, outcome }
import ./totals { Totals }
import ./units { Money }

fn on(plan: Plan, day: Str) -> Outcome { outcome(studied(plan), start_at(day, 6)) }

fn taken_on(plan: Plan, day: Str) -> Choice { on(plan, day).taken }

fn forced(plan: Plan, day: Str, drawdown: Int) -> Choice {
  choices(studied(plan), start_at(day, 6))[drawdown / 3]
}

fn summary(found: Outcome) -> Text { "{found.taken.drawdown} hours, {standing(found)}" }

test "with a lead-in of 48 hours, each of the example's dates takes its own drawdown" {
  expect report(
    varied(three_dams(), lead_in: 48),
    it => "{summary(it)}, saves {it.saving}, {it.taken.is_flagged()}",
  )
    == [
      "2027-03-13 3 hours, 6955824.80 estimate, saves 1480789.00, false",
      "2027-12-11 9 hours, 9734382.60 final, saves 5303080.20, false",
      "2027-04-17 15 hours, 10161436.20 final, saves 7180739.40, false",
      "2027-02-16 3 hours, 12072658.80 estimate, saves 2613676.80, false",
      "2027-07-13 0 hours, 46989849.60 final, saves 0.00, false",
    ]
}

test "a cheaper drawdown isn't allowed if it spills no less than a shorter one" {
  plan = varied(three_dams(), lead_in: 48)
  (found, longer) = (taken_on(plan, "2027-12-11"), forced(plan, "2027-12-11", 18))
  expect found.stored_at_stop == 0
    and found.fate == Fate {
      missed: 4_613_400,
      sold_before: 2_668_800,
      spilled: 1_730_400,
      riverbed: 0,
      sold_during: 0,
      sold_later: 214_200,
      still_held: 0,
    }

  expect longer.cost == 5_615_892.60 and longer.dams[0].shut.spilled == found.dams[0].shut.spilled
}

test "the choices go up by 3 hours, as far as the lead-in" {
  (two, seventeen) = (varied(three_dams(), lead_in: 2), varied(three_dams(), lead_in: 17))
  expect choices(studied(two), start_at("2027-03-13", 6)).map(it => (it.drawdown, it.cost))
    == [(0, 10_784_882.20)]
  april = taken_on(seventeen, "2027-04-17")
  expect april.drawdown == 6 and april.cost == 10_935_750
  july = choices(studied(seventeen), start_at("2027-07-13", 6))
  expect july.map(it => it.drawdown) == [0, 3, 6, 9, 12, 15]
  expect july.all(it => it.cost == 46_989_849.60)
    and taken_on(seventeen, "2027-07-13").drawdown == 0
}

test "a cheaper drawdown isn't allowed if it leaves a riverbed with less" {
  plan = varied(three_dams(), lead_in: 48, reserves: [("Dorji", 15)])
  (march, three) = (on(plan, "2027-03-13"), forced(plan, "2027-03-13", 3))
  expect march.taken.drawdown == 0
    and march.taken.cost == 6_829_128
    and march.saving == 0
    and march.taken.is_flagged()
  expect three.cost == 3_425_156.60
  expect (march.taken.dams[1].shut.shortfall, three.dams[1].shut.shortfall) == (126_000, 226_800)

  (december, six) = (taken_on(plan, "2027-12-11"), forced(plan, "2027-12-11", 6))
  expect december.drawdown == 3 and december.cost == 13_052_990 and not december.is_flagged()
  expect six.cost < december.cost and six.dams[1].shut.shortfall == 12_600
}

test "a drawdown gets no credit for water that would have spilled anyway" {
  plan = varied(three_dams(), station: "Dorji Station", turbines: 1, hours: 8, lead_in: 48)
  october = taken_on(plan, "2027-10-09")
  expect october.drawdown == 0 and october.cost == 2_943_720
  expect forced(plan, "2027-10-09", 45).cost == -5_075_360.80
}

test "an hour of less spill before the stop isn't made up for by more spill later" {
  longest = forced(varied(three_dams(), lead_in: 48), "2027-07-13", 48)
  expect longest.cost == 44_874_777.60 and longest.fate.spilled > 0 and longest.cuts_normal_spill
}

// The runs begin at 03:00, so the hour from 07:00 is their fifth.
test "an hour of less spill during the stop rules a drawdown out too" {
  plan = varied(three_dams(), turbines: 4, hours: 2, lead_in: 3, days_after: 1)
  (june, three) = (on(plan, "2027-06-12"), forced(plan, "2027-06-12", 3))
  expect june.taken.drawdown == 0 and june.taken.cost == 3_266_427.60
  expect three.stored_at_stop == 1_594_200 and three.cost == -146_458.80

  trial = studied(plan).try_date(june.start, 3)
  expect [trial.normal, trial.shut].map(run => run.hours[4][0].share.spilled) == [131_400, 0]
}

test "a drawdown that leaves an earlier spill alone is allowed" {
  plan = varied(three_dams(), turbines: 4, hours: 4, lead_in: 48)
  november = on(plan, "2027-11-01")
  expect november.taken.dams[0].normal.spilled > 0
  expect november.taken.drawdown == 6
    and november.taken.cost == 2_359_017
    and november.saving == 1_835_134.20
  expect november.taken.stored_at_stop == 2_481_600
  expect forced(plan, "2027-11-01", 45).cost == -537_341.40
}

test "a drawdown may spare a spill lower down" {
  may = taken_on(varied(three_dams(), turbines: 4, hours: 4, lead_in: 12), "2027-05-08")
  expect may.drawdown == 3 and may.cost == -1_053_143.40
  expect (may.dams[0].extra_spill(), may.dams[2].extra_spill()) == (0, -15_800)
}

test "a cost is an estimate until every choice has settled" {
  expect forced(short_stop_at_dorji(1), "2027-02-16", 0).has_settled
  expect [1, 2, 7].map(days => summary(on(short_stop_at_dorji(days), "2027-02-16")))
    == ["0 hours, 2276089.20 estimate", "3 hours, 2180059.20 estimate", "3 hours, 1861082.40 final"]
}

test "with a drawdown, parts of the missed water may be below zero" {
  expect taken_on(short_stop_at_dorji(2), "2027-02-16").fate == Fate {
    missed: 604_800,
    sold_before: 1_209_600,
    spilled: 0,
    riverbed: 0,
    sold_during: 0,
    sold_later: -291_600,
    still_held: -313_200,
  }
}

test "a drawdown may begin in an earlier month, or before the earliest date" {
  study = studied(varied(three_dams(), lead_in: 48))
  (may, first) =
    (outcome(study, start_at("2027-05-01", 6)), outcome(study, start_at("2000-01-01", 0)))
  expect may.taken.drawdown == 18 and may.taken.cost == 13_513_937.40
  expect first.taken.drawdown == 12 and first.taken.cost == 4_887_194.40
}

// Each choice at one dam has its cost, its spill and its shortfall. The one at `cutting` has an
// hour in which it spills less than the run without the shutdown.
fn best_of(figures: [(Int, Int, Int)], cutting: Int? = none) -> Int {
  found = taken_on(three_dams(), "2027-03-13")
  best_choice(
    List.filled_by(figures.size, at => {
      (cost, spilled, shortfall) = figures[at]
      shut = Totals { earnings: 0, spilled, leftover: 0, shortfall }
      dams: List<Effect> = [Effect { ..found.dams[0], normal: shut, shut, worth: 0 }]
      Choice { ..found, cost: Money.units(cost), dams, cuts_normal_spill: cutting == at }
    }),
    0,
  )
}

test "a tie goes to the shorter choice, and a dearer one is never taken" {
  expect best_of([(9, 5, 0), (7, 4, 0), (7, 3, 0)]) == 1
  expect best_of([(9, 5, 0), (9, 4, 0), (10, 3, 0)]) == 0
}

test "a choice has to spill less than a shorter one that isn't allowed" {
  expect best_of([(9, 5, 0), (8, 2, 1), (7, 3, 0)]) == 0
  expect best_of([(9, 5, 1), (8, 2, 0), (7, 1, 1)]) == 2
  expect best_of([(9, 5, 0), (8, 2, 0), (7, 3, 0)], cutting: 1) == 0
  expect best_of([(9, 5, 0), (6, 2, 0), (7, 1, 0)], cutting: 1) == 2
}
