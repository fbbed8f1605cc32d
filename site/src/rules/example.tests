// The owner's cases, each of which changes a few of the example's figures.
import ./plan { LeadIn, ShutdownHours }
import ./ranking { Outcome, outcome, rank }
import ./trial { Study }
import ./units { TurbineCount }

pub fn studied(plan: Plan) -> Study { plan.study() else panic("a pond feeds the chosen station") }

// The ranked dates, each with what's said of it.
pub fn report(plan: Plan, say: fn(Outcome) -> Text) -> List<Text> {
  rank(studied(plan), plan.starts).map(it => "{it.start.day} {say(it)}")
}

pub fn standing(found: Outcome) -> Text {
  "{found.cost} {if found.is_final { "final" } else { "estimate" }}"
}

test "two dates are estimates, until the water is followed for long enough" {
  var plan = three_dams()
  (days, march, february) = each(
    (2, "10085350.20 estimate", "16423302.80 estimate"),
    (7, "10574430.00 final", "19599949.80 estimate"),
    (30, "10574430.00 final", "22455528.00 final"),
  )

  plan.shutdown.days_after = days
  expect report(plan, standing) == [
    "2027-03-13 {march}",
    "2027-12-11 12532452.40 final",
    "2027-04-17 13644468.40 final",
    "2027-02-16 {february}",
    "2027-07-13 47018710.80 final",
  ]
}

test "an estimate is still one when leftover water sells at nothing" {
  var plan = three_dams()
  plan.shutdown.leftover_price = 0
  expect rank(studied(plan), plan.starts).filter(it => not it.is_final).map(it => it.start)
    == [start(3, 13, 6), start(2, 16, 6)]
}

test "the same leftover water makes an estimate if it arrives in different hours" {
  var plan = three_dams()
  plan.shutdown = Shutdown { ..plan.shutdown, hours: 3, days_after: 0 }
  found = outcome(studied(plan), start(7, 13, 6))
  expect standing(found) == "3172608.00 estimate" and found.dams.all(it => it.extra_leftover() == 0)
  plan.shutdown.days_after = 1
  expect standing(outcome(studied(plan), start(7, 13, 6))) == "3933162.00 final"
}

// In July the last pond is full either way, and its spillway is an hour slower than its station.
test "water that's past the last pond doesn't make an estimate" {
  var plan = three_dams()
  pema = plan.diagram.all(:station)[2].id
  plan.shutdown = Shutdown { ..plan.shutdown, station: pema, days_after: 0 }
  trial = studied(plan).try_date(start(7, 13, 6), 0)
  expect trial.normal.accounts[36].traveling != trial.shut.accounts[36].traveling
  expect trial.has_settled()
}

// The example, with other reserves at the dams that are named.
pub fn reserving(reserves: [(Text, Flow)]) -> Plan {
  var plan = three_dams()
  for (dam, reserve) in reserves {
    id = plan.diagram.places.first_where(it => it.name == "{dam} Pond")?.id else panic("it's a dam")
    plan.diagram.change(id, place => if edit place.works is :pond(it) { it.reserve = reserve })
  }

  plan
}

// The plan, with runs that begin so many hours before the turbines stop.
pub fn led_in(plan: Plan, lead_in: LeadIn) -> Plan {
  Plan { ..plan, shutdown: Shutdown { ..plan.shutdown, lead_in } }
}

// The example, with so many of Gangri's turbines stopped for so many hours.
pub fn stopping(turbines: TurbineCount, hours: ShutdownHours) -> Plan {
  plan = three_dams()
  Plan { ..plan, shutdown: Shutdown { ..plan.shutdown, turbines, hours } }
}

// Three of Dorji's turbines stop for 8 hours, after a lead-in of 48.
pub fn short_stop_at_dorji(days_after: Int) -> Plan {
  plan = three_dams()
  station = plan.diagram.all(:station)[1].id
  Plan {
    ..plan,
    shutdown: Shutdown { ..plan.shutdown, station, turbines: 3, hours: 8, days_after, lead_in: 48 },
  }
}

fn shortfalls(found: Outcome) -> Text {
  dams = found.dams.map(it => "{it.normal.shortfall} to {it.shut.shortfall}")
  dams.join(", ") + if found.is_flagged() { ", flagged" } else { "" }
}

test "the example leaves no riverbed short" {
  expect report(three_dams(), shortfalls).count(it => it.ends_with(" 0 to 0, 0 to 0, 0 to 0")) == 5
}

test "a shutdown that leaves a riverbed below it shorter is flagged" {
  expect report(reserving([("Dorji", 15)]), shortfalls) == [
    "2027-03-13 0 to 0, 0 to 113400, 0 to 0, flagged",
    "2027-12-11 0 to 0, 0 to 5400, 0 to 0, flagged",
    "2027-02-16 0 to 0, 12600 to 212600, 0 to 0, flagged",
    "2027-04-17 0 to 0, 0 to 3600, 0 to 0, flagged",
    "2027-07-13 0 to 0, 0 to 0, 0 to 0",
  ]
}

test "a shortfall that shrinks isn't flagged, and doesn't hide one that grows" {
  february = start(2, 16, 6)
  expect shortfalls(outcome(studied(reserving([("Gangri", 40)])), february))
    == "2851200 to 2126400, 0 to 0, 0 to 0"
  both = outcome(studied(reserving([("Gangri", 40), ("Pema", 15)])), february)
  expect shortfalls(both) == "2851200 to 2126400, 0 to 0, 415800 to 435600, flagged"
  river = both.whole_river()
  expect (river.normal.shortfall, river.shut.shortfall) == (3_267_000, 2_562_000)
}
