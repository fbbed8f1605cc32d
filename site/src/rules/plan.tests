// Generated plans are checked against a slow model, from the diagram to the ranking.
import ./choice { choices }
import ./diagram { Point, Works }
import ./dryness { Dryness }
import ./example { blank, three_dams }
import ./fate { Fate, fate_of }
import ./fixtures { largest_plan, start_at, studied, varied, with_pond }
import ./model { Model, Step, decide }
import ./ranking { outcome, rank }
import ./sketches { sketched, some_drawdown }
import ./totals { Totals }
import ./units { Money, hourly }
import ./works { Pond }

fn ids(plan: Plan, is_wanted: fn(Works) -> Bool) -> List<Int> {
  plan.diagram.places.filter(place => is_wanted(place.works)).map(place => Int(place.id))
}

test "every hour's water and earnings are what the slow model says" (seed: Int) {
  plan = sketched(seed)
  study = studied(plan)
  ponds = study.network.dams.map(dam => dam.id)
  expect ponds.sorted() == ids(plan, works => works is :pond(_)).sorted()

  drawdown = some_drawdown(plan, seed)
  trial = study.try_date(plan.starts[0], drawdown)
  for (run, is_shut) in [(trial.normal, false), (trial.shut, true)] {
    model = Model(plan, plan.starts[0], is_shut, drawdown: drawdown)
    for at, pond in ponds {
      expect model.steps(pond) == run.hours.map(dams => Step {
        arrived: dams[at].arrived,
        riverbed: dams[at].share.riverbed,
        turbines: dams[at].share.turbines,
        spilled: dams[at].share.spilled,
        stored: dams[at].share.stored,
        energy: dams[at].energy,
        chhertum: dams[at].earnings.units,
      })
    }

    // The accounts are proved to balance, so this settles what has gone downstream too.
    outlets = ids(plan, works => works is :outlet)
    for hour in [0, 1, plan.shutdown.lead_in + plan.shutdown.hours, model.hours()] {
      expect run.accounts[hour].traveling.map(water => Int(water))
        == ponds.map(pond => model.traveling(pond, hour))
          + [outlets.sum(outlet => model.traveling(outlet, hour))]
    }
  }
}

fn Model.totals(self, pond: Int) -> Totals {
  Totals {
    earnings: Money.units(@steps(pond).sum(step => step.chhertum)),
    spilled: @steps(pond).sum(step => step.spilled),
    leftover: @leftover(pond),
    shortfall: @shortfall(pond),
  }
}

test "the drawdowns, the leftover's worth, the costs and their order are what the slow model says" (
  seed: Int,
) {
  plan = sketched(seed)
  study = studied(plan)
  ranked = rank(study, plan.starts)
  var costs = List<(Int, Text, Int)>()
  for start in plan.starts {
    found = ranked.first_where(it => it.start == start) else panic("every date is ranked")
    decided = decide(plan, start)
    (normal, shut) = (decided.normal, decided.shut)
    expect (Int(found.taken.drawdown), found.saving.units) == (shut.drawdown, decided.saving)
    for at, dam in study.network.dams {
      (before, after) = (normal.totals(dam.id), shut.totals(dam.id))
      expect (found.taken.dams[at].normal, found.taken.dams[at].shut) == (before, after)
      expect found.taken.dams[at].worth.units == shut.extra_worth(normal, dam.id)
    }

    costs.push((decided.cost, "{start.day}", start.hour))
  }

  expect ranked.map(it => (it.taken.cost.units, "{it.start.day}", Int(it.start.hour)))
    == costs.sorted()
}

// Few generated rivers take a drawdown at a dam that also spills without the shutdown.
test "as the monsoon ends, the example takes the slow model's drawdown" {
  plan = varied(three_dams(), turbines: each(1, 4), hours: each(4, 12), lead_in: 48)
  start = start_at("2027-11-01", each(0, 6, 12))
  (found, decided) = (outcome(studied(plan), start), decide(plan, start))
  expect found.taken.dams[0].normal.spilled > 0
  expect (Int(found.taken.drawdown), found.taken.cost.units)
    == (decided.shut.drawdown, decided.cost)
}

test "the missed water is all sold, spilled, held or given to the riverbed, and none counts twice" (
  seed: Int,
) {
  plan = sketched(seed)
  (study, start, drawdown) = (studied(plan), plan.starts[0], each(0, some_drawdown(plan, seed)))
  fate = fate_of(study.try_date(start, drawdown), study.outage_with(drawdown))
  parts = [
    fate.sold_before,
    fate.spilled,
    fate.riverbed,
    fate.sold_during,
    fate.sold_later,
    fate.still_held,
  ]
  expect parts.sum() == fate.missed and (drawdown > 0 or parts.all(part => part >= 0))

  normal = Model(plan, start, false).stopped_dam()
  shut = Model(plan, start, true, drawdown: drawdown).stopped_dam()
  (stop, back) = (plan.shutdown.lead_in, plan.shutdown.lead_in + plan.shutdown.hours)
  extras = List.filled_by(back - stop, at => shut[stop + at].turbines - normal[stop + at].turbines)
  expect fate == Fate {
    missed: -extras.filter(it => it < 0).sum(),
    sold_before: shut[..stop].sum(it => it.turbines) - normal[..stop].sum(it => it.turbines),
    spilled: shut.sum(it => it.spilled) - normal.sum(it => it.spilled),
    riverbed: shut.sum(it => it.riverbed) - normal.sum(it => it.riverbed),
    sold_during: extras.filter(it => it > 0).sum(),
    sold_later: shut[back..].sum(it => it.turbines) - normal[back..].sum(it => it.turbines),
    still_held: shut[shut.size - 1].stored - normal[normal.size - 1].stored,
  }
}

// This goes by the pond and the money, and not by the rule for what's missed.
test "no more water waits than the station went without, and with none there's no cost" (
  seed: Int,
) {
  plan = sketched(seed)
  for found in rank(studied(plan), plan.starts) {
    normal = Model(plan, found.start, false).stopped_dam()
    shut = Model(plan, found.start, true, drawdown: found.taken.drawdown).stopped_dam()
    for hour, step in shut[..plan.shutdown.lead_in + plan.shutdown.hours] {
      expect step.stored - normal[hour].stored <= found.taken.fate.missed
    }

    if found.taken.fate.missed == 0 { expect found.taken.cost == 0 and shut == normal }
  }
}

test "a cost is final just when the slow model's runs all end alike" (seed: Int) {
  plan = sketched(seed)
  expect outcome(studied(plan), plan.starts[0]).is_final == decide(plan, plan.starts[0]).is_final
}

test "a final cost and its drawdown are the same when the water is followed longer" (
  seed: Int,
  more: u8,
) {
  plan = sketched(seed)
  study = studied(plan)
  for found in rank(study, plan.starts).filter(it => it.is_final) {
    later = outcome(Study { ..study, hours: study.hours + 1 + more }, found.start)
    expect later.is_final
      and later.taken.cost == found.taken.cost
      and later.taken.drawdown == found.taken.drawdown
  }
}

fn expect_models_riverbeds(plan: Plan) {
  for found in rank(studied(plan), plan.starts) {
    decided = decide(plan, found.start)
    losses = studied(plan).network.dams.map(dam => decided.riverbed_losses(dam.id))
    expect found.taken.is_flagged() == losses.any(it => not it.is_empty())
    expect found.taken.dams.map(dam => dam.dryness)
      == losses.map(it => Dryness { hours: it.size, water: it.sum() })
  }
}

test "a date is flagged just when some riverbed gets less in some hour of the slow model" (
  seed: Int,
) {
  expect_models_riverbeds(sketched(seed))
}

// Few generated riverbeds make up all that they lose.
test "with larger reserves, the example's riverbeds are as dry as the slow model's" {
  plan = varied(three_dams(), reserves: [
    ("Gangri", each(4, 40)), ("Dorji", each(4, 15, 30)), ("Pema", each(5, 15)),
  ])
  expect_models_riverbeds(varied(plan, lead_in: each(0, 6)))
}

test "stopping no turbines costs nothing, and takes no drawdown" (seed: Int) {
  plan = sketched(seed)
  study = studied(plan)
  idle = Study { ..study, outage: Outage { ..study.outage, turbines: 0 } }
  for found in rank(idle, plan.starts) {
    expect found.taken.cost == 0 and found.saving == 0 and found.taken.drawdown == 0
  }
}

// These two go by the model's water alone, and not by its rule for choosing.
test "in no hour does a date spill less at the stopped dam than it would have anyway" (seed: Int) {
  plan = sketched(seed)
  for found in rank(studied(plan), plan.starts) {
    normal = Model(plan, found.start, false).stopped_dam()
    shut = Model(plan, found.start, true, drawdown: found.taken.drawdown).stopped_dam()
    for hour, step in shut { expect step.spilled >= normal[hour].spilled }
    expect found.taken.fate.spilled >= 0
  }
}

test "a drawdown that's asked for leaves the pond lower as the turbines stop" (seed: Int) {
  plan = sketched(seed)
  for found in rank(studied(plan), plan.starts).filter(it => it.taken.drawdown > 0) {
    plain = Model(plan, found.start, true).stopped_dam()
    expect found.taken.stored_at_stop < plain[plan.shutdown.lead_in - 1].stored
  }
}

// These two go by the water that was run, and not by the model, which has the same rule.
test "no station takes its pond below the lowest level" (seed: Int) {
  plan = sketched(seed)
  study = studied(plan)
  trial = study.try_date(plan.starts[0], some_drawdown(plan, seed))
  for dams in trial.normal.hours + trial.shut.hours {
    for at, dam in study.network.dams {
      if dams[at].share.stored < dam.pond.lowest_level { expect dams[at].share.turbines == 0 }
    }
  }
}

test "a lowest level keeps no water from a riverbed that's short" (seed: Int) {
  plan = sketched(seed)
  study = studied(plan)
  trial = study.try_date(plan.starts[0], some_drawdown(plan, seed))
  for dams in trial.normal.hours + trial.shut.hours {
    for at, dam in study.network.dams {
      if dams[at].share.stored > 0 { expect dams[at].share.riverbed == hourly(dam.pond.reserve) }
    }
  }
}

fn ranked_costs(plan: Plan) -> List<Money> {
  rank(studied(plan), plan.starts).map(it => it.taken.cost)
}

// This doesn't go by the rule for leftover water, as the claims and the model do.
test "a station that can take no water changes no cost" (seed: Int) {
  plan = sketched(seed)
  for id in ids(plan, works => works is :station(_)) {
    if plan.shutdown.station == id { continue }
    var idle = copy plan, absent = copy plan
    idle.diagram.change(id, place => if edit place.works is :station(it) { it.flow_each = 0 })
    absent.remove_place(id)
    expect ranked_costs(idle) == ranked_costs(absent)
  }
}

// The tests above would pass just as well on rivers where nothing happens.
test "the generated plans have every kind of river and of outcome" {
  var seen = Map<Text, Int>()
  for seed in 0..100 {
    plan = sketched(seed)
    study = studied(plan)
    (streams, dams) = (study.network.streams, study.network.dams)
    ranked = rank(study, plan.starts)
    best = ranked[0]
    options = plan.starts.map(start => choices(study, start))
    hours = study.try_date(best.start, best.taken.drawdown).shut.hours
    (stopped, level) = (study.outage.dam, dams[study.outage.dam].pond.lowest_level)
    for (label, is_seen) in [
      (
        "a reserve and no spillway",
        dams.any(it => it.pond.reserve > 0 and plan.diagram.fed_by(it.id, :spillway) is none),
      ),
      ("a pond with no station", dams.any(it => it.station is none)),
      ("a pond with no storage", dams.any(it => it.pond.capacity == 0)),
      ("three tributaries to a pond", streams.count(it => it.route.to == 0) == 3),
      ("a dam whose waters part", dams.any(it => it.tailrace.to < it.riverbed.to < dams.size)),
      (
        "the longest travel time",
        dams.any(it => it.tailrace.hours == 72 and it.tailrace.to < dams.size),
      ),
      ("the longest follow-up", plan.shutdown.days_after == 30),
      ("spilled", best.taken.fate.spilled > 0),
      ("sold during the stop", ranked.any(it => it.taken.fate.sold_during > 0)),
      ("sold later", best.taken.fate.sold_later > 0),
      ("still held", best.taken.fate.still_held > 0),
      ("given to the riverbed", best.taken.fate.riverbed > 0),
      ("more leftover water", best.taken.dams.any(it => it.worth > 0)),
      ("less leftover water", best.taken.dams.any(it => it.worth < 0)),
      ("a final cost", ranked.any(it => it.is_final and it.taken.cost != 0)),
      ("an estimate", not best.is_final),
      ("a drier riverbed", ranked.any(it => it.taken.is_flagged())),
      ("a wetter riverbed", best.taken.dams.any(it => it.shut.shortfall < it.normal.shortfall)),
      (
        "a riverbed that's drier in some hours, and wetter in others",
        ranked.any(
          it => it.taken.whole_river().dryness.water
            > it.taken.dams.sum(dam => max(0, dam.shut.shortfall - dam.normal.shortfall))
        ),
      ),
      ("a drawdown", ranked.any(it => it.taken.drawdown > 0)),
      ("a longer drawdown", ranked.any(it => it.taken.drawdown > 3)),
      (
        "a cheaper choice that isn't allowed",
        ranked.any(it => choices(study, it.start).any(other => other.cost < it.taken.cost)),
      ),
      (
        "a choice that dries a riverbed",
        options.any(
          all => all.any(
            it => it.whole_river().shut.shortfall > all[0].whole_river().shut.shortfall
          )
        ),
      ),
      (
        "a choice that saves water which would have spilled anyway",
        options.any(all => all.any(it => it.cuts_normal_spill)),
      ),
      ("no lowest level", dams.all(it => it.pond.lowest_level == 0)),
      (
        "a drawdown to the lowest level",
        ranked.any(it => it.taken.drawdown > 0 and it.taken.stored_at_stop == level and level > 0),
      ),
      (
        "a riverbed that takes a pond below its lowest level",
        hours.any(it => it[stopped].share.stored < level),
      ),
      ("a gain", best.taken.cost < 0),
      ("a tie", best.taken.cost == ranked[1].taken.cost),
      ("no tie", best.taken.cost < ranked[1].taken.cost < ranked[2].taken.cost),
    ] {
      seen.get_or_insert(label, 0) += if is_seen { 1 } else { 0 }
    }
  }

  expect seen.keys().filter(label => seen[label] < 3).is_empty()
}

test "a plan reads back as it was saved" (seed: Int) {
  plan = sketched(seed)
  expect read(json.encode(plan)) == plan
}

fn Diagram.draw(edit self, works: Works) -> Id { @add("Place", Point { x: 0, y: 0 }, works) }

test "a damaged plan isn't read" {
  var good = blank()
  _ = good.diagram.draw(:outlet)
  good.starts = [start_at("2027-04-30", 20)]
  expect read(json.encode(good)) == good
  expect read(json.encode(Plan { ..good, starts: good.starts + good.starts })) is none
  expect read(json.encode(Plan { ..good, shutdown: Shutdown { ..good.shutdown, station: 1 } }))
    is none
  expect read(json.encode(good).replace(`"wires":[]`, `"wires":[{"from":1,"to":1,"hours":0}]`))
    is none
  expect read(json.encode(good).replace(`"hours":24`, `"hours":0`)) is none
  expect read(json.encode(good).replace(`"lead_in":0`, `"lead_in":73`)) is none
  expect read(each("", "[]", "\{}")) is none
}

test "a plan with a loop isn't read" {
  var plan = blank()
  pond = plan.diagram.draw(:pond(Pond { capacity: 0, starting: 0, reserve: 0 }))
  (spillway, outlet) = (plan.diagram.draw(:spillway), plan.diagram.draw(:outlet))
  plan.diagram.connect(pond, spillway)
  plan.diagram.connect(spillway, outlet)
  expect read(json.encode(plan)) == plan
  expect read(json.encode(plan).replace(`"to":3`, `"to":1`)) is none
}

test "the largest figures that can be entered are still priced exactly" {
  (lead_in, level) = (each(0, 72), each(0, 10_000_000_000))
  plan = with_pond(varied(largest_plan(), lead_in: lead_in), "Pond", it => it.lowest_level = level)
  found = outcome(studied(plan), plan.starts[0])
  expect found.taken.cost == Money(1000) * (12 * 20_000 * 3600 * 2160)
}
