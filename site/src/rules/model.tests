// A slow model of a run, which shares no code with the real one. It reads the diagram's own lists,
// and has no network and no water in transit: it asks each place what left it some hours ago.
import time
import ./calendar { Start }
import ./diagram { Works }
import ./plan { Plan }
import ./works { Station }

// One pond in one hour.
pub data Step {
  arrived: Int,
  riverbed: Int,
  turbines: Int,
  spilled: Int,
  stored: Int,
  energy: Int,
  chhertum: Int,
}

pub type Model {
  plan: Plan,
  start: Start,
  is_shut: Bool,
  drawdown: Int,
  ponds: Map<Int, List<Step>>,
}

// The model begins this many hours early, with no storage, to get the river flowing. That's enough
// for water to go down six reaches of the longest kind.
const warm_up = 6 * 72 + 1

pub fn Model.new(plan: Plan, start: Start, is_shut: Bool, drawdown: Int = 0) -> Model {
  var model = Model { plan, start, is_shut, drawdown, ponds: Map() }
  for place in plan.diagram.places { model.work_out(place.id) }
  model
}

pub fn Model.hours(self) -> Int {
  @plan.shutdown.lead_in + @plan.shutdown.hours + 24 * @plan.shutdown.days_after
}

// A pond's hours, from the lead-in's first.
pub fn Model.steps(self, pond: Int) -> List<Step> { @ponds[pond][warm_up..] }

// The hours of the pond that feeds the chosen station.
pub fn Model.stopped_dam(self) -> List<Step> {
  station = @plan.shutdown.station else panic("a station is chosen")
  @steps(@feeder(station) else panic("a pond feeds the chosen station"))
}

// What left a tributary, a station or a spillway. The hour may be one before the lead-in.
pub fn Model.leaving(self, id: Int, hour: Int) -> Int {
  if hour < -warm_up { return 0 }
  if @works(id) is :tributary(it) {
    return it.flows[time.date(@moment(hour)).month - 1].units * 36
  }

  step = @ponds[@feeder(id) else return 0][warm_up + hour]
  if @works(id) is :spillway { step.riverbed + step.spilled } else { step.turbines }
}

// What reaches a pond or an outlet.
pub fn Model.arriving(self, id: Int, hour: Int) -> Int {
  @plan.diagram.wires.filter(it => it.to == id).sum(it => @leaving(it.from, hour - it.hours))
}

// What's on its way to a pond or an outlet as an hour begins.
pub fn Model.traveling(self, id: Int, hour: Int) -> Int {
  var water = 0
  for wire in @plan.diagram.wires.filter(it => it.to == id) {
    for ago in 1..=wire.hours { water += @leaving(wire.from, hour - ago) }
  }

  water
}

// What has set out for a pond by the run's end, and gets there so many hours after it.
pub fn Model.due(self, pond: Int, later: Int) -> Int {
  wires = @plan.diagram.wires.filter(it => it.to == pond and it.hours > later)
  wires.sum(it => @leaving(it.from, @hours() + later - it.hours))
}

pub fn Model.leftover(self, pond: Int) -> Int {
  @steps(pond)[@hours() - 1].stored + @traveling(pond, @hours())
}

// The pond's reserve less what its riverbed got, added up over the run's hours.
pub fn Model.shortfall(self, pond: Int) -> Int {
  :pond(figures) = @works(pond) else panic("it's a pond")
  @steps(pond).sum(step => figures.reserve.units * 36 - step.riverbed)
}

// The watt-hours that a cubic meter makes from this place on down.
pub fn Model.yield_from(self, id: Int) -> Int {
  wired = @plan.diagram.wires.filter(it => it.from == id).map(it => it.to)
  ways = wired.filter(way => not (@works(way) is :station(it) and it.flow_each == 0))
  next = ways.first_where(way => @works(way) is :station(_)) else ways.first()
  here = if @works(id) is :station(it) { it.yield.units } else { 0 }
  here + if next is some(way) { @yield_from(way) } else { 0 }
}

// The pond that a station or a spillway draws on.
pub fn Model.feeder(self, id: Int) -> Int? {
  @plan.diagram.wires.first_where(it => it.to == id)?.from
}

fn Model.works(self, id: Int) -> read Works {
  places = @plan.diagram.places
  @plan.diagram.places[places.find_where(it => it.id == id) else panic("it's drawn")].works
}

fn Model.moment(self, hour: Int) -> Moment {
  @start.day.start_of_day() + 1h * (@start.hour - @plan.shutdown.lead_in + max(0, hour))
}

fn Model.work_out(edit self, id: Int) {
  if @ponds.has(id) { return }
  for wire in @plan.diagram.wires.filter(it => it.to == id) { @work_out(wire.from) }
  if @works(id) is :pond(_) { @ponds[id] = @pond_steps(id) }
}

fn Model.pond_steps(self, id: Int) -> List<Step> {
  :pond(pond) = @works(id) else panic("it's a pond")
  var station = Station { turbines: 1, flow_each: 0, yield: 0, lowest_price: 0 }, is_chosen = false
  for wire in @plan.diagram.wires {
    if wire.from == id and @works(wire.to) is :station(it) {
      (station, is_chosen) = (it, @plan.shutdown.station == wire.to)
    }
  }

  var steps = List<Step>(), stored = 0
  for hour in -warm_up..@hours() {
    if hour == 0 { stored = pond.starting }
    capacity = if hour < 0 { 0 } else { pond.capacity }
    is_weekend = time.date(@moment(hour)).weekday() > 5
    prices = if is_weekend { @plan.prices.weekend } else { @plan.prices.weekday }
    price = prices[@moment(hour).ms() / 3_600_000 % 24]

    arrived = @arriving(id, hour)
    riverbed = min(stored + arrived, pond.reserve.units * 36)
    level = stored + arrived - riverbed

    var turbines = 0
    since_stop = hour - @plan.shutdown.lead_in
    is_stopped = @is_shut and is_chosen and 0 <= since_stop < @plan.shutdown.hours
    is_drawn_down = @is_shut and is_chosen and -@drawdown <= since_stop < 0
    lowest = if hour < 0 { 0 } else { pond.lowest_level }
    floor = if price < station.lowest_price and not is_drawn_down { capacity } else { lowest }
    for _ in (if is_stopped { @plan.shutdown.turbines } else { 0 })..station.turbines {
      turbines += (level - turbines - floor).clamp(0, station.flow_each.units * 36)
    }

    spilled = max(0, level - turbines - capacity)
    stored = level - turbines - spilled
    energy = turbines * station.yield.units / 1000
    chhertum = energy * price.units
    steps.push(Step { arrived, riverbed, turbines, spilled, stored, energy, chhertum })
  }

  steps
}

fn Model.ending(self, pond: Int) -> (Int, List<Int>) {
  (@steps(pond)[@hours() - 1].stored, List.filled_by(100, later => @due(pond, later)))
}

fn Model.riverbed(self, pond: Int) -> Int { @steps(pond).sum(it => it.riverbed) }

// In chhertum, and for one pond.
pub fn Model.extra_worth(self, normal: Model, pond: Int) -> Int {
  energy = (@leftover(pond) - normal.leftover(pond)) * @yield_from(pond) / 1000
  energy * @plan.shutdown.leftover_price.units
}

fn Model.cost(self, normal: Model) -> Int {
  @ponds.keys().sum(pond => {
    lost = normal.steps(pond).sum(it => it.chhertum) - @steps(pond).sum(it => it.chhertum)
    lost - @extra_worth(normal, pond)
  })
}

// A date's run without the shutdown and the one that it takes, with the money in chhertum.
pub data Decision { normal: Model, shut: Model, cost: Int, saving: Int, is_final: Bool }

// How much less a pond's riverbed gets with the shutdown, for each hour in which it gets less.
pub fn Decision.riverbed_losses(self, pond: Int) -> List<Int> {
  (normal, shut) = (@normal.steps(pond), @shut.steps(pond))
  List
    .filled_by(shut.size, hour => normal[hour].riverbed - shut[hour].riverbed)
    .filter(it => it > 0)
}

pub fn decide(plan: Plan, start: Start) -> Decision {
  normal = Model(plan, start, false)
  var runs = List<Model>()
  for hours in 0..=plan.shutdown.lead_in by 3 {
    runs.push(Model(plan, start, true, drawdown: hours))
  }

  ponds = normal.ponds.keys()
  usual = normal.stopped_dam()
  spills = runs.map(run => run.stopped_dam().sum(it => it.spilled))
  allowed = runs.filter(run => {
    at = run.drawdown / 3
    if at == 0 { return true }
    for hour, step in run.stopped_dam() {
      if step.spilled < usual[hour].spilled { return false }
    }

    spills[..at].all(shorter => spills[at] < shorter)
      and ponds.all(pond => run.riverbed(pond) >= runs[0].riverbed(pond))
  })

  shut = allowed.sorted_by(run => (run.cost(normal), run.drawdown))[0]
  Decision {
    normal,
    shut,
    cost: shut.cost(normal),
    saving: runs[0].cost(normal) - shut.cost(normal),
    is_final: runs.all(run => ponds.all(pond => run.ending(pond) == normal.ending(pond))),
  }
}
