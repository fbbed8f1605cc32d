// Where all the water is at one moment. Other files can move it only by the functions here, so
// none can be made or lost.
import ./units { TravelHours, Water, longest_travel }

// The way that water takes from one place to the next. `to` is a pond's position in the river, and
// the position after the last pond stands for everything further downstream.
pub data Route { to: Size, hours: TravelHours }

// The water on its way to one place. The item at `n` arrives `n` hours from now.
type Channel = List<Water>

pub type River {
  pub readonly ponds: List<Water>,
  channels: List<Channel>,
  // All the water there has been, which includes what the ponds started with.
  pub readonly entered: Water,
  pub readonly gone: Water,
}
  claim @channels.size == @ponds.size + 1
  claim every channel in @channels { channel.size <= longest_travel + 1 }
  claim @entered == @ponds.sum() + @channels.sum(channel => channel.sum()) + @gone

// A count of the river's water. `traveling` has the total that's bound for each pond, and lastly
// that for downstream.
pub type Account {
  pub readonly entered: Water,
  pub readonly stored: List<Water>,
  pub readonly traveling: List<Water>,
  pub readonly gone: Water,
}
  claim @entered == @stored.sum() + @traveling.sum() + @gone

// The water that will reach a place in so many hours from now.
pub spec fn River.due(self, to: Int, hours: Int) -> Int {
  claim if hours > longest_travel { result == 0 }

  if @channels.get(to) is some(channel) { due_in(channel, hours) } else { 0 }
}

spec fn due_in(channel: [Water], hours: Int) -> Int { channel.get(hours) else 0 }

// How much of some water that takes this route will reach a place in so many hours.
pub spec fn Route.brings(self, amount: Int, to: Int, hours: Int) -> Int {
  if @to == to and @hours == hours { amount } else { 0 }
}

pub fn River.new(ponds: List<Water>) -> River {
  claim result.ponds == ponds and result.gone == 0
  claim every to: Size, hours: Size { result.due(to, hours) == 0 }

  River { ponds, channels: List.filled(ponds.size + 1, Channel()), entered: ponds.sum(), gone: 0 }
}

pub fn River.account(self) -> Account {
  claim result.stored == @ponds and result.entered == @entered and result.gone == @gone
  claim result.traveling.size == @ponds.size + 1
  claim every to, water in result.traveling {
    water == range_list(0, longest_travel + 1).sum(hours => @due(to, hours))
  }

  prove every to, channel in @channels {
    channel.sum() == range_list(0, longest_travel + 1).sum(hours => @due(to, hours))
  } by {
    adds_up(self, to, longest_travel + 1)
  }

  traveling = @channels.map(channel => Water(channel.sum()))
  Account { entered: @entered, stored: @ponds, traveling, gone: @gone }
}

// For each pond, the water that will reach it in each coming hour.
pub fn River.timetable(self) -> List<List<Water>> {
  claim result.size == @ponds.size
  claim every pond, coming in result {
    coming.size == longest_travel + 1
      and every hours, water in coming { water == @due(pond, hours) }
  }

  List.filled_by(@ponds.size, pond => {
    List.filled_by(longest_travel + 1, hours => @channels[pond].get(hours) else Water(0))
  })
}

// Lets in new water, as from a tributary.
pub fn River.pour(edit self, amount: Water, route: Route) {
  claim @entered == old @entered + amount and @ponds == old @ponds and @gone == old @gone
  claim every to: Size, hours: Size {
    @due(to, hours) == (old self).due(to, hours) + route.brings(amount, to, hours)
  }

  add(edit @channels[route.to], amount, route.hours)
  @entered += amount
}

// Sends some of a pond's water on its way.
pub fn River.release(edit self, pond: Size, amount: Water, route: Route) {
  require pond < @ponds.size and amount <= @ponds[pond]
  claim @ponds == (old @ponds).with_item_at(pond, old @ponds[pond] - amount)
  claim @entered == old @entered and @gone == old @gone
  claim every to: Size, hours: Size {
    @due(to, hours) == (old self).due(to, hours) + route.brings(amount, to, hours)
  }

  add(edit @channels[route.to], amount, route.hours)
  @ponds[pond] -= amount
}

// Brings a pond this hour's water, and returns how much that is.
pub fn River.fill(edit self, pond: Size) -> Water {
  require pond < @ponds.size
  claim @ponds == (old @ponds).with_item_at(pond, old @ponds[pond] + result)
  claim @entered == old @entered and @gone == old @gone
  claim result == (old self).due(pond, 0)
  claim every to: Size, hours: Size {
    @due(to, hours) == (old self).due(to, if to == pond { hours + 1 } else { hours })
  }

  arrived = advance(edit @channels[pond])
  @ponds[pond] += arrived
  arrived
}

// Lets go of the water that reaches the end of the river this hour.
pub fn River.drain(edit self) {
  claim @ponds == old @ponds and @entered == old @entered
  claim @gone == old @gone + (old self).due(@ponds.size, 0)
  claim every to: Size, hours: Size {
    @due(to, hours) == (old self).due(to, if to == @ponds.size { hours + 1 } else { hours })
  }

  @gone += advance(edit @channels[@ponds.size])
}

fn add(edit channel: Channel, amount: Water, hours: TravelHours) {
  claim channel.sum() == (old channel).sum() + amount
  claim channel.size == max(old channel.size, hours + 1)
  claim every later: Size {
    due_in(channel, later) == due_in(old channel, later) + if later == hours { amount } else { 0 }
  }

  while channel.size <= hours { channel.push(0) }
  channel[hours] += amount
}

fn advance(edit channel: Channel) -> Water {
  claim channel.sum() + result == (old channel).sum()

  if channel.is_empty() { 0 } else { channel.remove(0) }
}

proof fn adds_up(river: River, to: Int, count: Int) {
  require 0 <= to < river.channels.size and count >= 0
  decreases count

  spec channel = river.channels[to]
  claim channel[..min(count, channel.size)].sum()
    == range_list(0, count).sum(hours => river.due(to, hours))

  if count > 0 { adds_up(river, to, count - 1) }
}
