// Which turbines stop, and where the lead-in, the drawdown and the stop fall in a run.

// Turbines that stand still at one dam, once a run's first `lead_in` hours have passed. In the
// last `drawdown` of those hours, the station makes room in its pond.
pub data Outage { dam: Size, turbines: Size, hours: Size, lead_in: Size = 0, drawdown: Size = 0 }

pub const no_outage = Outage { dam: 0, turbines: 0, hours: 0 }
claim no_outage.turbines == 0 and no_outage.drawdown == 0

// What an outage asks of one station in one hour.
pub type Duty = usual | drawing_down | stopped(turbines: Size)

// The hours of a run from `from` up to `to`, which isn't one of them. A run's first hour is 0.
pub data Span { from: Int, to: Int }

pub fn Span.size(self) -> Int { @to - @from }

pub fn Outage.drawdown_span(self) -> Span { Span { from: @lead_in - @drawdown, to: @lead_in } }
pub fn Outage.stop_span(self) -> Span { Span { from: @lead_in, to: @lead_in + @hours } }

// How long after the turbines stop one of a run's hours begins. It's below zero in the lead-in.
pub fn Outage.since_stop(self, hour: Int) -> Int { hour - @lead_in }

pub fn Outage.duty(self, dam: Size, hour: Size) -> Duty {
  claim (result == :drawing_down) == (dam == @dam and @lead_in - @drawdown <= hour < @lead_in)
  claim if dam == @dam and @lead_in <= hour < @lead_in + @hours {
    result == :stopped(@turbines)
  } else {
    result is not :stopped(_)
  }

  if dam != @dam { return :usual }

  // This runs for every dam in every hour, so it makes no spans.
  since = hour - @lead_in
  if since < -@drawdown or since >= @hours { return :usual }
  if since < 0 { :drawing_down } else { :stopped(@turbines) }
}

pub fn Duty.turbines_stopped(self) -> Size {
  if self is :stopped(turbines) { turbines } else { 0 }
}

test "the drawdown's hours run up to the stop's, at the stopped dam alone" {
  outage = Outage { dam: 1, turbines: 3, hours: 2, lead_in: 2, drawdown: 1 }
  expect outage.drawdown_span() == Span { from: 1, to: 2 }
  expect outage.stop_span() == Span { from: 2, to: 4 }
  expect List.filled_by(5, hour => outage.duty(1, hour))
    == [:usual, :drawing_down, :stopped(3), :stopped(3), :usual]
  expect outage.duty(0, each(0..5)) == :usual
}
