import ./units { Money }

test "a figure reads back, with commas between its thousands or without" (units: u32) {
  (figure, fraction) = (Money.units(units), (Int(units) % 100).zero_pad(2))
  whole = Int(units) / 100
  expect read_figure<Money>("{whole.with_commas()}.{fraction}", ".") == figure
  expect read_figure<Money>("{whole}.{fraction}", each(".", ",")) == figure
  expect read_figure<Money>("{whole},{fraction}", ",") == figure
}

test "a comma that may be a point is never dropped" (whole: u16, places: u8) {
  expect read_figure<Money>("{whole},{places % 100}", ".") is none
  expect read_figure<Money>("0,{places.zero_pad(3)}", ".") is none
  expect read_figure<Money>("{whole},{places.zero_pad(3)}", ",") is none
}

test "nothing is rounded or guessed" {
  expect read_figure<Money>(each("35.125", "", " ", "3 5", "1.2,3", "1,200.125", "35x"), ".")
    is none
}

expect read_figure<Money>(" ༡,༢༠༠ ", ".") == Money(1200)
