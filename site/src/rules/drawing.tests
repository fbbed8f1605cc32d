test "a new place is wired to the one before it, but never in place of a wire" {
  var diagram = Diagram()
  stream = add_place(edit diagram, :tributary, none)
  pond = add_place(edit diagram, :pond, stream)
  station = add_place(edit diagram, :station, pond)
  spillway = add_place(edit diagram, :spillway, pond)
  _ = add_place(edit diagram, :station, pond)
  _ = add_place(edit diagram, :pond, stream)
  expect diagram.wires.map(it => (it.from, it.to))
    == [(stream, pond), (pond, station), (pond, spillway)]
  expect diagram.places.map(place => loose_ends(diagram, place)) == [
    [],
    [],
    [:leads_nowhere],
    [:leads_nowhere],
    [:unfed, :leads_nowhere],
    [:unfed, :no_spillway],
  ]
}

test "new places don't cover each other, or share a name" (kinds: [Kind; 12]) {
  var diagram = Diagram(), last: Id? = none
  for kind in kinds { last = add_place(edit diagram, kind, last) }
  for at, place in diagram.places {
    expect diagram.places[..at].all(
      other => are_apart(other.at, place.at) and other.name != place.name
    )
  }
}

test "a station and a spillway join the same pond in either order, and a second joins nothing" {
  (first, second) = each((Kind.station, Kind.spillway), (Kind.spillway, Kind.station))
  var diagram = Diagram()
  pond = add_place(edit diagram, :pond, none)
  one = add_place(edit diagram, first, pond)
  other = add_place(edit diagram, second, one)
  expect diagram.places.map(it => (it.at.x, it.at.y)).sorted()
    == [(60, 250), (220, 150), (220, 350)]

  spare = add_place(edit diagram, second, one)
  _ = add_place(edit diagram, first, spare)
  expect diagram.wires.map(it => (it.from, it.to)) == [(pond, one), (pond, other)]
}

test "a new place takes no wire away, whatever is selected" (steps: [(Kind, u8); 10]) {
  var diagram = Diagram()
  for (kind, pick) in steps {
    before = copy diagram.wires
    _ = add_place(edit diagram, kind, Id(Int(pick) % (diagram.places.size + 1)))
    expect before.all(wire => diagram.wires.has(wire))
  }
}
