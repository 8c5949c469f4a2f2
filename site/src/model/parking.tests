import ./track { Spot }

const siding = TrackId(1)

// It has one track, which is 60 m long.
fn small_yard() -> Yard {
  var yard = Yard("Test")
  _ = wiring.lay(edit yard, Spot { x: 0, y: 0 }, Spot { x: 6, y: 0 })
  yard
}

test "a wagon goes in the nearest gap, and is refused if there's none" {
  var yard = small_yard()
  ids = [55, 45, 45].map(middle => park(edit yard, :flat, siding, middle))
  expect ids.map(id => Int(yard.cuts[id].offset)) == [40, 20, 0]
  expect park(edit yard, :tank, siding, 30) fails Refusal.does_not_fit
}

test "coupling adds to the right end, and leaves the other vehicles where they were" {
  var yard = small_yard()
  id = park(edit yard, :van, siding, 37)
  expect yard.cuts[id].offset == 30
  couple(edit yard, id, :locomotive)
  couple(edit yard, id, :flat)
  expect (yard.cuts[id].offset, yard.cuts[id].end_offset()) == (10, 56)
  expect yard.cuts[id].vehicles.map(it => it.title()) == ["Locomotive 2", "Van 1", "Flat 3"]
  expect couple(edit yard, id, :hopper) fails Refusal.does_not_fit
}

test "a cut goes when its last vehicle does" {
  var yard = small_yard()
  id = park(edit yard, :van, siding, 30)
  uncouple(edit yard, id, 1)
  expect yard.cuts.is_empty()
}
