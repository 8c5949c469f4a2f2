import ./track { Spot }

const siding = TrackId(1)

// It has one track, which is 60 m long.
fn small_yard() -> Yard {
  var yard = Yard("Test")
  _ = wiring.lay(edit yard, Spot { x: 0, y: 0 }, Spot { x: 6, y: 0 })
  yard
}

test "a wagon goes in the nearest gap, and is refused if there's none" {
  var yard = small_yard()
  ids = [55, 45, 45].map(middle => park(edit yard, :flat, siding, middle))
  expect ids.map(id => Int(yard.cuts[id].offset)) == [40, 20, 0]
  expect park(edit yard, :tank, siding, 30) fails Refusal.does_not_fit
}

test "a vehicle is added at the right end, and leaves the others where they were" {
  var yard = small_yard()
  id = park(edit yard, :van, siding, 37)
  expect yard.cuts[id].offset == 30
  add_vehicle(edit yard, id, :locomotive)
  add_vehicle(edit yard, id, :flat)
  expect (yard.cuts[id].offset, yard.cuts[id].end_offset()) == (10, 56)
  expect yard.cuts[id].vehicles.map(it => it.title()) == ["Locomotive 2", "Van 1", "Flat 3"]
  expect add_vehicle(edit yard, id, :hopper) fails Refusal.does_not_fit
}

test "a cut goes when its last vehicle does" {
  var yard = small_yard()
  id = park(edit yard, :van, siding, 30)
  remove_vehicle(edit yard, id, 1)
  expect yard.cuts.is_empty()
}

test "taking a vehicle off either end leaves the others where they were" {
  // From the track's start there are 20 m of flat, 14 of van and 12 of locomotive, as above.
  (number, span) = each((3, (30, 56)), (2, (10, 44)))
  var yard = small_yard()
  id = park(edit yard, :van, siding, 37)
  add_vehicle(edit yard, id, :locomotive)
  add_vehicle(edit yard, id, :flat)
  remove_vehicle(edit yard, id, u32(number))
  expect (yard.cuts[id].offset, yard.cuts[id].end_offset()) == span
}

test "a cut that outgrows its place isn't lifted over its neighbor" {
  // The van has the first 16 m, and there are 31 m free beyond the tank.
  var yard = small_yard()
  id = park(edit yard, :van, siding, 7)
  _ = park(edit yard, :tank, siding, 22)
  expect add_vehicle(edit yard, id, :van) fails Refusal.does_not_fit
  expect resize(edit yard, id, 1, 17) fails Refusal.does_not_fit
  resize(edit yard, id, 1, 16)
  expect yard.cuts[id].offset == 0
}
