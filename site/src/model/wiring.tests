import unicode
import ./cut { CutId, Vehicle }

fn at(x: Int, y: Int) -> Spot { Spot { x, y } }

fn point(yard: Yard, x: Int, y: Int) -> Point {
  yard.points[yard.point_at(at(x, y)) else panic("nothing ends there")]
}

test "in whatever order a switch is laid, its toe is the track that faces the other two" {
  ends = [at(-9, 0), at(9, 0), at(9, 3)]
  order = each([0, 1, 2], [0, 2, 1], [1, 0, 2], [1, 2, 0], [2, 0, 1], [2, 1, 0])
  var yard = Yard("Test")
  ids = order.map(index => lay(edit yard, at(0, 0), ends[index]))
  expect point(yard, 0, 0).toe == ids[order.find(0) else panic("every order has the toe")]
  expect point(yard, 0, 0).name == "1"
}

test "two tracks that meet in a sharp V aren't joined" {
  var yard = Yard("Test")
  _ = lay(edit yard, at(0, 0), at(9, 0))
  _ = lay(edit yard, at(0, 0), at(9, 3))
  expect point(yard, 0, 0).toe is none
}

test "a new track has a name of its own, and ten meters for each square" {
  var yard = Yard("Test")
  first = lay(edit yard, at(0, 0), at(3, 4))
  second = lay(edit yard, at(3, 4), at(9, 4))
  expect yard.tracks.map((_, track) => "{track.name} {track.length}")
    == ["Track 1 50", "Track 2 60"]
  expect rename_track(edit yard, second, "TRACK 1") fails Refusal.name_is_taken
  rename_track(edit yard, first, "TRACK 1")
  expect lay(edit yard, at(3, 4), at(0, 0)) fails Refusal.already_joined
}

test "a split keeps the length, the wagons' places and the switch at the far end" {
  var yard = Yard("Test")
  toe = lay(edit yard, at(0, 0), at(10, 0))
  for y in [0, 3] { _ = lay(edit yard, at(10, 0), at(20, y)) }
  flat = Vehicle { number: 1, kind: :flat, length: 20 }
  yard.put_cut(CutId(1), Cut { name: "Flat", vehicles: [flat], track: toe, offset: 50 })

  expect split(edit yard, toe, 60, at(6, 0)) fails Refusal.under_wagons
  split(edit yard, toe, 30, at(3, 0))
  cut = yard.cuts[CutId(1)]
  expect (yard.tracks[toe].length, yard.tracks[cut.track].length, cut.offset) == (30, 70, 20)
  expect point(yard, 10, 0).toe == cut.track and point(yard, 3, 0).toe == toe
}

// Ways to spell a name that leave it looking the same.
type Disguise = capitals | wide_gap | hard_space | padded | hidden_mark | split_accent

fn disguised(name: Name, disguises: [Disguise]) -> Name {
  var text = name
  for disguise in disguises {
    next = match disguise {
      :capitals => unicode.upper(text)
      :wide_gap => text.replace(" ", "  ")
      :hard_space => text.replace(" ", "\u{a0}")
      :padded => "\u{2003}{text}"
      :hidden_mark => "{text}\u{200b}"
      :split_accent => unicode.nfd(text)
    }

    text = Name.of(next) else break
  }

  text
}

test "no edit gives two tracks or two switches names that look the same" (
  disguises: List<Disguise>,
) {
  var yard = Yard("Test")
  ids = [(0, 0), (10, 0), (20, 0)].map(((x, y)) => lay(edit yard, at(x, y), at(x + 10, y)))
  for x in [10, 20] { _ = lay(edit yard, at(x, 0), at(x + 9, 4)) }
  switches = yard.points.keys().filter(id => yard.is_switch(id))

  // The disguise may be on either name.
  other = disguised("Café 2", disguises)
  (first, second): (Name, Name) = each((other, "Café 2"), ("Café 2", other))
  rename_track(edit yard, ids[0], first)
  rename_switch(edit yard, switches[0], first)
  expect rename_track(edit yard, ids[1], second) fails Refusal.name_is_taken
  expect rename_switch(edit yard, switches[1], second) fails Refusal.name_is_taken

  // Its own track may take the other spelling, and a name that looks different is free.
  rename_track(edit yard, ids[0], second)
  rename_track(edit yard, ids[1], "Café2")

  rename_track(edit yard, ids[0], disguised("Track 1", disguises))
  next = lay(edit yard, at(0, 9), at(9, 9))
  expect yard.tracks[next].name == "Track 2"
}
