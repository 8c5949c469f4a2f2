// The fixed parts of a yard: sections of track, and the points where they end.
import json { Json }
import unicode

pub type PointId = distinct Int
pub type TrackId = distinct Int
pub PointId is Json
pub TrackId is Json

pub type Name = Text where 1 <= it.char_count() <= 30, "A name has 1 to 30 characters."
pub type TrackLength = Int where 1 <= it <= 9999, "A track is 1 to 9999 m long."
pub type GridLine = Int where -500 <= it <= 500

// Case doesn't tell one name from another.
pub fn folded(name: Str) -> Text { unicode.lower(name) }

pub fn are_alike(a: Str, b: Str) -> Bool { folded(a) == folded(b) }

// What's left of a name once it's been read off a card, where blanks and hidden marks don't show.
// New names are told apart by this. A saved yard needn't be, since the editor didn't always do so.
pub fn as_read(name: Str) -> Text {
  var visible = ""
  for letter in name.chars {
    if not unicode.is_default_ignorable(letter) { visible.push_char(letter) }
  }

  unicode.name_key(unicode.words(visible).join(" "))
}

// A place on the schematic's grid. It decides how things are drawn, and never how long they are.
pub data Spot is Json { x: GridLine, y: GridLine }

// One track ends here at a buffer stop, two at a joint and three at a switch. Every way through a
// point is between its toe and one of its other tracks, which are its branches.
pub data Point is Json { spot: Spot, toe: TrackId? = none, name: Name? = none }

pub fn Point.label(self) -> Name { @name else "?" }

pub fn Point.is_named_like(self, other: Point) -> Bool {
  @name is some(own) and other.name is some(theirs) and are_alike(own, theirs)
}

pub data Track is Json {
  name: Name,
  from: PointId,
  to: PointId,
  length: TrackLength,
  is_quay: Bool = false,
} where from != to

pub fn Track.touches(self, point: PointId) -> Bool { @from == point or @to == point }

pub fn Track.other_end(self, point: PointId) -> PointId {
  if @from == point { @to } else { @from }
}
