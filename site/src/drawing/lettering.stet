// The room that words take on the schematic. They're drawn to just the width that's worked out
// here, so it holds in any font.
import /site/src/model/vector { Vector }

pub data Box { left: F64, right: F64, top: F64, bottom: F64 }

pub fn Box.around(middle: Vector, width: F64, height: F64) -> Box {
  Box {
    left: middle.x - width / 2.0,
    right: middle.x + width / 2.0,
    top: middle.y - height / 2.0,
    bottom: middle.y + height / 2.0,
  }
}

pub fn Box.meets(self, other: Box) -> Bool {
  @left < other.right and other.left < @right and @top < other.bottom and other.top < @bottom
}

// `size` is that of the font.
pub data Words { text: Text, size: F64, middle: Vector, width: F64, box: Box }

const line_height = 1.45

// This share of the words comes before the place.
pub fn Words.at(text: Str, size: F64, place: Vector, share: F64) -> Words {
  width = width_of(text, size)
  middle = Vector { ..place, x: place.x + width * (0.5 - share) }
  Words { text, size, middle, width, box: Box.around(middle, width, size * line_height) }
}

// A plate has a margin at each end.
pub fn Words.on_plate(text: Str, size: F64, middle: Vector) -> Words {
  words = Words.at(text, size, middle, 0.5)
  Words { ..words, box: Box.around(middle, words.width + 0.9 * size, size * line_height) }
}

pub fn width_of(text: Str, size: F64) -> F64 {
  var width = 0.0
  for letter in text.chars { width += size * usual_width(letter) }
  width
}

// These are about right for a bold sans serif, as a share of its size.
fn usual_width(letter: Char) -> F64 {
  match letter {
    ' ' | 'i' | 'j' | 'l' | 'I' | '.' | ',' | '\'' => 0.28
    'f' | 'r' | 't' | '-' | '(' | ')' | '/' => 0.36
    'm' | 'w' | 'M' | 'W' => 0.87
    'A'..='Z' => 0.71
    '\u{300}'..='\u{36f}' => 0.0
    '\u{2e80}'..='\u{10ffff}' => 1.0
    else => 0.58
  }
}
