// Finds other ways to write what a reader would take for the same name.
import random { Rng }

// All of Unicode's white space, but for LF and CR, which a file can't have in a name.
const white_space = " \t\u{b}\u{c}\u{85}\u{a0}\u{1680}\u{2000}\u{2001}\u{2002}\u{2003}\u{2004}"
  + "\u{2005}\u{2006}\u{2007}\u{2008}\u{2009}\u{200a}\u{2028}\u{2029}\u{202f}\u{205f}\u{3000}"

// Direction marks, a byte-order mark, joiners, a soft hyphen, a variation selector and a filler.
const harmless_marks =
  "\u{200e}\u{200f}\u{61c}\u{feff}\u{200b}\u{200d}\u{2060}\u{ad}\u{fe0f}\u{3164}"

// The last two can reorder the rest of a line, so they're printed as damage.
pub const invisible_marks = harmless_marks + "\u{202a}\u{2069}"

// Makes each space a run of any white space, and some runs have a mark inside them. The name is
// still printed as it was.
pub fn respaced(name: Str, edit rng: Rng) -> Text {
  var text = ""
  for letter in name.chars {
    if letter != ' ' {
      text.push_char(letter)
      continue
    }

    for at in 0..rng.between(1, 3) {
      if at > 0 and rng.chance(0.2) { text.push_char(any_of(harmless_marks, edit rng)) }
      text.push_char(any_of(white_space, edit rng))
    }
  }

  text
}

// Also adds outer spaces, puts marks anywhere, and may change the case. The name still counts as
// the same one, but may be printed differently.
pub fn respelled(name: Str, edit rng: Rng) -> Text {
  var text = ""
  for letter in respaced(" {name} ", edit rng).chars {
    if rng.chance(0.1) { text.push_char(any_of(invisible_marks, edit rng)) }
    text.push_char(letter)
  }

  if rng.chance(0.3) { text.upper_ascii() } else { text }
}

fn any_of(characters: Str, edit rng: Rng) -> Char {
  rng.choice(characters.char_list()) else panic("there are some to choose from")
}
