// Names of runners, courses and columns, which are often pasted from somewhere else.
import printf
import unicode

// Two names have the same key if they differ only in case, in spacing or in invisible characters.
// The key is empty if there's nothing to see.
pub fn key(name: Str) -> Text {
  visible = without(name, character => unicode.is_default_ignorable(character))
  unicode.name_key(unicode.words(visible).join(" "))
}

// Returns the name in a form that can't forge a line or control the terminal. Direction marks are
// ordinary in Hebrew and Arabic names, so they're left out, and not shown as damage.
pub fn printable(name: Str) -> Text {
  unmarked = without(name, character => character is '\u{200e}' | '\u{200f}' | '\u{61c}')
  words = unicode.words(unmarked).map(word => printf.replace_control_chars(word))

  // As in `key`, a run of white space is one space, even with invisible characters inside it.
  words.filter(word => not word.chars.all(unicode.is_default_ignorable)).join(" ")
}

fn without(text: Str, is_unwanted: fn(Char) -> Bool) -> Text {
  unicode.split_where(text, is_unwanted).join("")
}
