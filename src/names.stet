// Names of runners, courses and columns, which are often pasted from somewhere else.
import unicode

// Two names have the same key if they differ only in case, in spacing or in invisible characters.
// The key is empty if there's nothing to see.
pub fn key(name: Str) -> Text {
  visible = without(name, character => unicode.is_default_ignorable(character))
  unicode.name_key(unicode.words(visible).join(" "))
}

fn without(text: Str, is_unwanted: fn(Char) -> Bool) -> Text {
  unicode.split_where(text, is_unwanted).join("")
}
