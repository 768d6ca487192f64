test "control characters that aren't white space are shown as damage, even between spaces" {
  control = each("\u{0}", "\u{1b}", "\u{1f}", "\u{7f}", "\u{202e}")
  expect printable("Cy{control}Wu\t{control}\tJr") == "Cy\u{fffd}Wu \u{fffd} Jr"
}

test "an invisible character in a word is kept, since it can change how the word is drawn" {
  name = each("علی\u{200c}رضا", "Cy ❤\u{fe0f} Wu")
  expect printable(name) == name
}

test "an invisible mark at either end leaves no space there" {
  expect printable("\u{200e} Cy Wu\t\u{200b}") == "Cy Wu"
}
