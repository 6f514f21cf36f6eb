fn first_in(text: Str) -> (Char, Int)? { read(text.char_list()).map(it => (it.letter, it.length)) }

test "a numeric entity is its character, with or without a semicolon" {
  expect first_in("&#3626;;") == ('ส', 7)
  expect first_in(each("&#xE2A;", "&#Xe2a;")) == ('ส', 7)
  expect first_in("&#3626ฟรี") == ('ส', 6)
  expect first_in("&#150;") == ('–', 6)
}

test "a number that's no character is still one letter" {
  text = each("&#0;", "&#xD800;", "&#x110000;", "&#99999999999999999999999;")
  expect first_in(text) == ('\u{FFFD}', text.size)
}

test "six names are their characters" {
  for at, text in ["&amp;", "&lt;", "&gt;", "&quot;", "&apos;", "&nbsp;"] {
    expect first_in(text) == ("&<>\"'\u{A0}".char_list()[at], text.size)
  }
}

test "any other name is one symbol, and never a letter, a space or a mark" {
  expect first_in("&copy;") == ('©', 6)
  text = each("&eacute;", "&ensp;", "&ZeroWidthSpace;", "&period;", "&frac12;", "&madeup;")
  expect first_in(text) == ('◊', text.size)
}

test "any other & is just itself" {
  expect first_in(each("&", "& a;", "&;", "&#;", "&#x;", "&amp", "&a b;", "&ส;", "&1;")) is none
}
