import ./helpers { all_chars }

test "width, case, whitespace and invisible characters don't change a name's look" {
  (name, other) = each(
    ("105", "１０５"),
    ("105", "105 "),
    ("105", "1\t0\u{2028}5\n"),
    ("105", "105\u{200b}"),
    ("105", "\u{202e}10\u{ad}5\u{3164}"),
    ("Sato", "SATO"),
    ("Strauß", "STRAUSS"),
    ("㎒", "mhz"),
    ("サトウ", "ｻﾄｳ"),
    ("山田 太郎", "山田太郎"),
    ("山田\u{3000}太郎", "山田 太郎"),
    ("葛\u{e0100}西", "葛西"),
  )
  expect look_of(name) == look_of(other)
}

test "typing a mark apart from its letter doesn't change a name's look" {
  expect look_of(each("ｺﾞﾄｳ", "コ\u{3099}トウ", "コ゛トウ", "ｺ ﾞﾄｳ")) == look_of("ゴトウ")
  expect look_of("Rene\u{200b}\u{301}") == look_of("RENÉ")
  expect look_of("\u{390}") == look_of("\u{3aa}\u{301}")
}

test "names with different letters, digits or marks don't look alike" {
  (name, other) = each(
    ("105", "150"),
    ("101", "101b"),
    ("101", "1-01"),
    ("101", "1O1"),
    ("さとう", "サトウ"),
    ("コトウ", "ゴトウ"),
    ("Rene", "René"),
  )
  expect look_of(name) != look_of(other)
}

test "in all of Unicode, just what normalizes to a dash looks like a hyphen" {
  dashes = [
    "-",
    "\u{2010}",
    "\u{2011}",
    "\u{2012}",
    "\u{2013}",
    "\u{2014}",
    "\u{2015}",
    "\u{2212}",
    "\u{30fc}",
  ]
  hyphenated = look_of("2-1")
  chars = all_chars()
  expect chars.filter(char => look_of("2{char}1") == hyphenated)
    == chars.filter(char => dashes.has(unicode.nfkc("{char}")))
}

test "in all of Unicode, a name is blank just if it has only whitespace and invisible characters" {
  chars = all_chars()
  (before, after) = each(("", ""), ("\u{200e} ", "\u{ad}"))
  expect chars.filter(char => Name.of("{before}{char}{after}") is none)
    == chars.filter(char => char.is_space() or unicode.is_default_ignorable(char))
}
