// Tells a new household from another spelling of one that's already in the books.
import unicode
import ./money { Name }

pub spec fn look_alike(name: Name, other: Name) -> Bool {
  name != other and look_of(name) == look_of(other)
}

// What's left of a name without its width, case, whitespace and invisible characters.
fn look_of(name: Name) -> Text {
  var visible = ""
  for char in unicode.fold_full(unicode.nfkc(name)).chars {
    if not char.is_space() and not unicode.is_default_ignorable(char) { visible.push_char(char) }
  }

  // Folding or a removal can leave a letter next to a mark that it should be joined with.
  unicode.nfkc(visible)
}
