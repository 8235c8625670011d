// The rules on names: which are blank, and which look alike.
import unicode

// A household's or a part's name, exactly as it was typed.
pub type Name = Text where has_visible_char(it), "can't be blank"

// `Str.is_blank` won't do, since it takes most invisible characters for text.
fn has_visible_char(text: Str) -> Bool { text.chars.any(char => is_visible(char)) }

fn is_visible(char: Char) -> Bool {
  not char.is_space() and not unicode.is_default_ignorable(char)
}

pub spec fn look_alike(name: Name, other: Name) -> Bool {
  name != other and look_of(name) == look_of(other)
}

// What's left of a name without its width, case, whitespace and invisible characters, and with a
// hyphen for each dash.
pub fn look_of(name: Name) -> Text {
  var visible = ""
  for char in unicode.fold_full(unicode.nfkc(name)).chars {
    if is_visible(char) {
      visible.push_char(if is_dash(char) { '-' } else { char })
    }
  }

  // Folding or a removal can leave a letter next to a mark that it should be joined with.
  unicode.nfkc(visible)
}

// U+2212 is the minus sign, and U+30FC is the long vowel mark that a Japanese keyboard types for
// `-`.
fn is_dash(char: Char) -> Bool { char is '\u{2010}'..='\u{2015}' | '\u{2212}' | '\u{30fc}' }
