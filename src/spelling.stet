// The one spelling in which a material's name is stored, so that names which look alike add up.
import unicode

fn plain_form_of(c: Char) -> Char {
  match c {
    '\u{2010}'..='\u{2015}' | '\u{2212}' => '-'
    '\u{ff01}'..='\u{ff5e}' => Char(u8(Int(c) - 0xfee0))  // the full-width forms of ! to ~
    'ı' => 'i'
    else => c
  }
}

const dot_above = '\u{307}'

// Whether it's a mark, such as a dot below, that Unicode puts between a letter and its dot above.
fn goes_before_dot(c: Char) -> Bool { not unicode.nfd("{dot_above}{c}").starts_with("{dot_above}") }

// Folding the case of "İ" leaves an "i" with a combining dot above.
fn without_dots_on_i(folded: Str) -> Text {
  if not folded.contains("{dot_above}") { return folded }

  var kept = "", is_on_i = false
  for c in unicode.nfd(folded).chars {
    if is_on_i and c == dot_above { continue }
    kept.push_char(c)
    is_on_i = c == 'i' or (is_on_i and goes_before_dot(c))
  }

  unicode.nfc(kept)
}

// Folds the name's case, drops what can't be seen, and leaves one plain space between its words.
// Dashes, full-width forms and the Turkish forms of i become plain ASCII.
pub fn spelling_of(name: Str) -> Text {
  var seen = ""
  for c in name.chars {
    is_unseen = unicode.is_default_ignorable(c) or c.is_unsafe_to_print()
    if c.is_space() or not is_unseen { seen.push_char(plain_form_of(c)) }
  }

  without_dots_on_i(unicode.name_key(unicode.words(seen).join(" ")))
}
