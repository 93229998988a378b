// What a supplier says a component is made of.
import error
import json { Json }
import unicode

pub type ExactGrams = Decimal(6)
pub type ExactPercent = Decimal(4)

// A weight can't be zero, or a component could be declared and still add nothing to a total.
pub type Grams = ExactGrams where 0 < it <= 10_000_000
pub type Percent = ExactPercent where 0 <= it <= 100

pub data Material is Json { material: Text, grams: Grams, recycled_percent: Percent }
pub type Materials = List<Material> where 1 <= it.size <= 50, "must list 1 to 50 materials"

const max_name_bytes = 100

fn plain_form_of(c: Char) -> Char {
  match c {
    '\u{2010}'..='\u{2015}' | '\u{2212}' => '-'
    '\u{ff01}'..='\u{ff5e}' => Char(u8(Int(c) - 0xfee0))  // the full-width forms of ! to ~
    'ı' => 'i'
    else => c
  }
}

const dot_above = '\u{307}'

// Whether it's a mark, such as a dot below, that Unicode puts between a letter and its dot above.
fn goes_before_dot(c: Char) -> Bool { not unicode.nfd("{dot_above}{c}").starts_with("{dot_above}") }

// Folding the case of "İ" leaves an "i" with a combining dot above.
fn without_dots_on_i(folded: Str) -> Text {
  if not folded.contains("{dot_above}") { return folded }

  var kept = "", is_on_i = false
  for c in unicode.nfd(folded).chars {
    if is_on_i and c == dot_above { continue }
    kept.push_char(c)
    is_on_i = c == 'i' or (is_on_i and goes_before_dot(c))
  }

  unicode.nfc(kept)
}

// Folds the name's case, drops what can't be seen, and leaves one plain space between its words.
// Dashes, full-width forms and the Turkish forms of i become plain ASCII.
fn spelling_of(name: Str) -> Text {
  var seen = ""
  for c in name.chars {
    is_unseen = unicode.is_default_ignorable(c) or c.is_unsafe_to_print()
    if c.is_space() or not is_unseen { seen.push_char(plain_form_of(c)) }
  }

  without_dots_on_i(unicode.name_key(unicode.words(seen).join(" ")))
}

spec fn respelled(each: Material) -> Material {
  Material {
    material: spelling_of(each.material),
    grams: each.grams,
    recycled_percent: each.recycled_percent,
  }
}

// Returns the materials as they're stored: sorted by name, and with each name in one spelling, so
// that one supplier's "PET" and another's "pet" are totaled together.
pub fn normalize(sent: Materials) -> Materials {
  // Only the names' spelling and the order change. No figure is dropped, repeated or altered.
  claim if succeeds { is_permutation(result, sent.map(each => respelled(each))) }

  // So a component counts once for each material.
  claim if succeeds { result.all_distinct(each => each.material) }

  var materials = List<Material>()
  for at, each in sent {
    invariant materials == sent[..at].map(earlier => respelled(earlier))

    name = spelling_of(each.material)
    if not (1 <= name.size <= max_name_bytes) {
      fail error.with_field(error.bad_request("must be 1 to 100 bytes"), "materials[{at}].material")
    }

    if materials.any(earlier => earlier.material == name) {
      fail error.with_field(error.bad_request("is listed twice"), "materials[{at}].material")
    }

    materials.push(Material { ..each, material: name })
  }

  materials.sort_by(each => each.material[..])
  materials
}
