// No claim says which spellings are one material, so these try what a reader would take for one.

// Marks from spreadsheets, word processors and web pages, and control characters.
const unseen: List<Text> = [
  "\u{feff}",
  "\u{200b}",
  "\u{200d}",
  "\u{200e}",
  "\u{202e}",
  "\u{2060}",
  "\u{ad}",
  "\u{fe0f}",
  "\u{0}",
  "\u{1b}",
  "\u{7f}",
]

const gaps: List<Text> = [" ", "  ", "\t", "\r\n", "\u{a0}", "\u{202f}", "\u{3000}"]
const names: List<Text> = ["pet", "kraft paper", "papier recyclé", "pe-ld 04", "ガラス", ""]

// Returns none if the name is refused.
fn stored_name(sent: Str) -> Text? {
  stored = normalize([Material { material: sent, grams: 1, recycled_percent: 0 }]) catch _ {
    return none
  }

  copy stored[0].material
}

// Returns `name` as someone else's tools might write it. Each choice changes one character.
fn retyped(name: Str, choices: [u8]) -> Text {
  var typed = ""
  for at, c in " {name} ".char_list() {
    choice = Int(choices.get(at) else 0)
    if choice % 3 == 1 { typed.add(unseen[choice % unseen.size]) }
    if c == ' ' {
      typed.add(gaps[choice % gaps.size])
    } else {
      typed.add(if choice % 2 == 1 { unicode.upper(unicode.nfd("{c}")) } else { "{c}" })
    }
  }

  typed
}

test "however a name is typed, it's the material that it looks like" (choices: [u8; 16]) {
  for name in names {
    expect stored_name(retyped(name, choices)) == if name.is_empty() { none } else { some(name) }
  }
}

test "a stored name can be seen, and is the same material when it's sent again" (sent: Text) {
  if stored_name(sent) is some(name) { expect not name.is_blank() and stored_name(name) == name }
}

test "names that look different stay apart" {
  for name in ["pe t", "pét", "pet-g", "petg", "r-pet", "pet 1"] {
    expect stored_name(name) == name
  }
}
