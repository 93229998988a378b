// No claim says which spellings are one material, so these try what a reader would take for one.
import server/scenarios
import ./helpers {
  add_assembly, declare, figures_at, put_declaration, signed_in, totals_of, with_server,
}
import ./materials { Material, normalize }

// Marks from spreadsheets, word processors and web pages, and control characters.
const unseen: List<Text> = [
  "\u{feff}",
  "\u{200b}",
  "\u{200d}",
  "\u{200e}",
  "\u{202e}",
  "\u{2060}",
  "\u{ad}",
  "\u{fe0f}",
  "\u{0}",
  "\u{1b}",
  "\u{7f}",
]

const gaps: List<Text> = [" ", "  ", "\t", "\r\n", "\u{a0}", "\u{202f}", "\u{3000}"]
const dashes = "-\u{2010}\u{2011}\u{2012}\u{2013}\u{2014}\u{2015}\u{2212}\u{ff0d}"
const ways_to_write_i: List<Text> = ["i", "I", "İ", "ı", "i\u{307}", "I\u{307}", "Ｉ\u{307}"]

const names: List<Text> = [
  "pet",
  "kraft paper",
  "papier recyclé",
  "pe-ld 04",
  "ガラス",
  "kağit",
  "alüminyum",
  "!(pe/pa)~",
  "",
]

// Returns none if the name is refused.
fn stored_name(sent: Str) -> Text? {
  stored = normalize([Material { material: sent, grams: 1, recycled_percent: 0 }]) catch _ {
    return none
  }

  copy stored[0].material
}

// Returns `name` as someone else's tools might write it. Each choice changes one character.
fn retyped(name: Str, choices: [u8]) -> Text {
  var typed = ""
  for at, c in " {name} ".char_list() {
    choice = Int(choices.get(at) else 0)
    if choice % 3 == 1 { typed.add(unseen[choice % unseen.size]) }
    if c == ' ' {
      typed.add(gaps[choice % gaps.size])
    } else if c == '-' {
      typed.push_char(dashes.char_list()[choice % dashes.char_count()])
    } else if c == 'i' {
      typed.add(ways_to_write_i[choice % ways_to_write_i.size])
    } else if c is '!'..='~' and choice % 5 == 2 {
      wide = Char.of(u32(0xff01 + Int(c) - 0x21)) else panic("that's a full-width form")
      typed.add(if choice % 2 == 1 { unicode.upper("{wide}") } else { "{wide}" })
    } else {
      typed.add(if choice % 2 == 1 { unicode.upper(unicode.nfd("{c}")) } else { "{c}" })
    }
  }

  typed
}

test "however a name is typed, it's the material that it looks like" (choices: [u8; 16]) {
  for name in names {
    expect stored_name(retyped(name, choices)) == if name.is_empty() { none } else { some(name) }
  }
}

test "a stored name can be seen, and is the same material when it's sent again" (sent: Text) {
  if stored_name(sent) is some(name) { expect not name.is_blank() and stored_name(name) == name }
}

test "names that look different stay apart" {
  for name in ["pe t", "pét", "pet-g", "petg", "r-pet", "pet 1", "рет", "ż", "í", "ị", "j\u{307}"] {
    expect stored_name(name) == name
  }
}

// Letters, and marks that go above, below and through them. Drawn text seldom has these together.
const pieces = "iIİıＩｉﬁíịįz\u{307}\u{301}\u{323}\u{328}\u{334}\u{200b} "

test "a name's marks can be composed or not, and its stored form is final" (choices: [u8; 5]) {
  sent = choices.map(choice => "{pieces.char_list()[choice % pieces.char_count()]}").join("")
  stored = stored_name(sent)
  expect stored_name(unicode.nfd(sent)) == stored and stored_name(unicode.nfc(sent)) == stored
  if stored is some(name) {
    expect stored_name(name) == name and not name.contains("i\u{307}") and not name.contains("ı")
  }
}

test "an i loses its dot and keeps its other marks" {
  way = each(0..ways_to_write_i.size)
  for (mark, name) in [("\u{301}", "í"), ("\u{323}", "ị"), ("\u{307}", "i")] {
    expect stored_name(ways_to_write_i[way] + mark) == name
  }
}

test "just the listed characters count as others, and the rest only have their case folded" {
  for code in 0x21..0x1_0000 {
    c = Char.of(u32(code)) else continue
    if c.is_space() or c.is_unsafe_to_print() or unicode.is_default_ignorable(c) { continue }

    expect stored_name("{c}") == match code {
      0x2010..=0x2015 | 0x2212 => "-"
      0xff01..=0xff5e => unicode.lower(unicode.nfkc("{c}"))
      0x130 | 0x131 => "i"
      else => unicode.name_key("{c}")
    }
  }
}

test "a name's length is that of its stored form" {
  for wide in ["Ｐ", "İ", "\u{2011}"] {
    expect stored_name(wide.repeat(100))?.size == 100 and stored_name(wide.repeat(101)) is none
  }
}

test "names that look the same are one material, and a name that shows nothing is refused"
    with scenarios {
  with_server(() => {
    declare("acme/bottle", ["PET 20 100"])
    declare("bolt/cap", ["\u{feff}PET 2 0"])  // A spreadsheet's export begins with this mark.
    pack = add_assembly(signed_in("dana"), "pack", [("acme/bottle", 1), ("bolt/cap", 1)])
    expect totals_of("/assemblies/{pack}").text_at("total.materials.0.material") == "pet"
    expect figures_at(totals_of("/assemblies/{pack}"), "total.materials.0") == "22 20 90.91"

    expect put_declaration(signed_in("bolt"), "bolt/cap", ["\u{200b} 2 0"]).status() == 400
  })
}

test "a name is one material, whichever dash, width or Turkish i it's written with" with scenarios {
  with_server(() => {
    (acme, dana) = (signed_in("acme"), signed_in("dana"))
    declare("acme/film", ["PE-LD 10 0"])
    declare("bolt/wrap", ["PE\u{2011}LD 5 30"])
    declare("bolt/sleeve", ["ＰＥ－ＬＤ 5 50"])
    pack = add_assembly(dana, "pack", [("acme/film", 1), ("bolt/wrap", 1), ("bolt/sleeve", 1)])
    totals = totals_of("/assemblies/{pack}")
    expect totals.int_at("total.materials.size") == 1
    expect totals.text_at("total.materials.0.material") == "pe-ld"
    expect figures_at(totals, "total.materials.0") == "20 4 20.00"
    expect dana.get("/materials").json_at("items")
      == `[{"material":"pe-ld","components":3,"suppliers":["acme","bolt"]}]`

    twice = put_declaration(acme, "acme/film", ["KAĞIT 1 0", "Kağıt 1 0"])
    expect twice.status() == 400 and twice.contains("is listed twice")

    // The last of these is in Cyrillic.
    four = put_declaration(acme, "acme/film", ["ALÜMİNYUM 1 0", "Kağıt 1 0", "PET 1 0", "РЕТ 1 0"])
    expect List.filled_by(4, at => four.text_at("materials.{at}.material")).join(" ")
      == "alüminyum kağit pet рет"
  })
}
