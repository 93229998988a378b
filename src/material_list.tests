import tasks
import server/scenarios { Reply, TestClient, anonymous, kill, start }
import ./helpers {
  add_assembly, add_report, declare, draft, pages_of, put_component, put_declaration, signed_in,
  token_list, with_server,
}

with scenarios

// Each item is written as material / components / suppliers.
fn items_of(page: Reply) -> List<Text> {
  List.filled_by(page.int_at("items.size"), at => {
    item = "items.{at}"
    suppliers = List.filled_by(page.int_at("{item}.suppliers.size"), i => {
      page.text_at("{item}.suppliers.{i}")
    })

    "{page.text_at("{item}.material")} / {page.int_at("{item}.components")} / {suppliers.join(" ")}"
  })
}

fn listed(client: TestClient) -> List<Text> { items_of(client.get("/materials")) }

fn items_by_page(client: TestClient, limit: Int) -> List<List<Text>> {
  pages_of(client, "/materials", limit).map(page => items_of(page))
}

fn declare_acmes() {
  declare("acme/bottle", ["PET 10 0"])
  declare("acme/jar", [" pet  10 0", "Weißblech 10 0"])
  declare("acme/film", ["PE-LD 10 0"])
}

fn declare_bolts() {
  declare("bolt/wrap", ["LDPE 10 0"])
  declare("bolt/tray", ["Paper & board 10 0", "PET 10 0"])
}

const acmes: List<Text> = ["pe-ld / 1 / acme", "pet / 2 / acme", "weissblech / 1 / acme"]

const everyones: List<Text> = [
  "ldpe / 1 / bolt",
  "paper & board / 1 / bolt",
  "pe-ld / 1 / acme",
  "pet / 3 / acme bolt",
  "weissblech / 1 / acme",
]

test "the list is empty until something is declared, and needs a token" {
  with_server(() => {
    empty = signed_in("dana").get("/materials")
    expect empty.status() == 200 and empty.body == `{"items":[],"next":null}`
    expect put_component(signed_in("acme"), "acme/bottle").status() == 201
    expect signed_in("dana").get("/materials").body == empty.body
    expect anonymous().get("/materials").status() == 401
  })
}

test "a designer gets everyone's names, and a supplier gets only its own" {
  with_server(() => {
    (acme, dana) = (signed_in("acme"), signed_in("dana"))
    declare_acmes()
    expect listed(acme) == acmes and listed(dana) == acmes
    expect dana.get("/materials").json_at("items.1")
      == `{"material":"pet","components":2,"suppliers":["acme"]}`

    declare_bolts()
    expect listed(dana) == everyones
    expect listed(acme) == acmes
    expect listed(signed_in("bolt"))
      == ["ldpe / 1 / bolt", "paper & board / 1 / bolt", "pet / 1 / bolt"]
    expect listed(signed_in("acme2")).is_empty()
  })
}

test "the names come in pages" {
  with_server(() => {
    dana = signed_in("dana")
    declare_acmes()
    declare_bolts()
    expect items_by_page(dana, 2)
      == [copy everyones[..2], copy everyones[2..4], copy everyones[4..]]
    expect items_by_page(dana, 5) == [everyones]
    for limit in [0, 201] { expect dana.get("/materials?limit={limit}").status() == 400 }

    for cursor in [dana.get("/components?limit=1").text_at("next"), "pet", "706574", "m7", "mff"] {
      expect items_of(dana.get("/materials?from={cursor}")) == everyones
    }
  })
}

test "only latest declarations count, whatever is pinned, filed, renamed or revoked" {
  with_server(() => {
    (acme, dana) = (signed_in("acme"), signed_in("dana"))
    declare_acmes()
    declare_bolts()
    sent = draft([(add_assembly(dana, "pack", [("acme/film", 6)]), 1)], [("acme/film", 1)])
    report = add_report(dana, sent)
    expect dana.post("{add_report(dana, sent)}/file", "").status() == 200
    expect listed(dana) == everyones

    expect put_declaration(acme, "acme/film", ["LDPE 10 0"]).status() == 200
    corrected: List<Text> = ["ldpe / 2 / acme bolt", everyones[1], everyones[3], everyones[4]]
    expect listed(dana) == corrected
    totals = dana.get("{report}/totals")
    expect totals.text_at("total.materials.0.material") == "pe-ld"
    expect totals.text_at("total.materials.0.grams") == "60"

    expect put_declaration(acme, "acme/bottle", ["PET 9 0"]).int_at("revision") == 2
    expect put_component(acme, "acme/bottle", "A lighter bottle").status() == 200
    expect listed(dana) == corrected

    start(["SUPPLIER_TOKENS={token_list(["acme"])}", "DESIGNER_TOKENS={token_list(["dana"])}"])
    expect signed_in("bolt").get("/materials").status() == 401
    expect listed(dana) == corrected
  })
}

test "a page can end on a name with any characters" {
  // These are in byte order.
  names: List<Text> = [
    "\"a\\",
    "#1",
    "%41",
    "a",
    "a b",
    "a&limit=1",
    "a+b",
    "a/b?",
    "m61",
    "z".repeat(100),
    "é",
    "ガラス",
    "\u{fffd}",
    "🍾".repeat(25),
  ]

  with_server(() => {
    rows = names.reversed().map(name => "{name} 10 0")
    declare("acme/odd", rows.map(row => row[..]))
    expect items_by_page(signed_in("acme"), 1).flat_map(page => page)
      == names.map(name => "{name} / 1 / acme")
  })
}

type Supplier = bolt | acme2 | acme
type Part = a | b | c
type Stuff = tin | pet | paper | pe | glass
type Stuffs = List<Stuff> where 1 <= it.size <= 4
type Step = register(Supplier, Part) | declare(Supplier, Part, Stuffs) | crash
type Steps = List<Step> where it.size <= 12
type Few = Int where 1 <= it <= 4

// A plain model of a caller's list, from what each component last declared.
fn expected_for(caller: Str, latest: Map<(Supplier, Part), Stuffs>) -> List<Text> {
  Stuff.all.sorted_by(stuff => stuff.name).filter_map(stuff => {
    var suppliers = List<Text>()
    for (supplier, _), stuffs in latest {
      if stuffs.has(stuff) and (caller == "dana" or caller == supplier.name) {
        suppliers.push(supplier.name)
      }
    }

    if suppliers.is_empty() { return none }
    "{stuff.name} / {suppliers.size} / {Set.of(suppliers).keys().sorted().join(" ")}"
  })
}

test "everyone's pages agree with a plain model" (steps: Steps, limit: Few) {
  with_server(() => {
    var latest = Map<(Supplier, Part), Stuffs>()
    for step in steps {
      match step {
        :register(supplier, part) => {
          expect put_component(signed_in("dana"), "{supplier.name}/{part.name}").status() < 300
        }
        :declare(supplier, part, stuffs) => {
          rows = Set.of(stuffs).map(stuff => "{stuff.name} 10 0")
          declare("{supplier.name}/{part.name}", rows.map(row => row[..]))
          latest[(supplier, part)] = stuffs
        }
        :crash => {
          kill()
          start([])
        }
      }

      for caller in ["dana", "acme", "acme2", "bolt"] {
        pages = items_by_page(signed_in(caller), limit)
        expected = expected_for(caller, latest)
        expect pages.flat_map(page => page) == expected
        expect pages.size == max(expected.size.ceil_div(limit), 1)
      }
    }
  })
}

test "a list that races with revisions counts each component once" {
  with_server(() => {
    ids = ["acme/film", "bolt/wrap"]
    for id in ids { declare(id, ["pe-ld 10 0"]) }
    replies = simulate(only: [], () => tasks.map_index(3, i => {
      if i == 2 { return signed_in("dana").get("/materials") }
      put_declaration(signed_in(ids[i].cut('/').0), ids[i], ["ldpe 10 0"])
    }))

    expect items_of(replies[2]).join(", ") is "pe-ld / 2 / acme bolt"
      | "ldpe / 1 / acme, pe-ld / 1 / bolt" | "ldpe / 1 / bolt, pe-ld / 1 / acme"
      | "ldpe / 2 / acme bolt"
    expect listed(signed_in("dana")) == ["ldpe / 2 / acme bolt"]
  })
}
