import server/scenarios { start }
import ./goods { Pouch, set_up_pouch }
import ./helpers {
  add_assembly, add_report, declare, draft, file_with, fingerprint_now, put_component, refusal,
  signed_in, totals_of, with_server,
}

with scenarios

test "a filing that has a fingerprint files only the draft and totals that came with it" {
  with_server(() => {
    dana = signed_in("dana")
    declare("bolt/film", ["LDPE 10 0"])
    sent = draft([(add_assembly(dana, "pack", [("bolt/film", 1)]), 1)])
    report = add_report(dana, sent)
    expect totals_of(report).text_at("total.grams") == "10"
    first = fingerprint_now(report)
    declare("acme/bottle", ["PET 20 0"])
    start([])
    expect fingerprint_now(report) == first

    declare("bolt/film", ["LDPE 1000 0"])
    for stale in [first[..], "", "%20", "%ff", "%", "x&fingerprint=y"] {
      expect refusal(file_with(report, stale)) == "409 changed"
    }

    expect totals_of(report).text_at("status") == "draft"
    expect totals_of(report).text_at("total.grams") == "1000"
    second = fingerprint_now(report)
    expect second != first

    expect signed_in("eli").put(report, sent.replace("-12-31", "-12-30")).status() == 200
    expect refusal(file_with(report, second)) == "409 changed"
    expect file_with(report, fingerprint_now(report)).status() == 200
    expect totals_of(report).text_at("total.grams") == "1000"
    expect not totals_of(report).contains("fingerprint")
    expect refusal(file_with(report, first)) == "409 already_filed"
    expect file_with("/reports/nothing", first).status() == 404
  })
}

test "an incomplete draft is refused as that first, and a filing needn't have a fingerprint" {
  with_server(() => {
    dana = signed_in("dana")
    _ = put_component(dana, "bolt/cap")
    report = add_report(dana, draft([(add_assembly(dana, "pack", [("bolt/cap", 1)]), 1)]))
    earlier = fingerprint_now(report)
    expect refusal(file_with(report, earlier)) == "409 incomplete"
    expect refusal(file_with(report, "x")) == "409 incomplete"

    declare("bolt/cap", ["HDPE 2 0"])
    expect refusal(file_with(report, earlier)) == "409 changed"
    expect refusal(dana.post("{report}/file?fingerprint", "")) == "409 changed"
    expect dana.post("{report}/file{each("", "?", "?other=%ff&other=%")}", "").status() == 200
    expect totals_of(report).text_at("total.grams") == "2"
  })
}

test "a fingerprint comes back when its draft does, but not when only the grams do" {
  with_server(() => {
    Pouch { pack, report } = set_up_pouch()
    (eli, first) = (signed_in("eli"), fingerprint_now(report))
    expect eli.put(report, draft([(pack, 2)])).status() == 200
    expect fingerprint_now(report) != first
    expect eli.put(report, draft([(pack, 1)])).status() == 200
    expect fingerprint_now(report) == first

    for grams in [12, 10] { declare("bolt/film", ["LDPE {grams} 0"]) }
    totals = totals_of(report)
    expect totals.text_at("total.grams") == "10" and totals.int_at("components.0.revision") == 3
    expect refusal(file_with(report, first)) == "409 changed"
  })
}

test "a pin keeps a fingerprint through a revision, but not through a renaming" {
  with_server(() => {
    Pouch { pack, report } = set_up_pouch()
    expect signed_in("dana").put(report, draft([(pack, 1)], [("bolt/film", 1)])).status() == 200
    pinned = fingerprint_now(report)
    declare("bolt/film", ["LDPE 12 0"])
    expect fingerprint_now(report) == pinned

    expect put_component(signed_in("bolt"), "bolt/film", "Thin film").status() == 200
    totals = totals_of(report)
    expect totals.text_at("total.grams") == "10" and totals.int_at("components.0.revision") == 1
    expect totals.text_at("components.0.name") == "Thin film"
    expect fingerprint_now(report) != pinned
  })
}

// A designer may check a draft before an upgrade and file it afterward.
test "a fingerprint is the one that an earlier build gave" {
  drafted = `{"name":"A year","first_day":"2026-01-01","last_day":"2026-12-31",`
    + `"shipments":[{"id":"0664774f3cf240b5e7ed2d73db305666","quantity":1}],`
    + `"pins":[{"supplier":"acme","code":"film","revision":1}]}`
  figures = `"grams":"10","recycled_grams":"0","recycled_percent":"0.00"`
  film = "{figures},\"materials\":[\{\"material\":\"ldpe\",{figures}}]"
  empty = `"grams":"0","recycled_grams":"0","recycled_percent":null,"materials":[]`
  levels = [("pack", film), ("case", empty), ("pallet", empty)].map(
    ((level, rest)) => "\{\"level\":\"{level}\",{rest}}"
  )
  totals = "\{\"complete\":true,\"total\":\{{film},\"levels\":[{levels.join(",")}]},"
    + `"declared_so_far":null,"missing":[],"components":[`
    + `{"supplier":"acme","code":"film","name":"A part","count":"1","revision":1}]}`

  id = "0664774f3cf62892bc3a896c8e6b1bb6"
  expect fingerprint_of(id, json.decode<Draft>(drafted), json.decode<Summary>(totals))
    == "0a00bab4d623c68ec58d9a56786ae2c4e6eb2e4518853c83f9797399d8b1c5ae"
}
