import tasks
import server/scenarios { power_loss, start, wait }
import ./helpers {
  add_assembly, add_report, declare, design, draft, figures_at, put_component, put_declaration,
  refusal, signed_in, totals_of, with_server,
}

with scenarios

data Goods { pack: Text, case: Text, pallet: Text }

// Everything is declared but the pallet's base.
fn set_up() -> Goods {
  dana = signed_in("dana")
  declare("acme/bottle", ["PET 20.5 30"])
  declare("bolt/cap", ["HDPE 2 0"])
  declare("bolt/film", ["LDPE 10 50"])
  declare("bolt/tray", ["board 95 80"])
  _ = put_component(signed_in("bolt"), "bolt/base")
  pack = add_assembly(dana, "pack", [("acme/bottle", 6), ("bolt/cap", 6), ("bolt/film", 1)])
  case = add_assembly(dana, "case", [(pack, 4), ("bolt/tray", 1)])
  pallet = add_assembly(dana, "pallet", [(case, 50), ("bolt/base", 1), ("bolt/film", 30)])
  Goods { pack, case, pallet }
}

fn Goods.year(self, pins: [(Text, Int)] = []) -> Text {
  draft([(@pallet, 10), (@case, 3), (@pack, 2), (@pack, 3)], pins)
}

test "designers share drafts, which survive a power failure and are listed without their lines" {
  with_server(() => {
    (goods, dana, eli) = (set_up(), signed_in("dana"), signed_in("eli"))
    sent = goods.year([("acme/bottle", 1)])
    created = dana.post("/reports", sent)
    id = created.text_at("id")
    heading = "\{\"id\":\"{id}\","
      + `"name":"A year","first_day":"2026-01-01","last_day":"2026-12-31",`
      + `"status":"draft","filed_at":null,"filed_by":null`
    lines = sent.cut_text(`"2026-12-31"`).1 else panic("that's its last day")
    expect created.status() == 201 and created.body == heading + lines
    expect eli.post("/reports", goods.year().replace(`,"pins":[]`, "")).json_at("pins") == "[]"

    power_loss()
    start([])
    expect eli.get("/reports/{id}").body == created.body
    expect eli.get("/reports/nothing").status() == 404
    first = eli.get("/reports?limit=1")
    expect first.json_at("items") == "[{heading}}]"
    second = eli.get("/reports?from={first.text_at("next")}")
    expect second.int_at("items.size") == 1 and second.json_at("next") == "null"
  })
}

test "the lines that a list leaves out don't shorten its pages" {
  with_server(() => {
    (goods, dana) = (set_up(), signed_in("dana"))
    longest = draft(List.filled(2000, (goods.pack, 1_000_000_000)))
    for _ in 0..21 { _ = add_report(dana, longest) }
    expect dana.get("/reports?limit=20").int_at("items.size") == 20
  })
}

test "a bad draft is refused, and stores nothing" {
  with_server(() => {
    (goods, dana) = (set_up(), signed_in("dana"))
    for bad in [
      goods.year().replace("2026-12-31", "2026-02-30"),
      goods.year().replace("2026-12-31", "2025-12-31"),
      goods.year().replace("2026-01-01", "2026-1-1"),
      goods.year().replace("A year", " "),
      draft([]),
      draft(List.filled(2001, (goods.pack, 1))),
      draft([(goods.pack, 0)]),
      draft([(goods.pack, 1_000_000_001)]),
      goods.year([("acme/bottle", 1), ("bolt/cap", 1), ("acme/bottle", 1)]),
      goods.year(List.filled_by(2001, i => ("acme/{i}", 1))),
    ] {
      expect dana.post("/reports", bad).status() == 400
    }

    twice = goods.year([("acme/bottle", 1), ("acme/bottle", 9)])
    expect dana.post("/reports", twice).status() == 400
    expect dana.post("/reports", twice).text_at("field") == "pins[1]"

    for id in ["acme/bottle", "acme/nothing", "bolt/base", "nobody/bottle"] {
      for revision in [0, 3] {
        no_revision = dana.post("/reports", goods.year([(id, revision)]))
        expect refusal(no_revision) == "422 unknown_revision"
        expect no_revision.text_at("field") == "pins[0]"
      }
    }

    expect dana.delete("/assemblies/{goods.pallet}").status() == 204
    no_pallet = dana.post("/reports", draft([(goods.pack, 1), (goods.pallet, 1)]))
    expect refusal(no_pallet) == "422 unknown_assembly"
    expect no_pallet.text_at("field") == "shipments[1]"
    expect dana.get("/reports").int_at("items.size") == 0
  })
}

test "a draft can be replaced or deleted, and until then it keeps what it ships" {
  with_server(() => {
    (goods, dana, eli) = (set_up(), signed_in("dana"), signed_in("eli"))
    report = add_report(dana, goods.year([("acme/bottle", 1)]))
    before = dana.get(report).body
    expect refusal(dana.delete("/assemblies/{goods.pallet}")) == "409 in_use"
    expect refusal(eli.put(report, draft([("nothing", 1)]))) == "422 unknown_assembly"
    expect refusal(eli.put(report, goods.year([("bolt/cap", 2)]))) == "422 unknown_revision"
    expect eli.put(report, draft([])).status() == 400
    expect dana.get(report).body == before

    replaced = eli.put(report, draft([(goods.case, 7)]))
    expect replaced.status() == 200 and replaced.body == dana.get(report).body
    expect replaced.int_at("shipments.0.quantity") == 7 and replaced.json_at("pins") == "[]"
    expect dana.delete("/assemblies/{goods.pallet}").status() == 204
    expect refusal(dana.delete("/assemblies/{goods.case}")) == "409 in_use"

    expect eli.delete(report).status() == 204
    for reply in [dana.get(report), dana.delete(report), dana.put(report, goods.year())] {
      expect reply.status() == 404
    }

    expect dana.delete("/assemblies/{goods.case}").status() == 204
  })
}

test "when one designer deletes a pallet as another ships it, only one succeeds" {
  with_server(() => {
    (goods, dana, eli) = (set_up(), signed_in("dana"), signed_in("eli"))
    statuses = simulate(only: [], () => tasks.map_index(2, i => {
      if i == 0 { return dana.delete("/assemblies/{goods.pallet}").status() }
      eli.post("/reports", goods.year()).status()
    }))

    expect statuses == [204, 422] or statuses == [409, 201]
  })
}

test "a draft's totals cover all of its shipments, and follow the declarations that it doesn't pin" {
  with_server(() => {
    (goods, dana) = (set_up(), signed_in("dana"))
    report = add_report(dana, goods.year())
    partial = totals_of(report)
    expect partial.text_at("status") == "draft" and partial.json_at("filed_at") == "null"
    expect not partial.contains("shipments") and not partial.contains("pins")
    expect partial.json_at("complete") == "false" and partial.json_at("total") == "null"
    expect partial.json_at("missing")
      == `[{"supplier":"bolt","code":"base","name":"A part","count":"10","revision":null}]`
    expect figures_at(partial, "declared_so_far") == "343250 124240.3 36.20"
    expect figures_at(partial, "declared_so_far.levels.2") == "3000 1500 50.00"

    declare("bolt/base", ["wood 20000 0"])
    whole = totals_of(report)
    expect figures_at(whole, "total") == "543250 124240.3 22.87"
    expect figures_at(whole, "total.levels.0") == "292465 84512.3 28.90"
    expect figures_at(whole, "total.levels.1") == "47785 38228 80.00"
    expect figures_at(whole, "total.levels.2") == "203000 1500 0.74"
    for (path, grams) in [
      ("total.materials.2", "23170"),
      ("total.levels.0.materials.1", "20170"),
      ("total.levels.2.materials.0", "3000"),
    ] {
      expect whole.text_at("{path}.material") == "ldpe" and whole.text_at("{path}.grams") == grams
    }

    expect whole.int_at("components.size") == 5 and whole.text_at("components.3.code") == "film"
    expect whole.text_at("components.3.count") == "2317"

    declare("acme/bottle", ["PET 18.9 100"])
    expect figures_at(totals_of(report), "total") == "523886.8 278540.8 53.17"
    expect dana.put(report, goods.year([("acme/bottle", 1)])).status() == 200
    as_before =
      totals_of(report).body.replace(fingerprint_now(report), whole.text_at("fingerprint"))
    expect as_before == whole.body and whole.int_at("components.0.revision") == 1

    own = totals_of("/assemblies/{goods.pack}")
    expect figures_at(own, "total") == "135.4 118.4 87.44"
    expect own.int_at("components.0.revision") == 2 and not own.contains("levels")
  })
}

test "a report can be for one day and a billion packs, and a pin on something unshipped is idle" {
  with_server(() => {
    (goods, dana) = (set_up(), signed_in("dana"))
    declare("acme/bottle", ["PET 18.9 100"])
    sent = draft([(goods.pack, 1_000_000_000)], [("bolt/tray", 1)])
    report = add_report(dana, sent.replace("-01-01", "-06-30").replace("-12-31", "-06-30"))
    reply = totals_of(report)
    expect figures_at(reply, "total") == "135400000000 118400000000 87.44"
    expect figures_at(reply, "total.levels.0") == "135400000000 118400000000 87.44"
    expect reply.int_at("total.levels.size") == 3
      and reply.text_at("total.levels.0.level") == "pack"
    empty = `"grams":"0","recycled_grams":"0","recycled_percent":null,"materials":[]`
    expect reply.json_at("total.levels.1") == "\{\"level\":\"case\",{empty}}"
    expect reply.json_at("total.levels.2") == "\{\"level\":\"pallet\",{empty}}"
    expect reply.text_at("last_day") == "2026-06-30" and not reply.contains("tray")

    expect dana.delete(report).status() == 204 and totals_of(report).status() == 404
  })
}

test "a complete draft is filed once, and a retry gets the first reply" {
  with_server(() => {
    (goods, dana) = (set_up(), signed_in("dana"))
    eli = signed_in("eli").with_header("idempotency-key", "filing-2026")
    report = add_report(dana, goods.year())
    expect refusal(eli.post("{report}/file", "")) == "409 incomplete"
    expect dana.get(report).text_at("status") == "draft"
    expect dana.post("/reports/nothing/file", "").status() == 404

    declare("bolt/base", ["wood 20000 0"])
    drafted = totals_of(report)
    wait(48h)
    filed = eli.post("{report}/file", "")
    expect filed.status() == 200 and filed.text_at("status") == "filed"
    expect filed.text_at("filed_by") == "eli"
      and filed.text_at("filed_at").starts_with("2027-03-03T09")
    again = eli.post("{report}/file", "")
    expect again.status() == 200 and again.body == filed.body

    for reply in [
      signed_in("eli").post("{report}/file", ""),
      dana.put(report, goods.year()),
      dana.put(report, draft([("nothing", 1)])),
      dana.delete(report),
    ] {
      expect refusal(reply) == "409 already_filed"
    }

    expect dana.get(report).body == filed.body and totals_of(report).text_at("filed_by") == "eli"
    for field in ["complete", "total", "declared_so_far", "missing", "components"] {
      expect totals_of(report).json_at(field) == drafted.json_at(field)
    }
  })
}

fn fingerprint_now(report: Str) -> Text { totals_of(report).text_at("fingerprint") }

fn file_with(report: Str, fingerprint: Str) -> scenarios.Reply {
  signed_in("dana").post("{report}/file?fingerprint={fingerprint}", "")
}

test "a filing that has a fingerprint files only the draft and totals that came with it" {
  with_server(() => {
    dana = signed_in("dana")
    declare("bolt/film", ["LDPE 10 0"])
    sent = draft([(add_assembly(dana, "pack", [("bolt/film", 1)]), 1)])
    report = add_report(dana, sent)
    expect totals_of(report).text_at("total.grams") == "10"
    first = fingerprint_now(report)
    declare("acme/bottle", ["PET 20 0"])
    start([])
    expect fingerprint_now(report) == first

    declare("bolt/film", ["LDPE 1000 0"])
    for stale in [first[..], "", "%20", "%ff", "%", "x&fingerprint=y"] {
      expect refusal(file_with(report, stale)) == "409 changed"
    }

    expect totals_of(report).text_at("status") == "draft"
    expect totals_of(report).text_at("total.grams") == "1000"
    second = fingerprint_now(report)
    expect second != first

    expect signed_in("eli").put(report, sent.replace("-12-31", "-12-30")).status() == 200
    expect refusal(file_with(report, second)) == "409 changed"
    expect file_with(report, fingerprint_now(report)).status() == 200
    expect totals_of(report).text_at("total.grams") == "1000"
    expect not totals_of(report).contains("fingerprint")
    expect refusal(file_with(report, first)) == "409 already_filed"
    expect file_with("/reports/nothing", first).status() == 404
  })
}

test "an incomplete draft is refused as that first, and a filing needn't have a fingerprint" {
  with_server(() => {
    dana = signed_in("dana")
    _ = put_component(dana, "bolt/cap")
    report = add_report(dana, draft([(add_assembly(dana, "pack", [("bolt/cap", 1)]), 1)]))
    earlier = fingerprint_now(report)
    expect refusal(file_with(report, earlier)) == "409 incomplete"
    expect refusal(file_with(report, "x")) == "409 incomplete"

    declare("bolt/cap", ["HDPE 2 0"])
    expect refusal(file_with(report, earlier)) == "409 changed"
    expect refusal(dana.post("{report}/file?fingerprint", "")) == "409 changed"
    expect dana.post("{report}/file{each("", "?", "?other=%ff&other=%")}", "").status() == 200
    expect totals_of(report).text_at("total.grams") == "2"
  })
}

test "a filed report holds nothing up, and reads the same whatever happens next" {
  with_server(() => {
    (goods, dana) = (set_up(), signed_in("dana"))
    declare("bolt/base", ["wood 20000 0"])
    declare("acme/bottle", ["PET 18.9 100"])
    report = add_report(dana, goods.year([("acme/bottle", 1)]))
    other = add_report(dana, draft([(goods.pack, 1_000_000_000)]))
    (filed, totals) = (dana.post("{report}/file", ""), totals_of(report))
    expect figures_at(totals, "total") == "543250 124240.3 22.87"

    declare("bolt/cap", ["HDPE 3 0"])
    expect put_component(signed_in("bolt"), "bolt/cap", "Tethered cap").status() == 200
    bigger = design("case", [(goods.pack, 5), ("bolt/tray", 1)])
    expect dana.put("/assemblies/{goods.case}", bigger).status() == 200
    expect dana.delete("/assemblies/{goods.pallet}").status() == 204
    power_loss()
    start([])

    expect dana.get(report).body == filed.body and totals_of(report).body == totals.body
    expect totals_of(other).text_at("total.grams") == "141400000000"
    listed = dana.get("/reports")
    expect listed.text_at("items.0.status") == "filed"
      and listed.text_at("items.1.status") == "draft"
    expect not listed.contains("shipments") and not listed.contains("pins")
  })
}

test "a filed report keeps the name and level that each shipment had when it was filed" {
  with_server(() => {
    dana = signed_in("dana")
    declare("bolt/film", ["LDPE 10 0"])
    pack = dana.post("/assemblies", design("pack", [("bolt/film", 1)], "Pouch")).text_at("id")
    spring = design("pallet", [(pack, 100)], "Spring pallet")
    pallet = dana.post("/assemblies", spring).text_at("id")
    report = add_report(dana, draft([(pallet, 3), (pack, 5)]))
    (first, second) = ("\"id\":\"{pallet}\",\"quantity\":3", "\"id\":\"{pack}\",\"quantity\":5")
    expect dana.get(report).json_at("shipments") == "[\{{first}},\{{second}}]"

    expect dana.put("/assemblies/{pallet}", spring.replace("Spring", "Summer")).status() == 200
    shipped = "[\{{first},\"name\":\"Summer pallet\",\"level\":\"pallet\"},"
      + "\{{second},\"name\":\"Pouch\",\"level\":\"pack\"}]"
    expect dana.post("{report}/file", "").json_at("shipments") == shipped

    expect dana.delete("/assemblies/{pallet}").status() == 204
    expect dana.put("/assemblies/{pack}", design("pack", [("bolt/film", 1)], "Bag")).status() == 200
    start([])
    expect dana.get(report).json_at("shipments") == shipped
    expect totals_of(report).text_at("total.grams") == "3050"
  })
}

test "a supplier gets the same 403 from every route, for any report or none" {
  with_server(() => {
    (goods, dana, acme) = (set_up(), signed_in("dana"), signed_in("acme"))
    sent = draft([(goods.pack, 1)])
    filed = add_report(dana, sent)
    expect dana.post("{filed}/file", "").status() == 200
    var replies: List<scenarios.Reply> = [acme.get("/reports"), acme.post("/reports", sent)]
    for report in [filed, add_report(dana, sent), "/reports/nothing"] {
      replies.append([acme.get(report), acme.put(report, sent), acme.delete(report)])
      replies.append([acme.get("{report}/totals"), acme.post("{report}/file", "")])
    }

    expect replies.all(reply => reply.status() == 403 and reply.body == replies[0].body)
  })
}

test "when a filing races with another change to its report, one of them comes first" {
  with_server(() => {
    (goods, dana, eli) = (set_up(), signed_in("dana"), signed_in("eli"))
    report = add_report(dana, draft([(goods.pack, 1)]))
    rival = each("file", "replace", "delete")
    statuses = simulate(only: [], () => tasks.map_index(2, i => {
      if i == 0 { return eli.post("{report}/file", "").status() }
      match rival {
        "file" => dana.post("{report}/file", "").status()
        "replace" => dana.put(report, draft([(goods.pack, 2)])).status()
        else => dana.delete(report).status()
      }
    }))

    totals = totals_of(report)
    if rival == "delete" and statuses == [404, 204] {
      expect totals.status() == 404
      return
    }

    outcome = "{totals.text_at("filed_by")} filed {totals.text_at("total.grams")} g"
    expect (statuses == [200, 409] and outcome == "eli filed 145 g")
      or (rival == "file" and statuses == [409, 200] and outcome == "dana filed 145 g")
      or (rival == "replace" and statuses == [200, 200] and outcome == "eli filed 290 g")
  })
}

test "whatever races with a filing that has a fingerprint, it files what was checked or nothing" {
  with_server(() => {
    (goods, eli, bolt) = (set_up(), signed_in("eli"), signed_in("bolt"))
    report = add_report(eli, draft([(goods.pack, 1)]))
    (drafted, checked) = (eli.get(report), totals_of(report))
    rival = each("revise", "rename", "redesign", "replace")
    replies = simulate(only: [], () => tasks.map_index(2, i => {
      if i == 0 { return file_with(report, checked.text_at("fingerprint")) }
      match rival {
        "revise" => put_declaration(bolt, "bolt/cap", ["HDPE 3 0"])
        "rename" => put_component(bolt, "bolt/cap", "Tethered cap")
        "redesign" => eli.put("/assemblies/{goods.pack}", design("pack", [("bolt/cap", 1)]))
        else => eli.put(report, draft([(goods.pack, 1)], [("bolt/tray", 1)]))
      }
    }))

    if replies[0].status() != 200 {
      expect refusal(replies[0]) == "409 changed" and eli.get(report).text_at("status") == "draft"
      return
    }

    expect eli.get(report).json_at("pins") == drafted.json_at("pins")
    for field in ["total", "components"] {
      expect totals_of(report).json_at(field) == checked.json_at(field)
    }
  })
}

test "whatever fails or changes during a filing, it's whole and lasting, or it never happened" {
  with_server(() => {
    (goods, dana, eli) = (set_up(), signed_in("dana"), signed_in("eli"))
    report = add_report(dana, draft([(goods.pack, 1)]))
    replies = simulate(() => tasks.map_index(3, i => match i {
      0 => eli.post("{report}/file", "")
      1 => put_declaration(signed_in("bolt"), "bolt/cap", ["HDPE 3 0"])
      else => dana.put("/assemblies/{goods.pack}", design("pack", [("bolt/base", 1)]))
    }))

    totals = totals_of(report)
    if totals.text_at("status") == "draft" {
      expect replies[0].end is not :status(200)
      return
    }

    expect totals.text_at("total.grams")
      == ["145", "151"][totals.int_at("components.1.revision") - 1]
    declare("acme/bottle", ["PET 18.9 100"])
    power_loss()
    start([])
    expect totals_of(report).body == totals.body
  })
}

test "copies of a write that race under one key all get its reply" {
  with_server(() => {
    (goods, dana) = (set_up(), signed_in("dana"))
    sent = draft(List.filled(each(1, 100), (goods.pack, 1)))
    path = each("/reports", "{add_report(dana, sent)}/file")
    retrying = dana.with_header("idempotency-key", "k")
    replies = simulate(only: [], () => tasks.map_index(3, _ => retrying.post(path, sent)))

    stored = dana.get("/reports/{replies[0].text_at("id")}").body
    expect replies.all(reply => reply.status() == replies[0].status() and reply.body == stored)
    expect replies.count(reply => reply.contains("x-already-done")) == 2

    other = add_report(dana, sent)
    expect refusal(retrying.post("{other}/file", sent)) == "409 key_reused"
  })
}
