// Adding, listing, replacing and deleting drafts, and who may call the reports' routes.
import server/scenarios { power_loss, start }
import ./goods { set_up, set_up_pouch }
import ./helpers { add_report, draft, refusal, refusal_at, signed_in, with_server }

with scenarios

test "designers share drafts, which survive a power failure and are listed without their lines" {
  with_server(() => {
    (goods, dana, eli) = (set_up(), signed_in("dana"), signed_in("eli"))
    sent = goods.year([("acme/bottle", 1)])
    created = dana.post("/reports", sent)
    id = created.text_at("id")
    heading = "\{\"id\":\"{id}\","
      + `"name":"A year","first_day":"2026-01-01","last_day":"2026-12-31",`
      + `"status":"draft","filed_at":null,"filed_by":null`
    lines = sent.cut_text(`"2026-12-31"`).1 else panic("that's its last day")
    expect created.status() == 201 and created.body == heading + lines
    expect eli.post("/reports", goods.year().replace(`,"pins":[]`, "")).json_at("pins") == "[]"

    power_loss()
    start([])
    expect eli.get("/reports/{id}").body == created.body
    expect eli.get("/reports/nothing").status() == 404
    first = eli.get("/reports?limit=1")
    expect first.json_at("items") == "[{heading}}]"
    second = eli.get("/reports?from={first.text_at("next")}")
    expect second.int_at("items.size") == 1 and second.json_at("next") == "null"
  })
}

test "the lines that a list leaves out don't shorten its pages" {
  with_server(() => {
    (goods, dana) = (set_up(), signed_in("dana"))
    longest = draft(List.filled(2000, (goods.pack, 1_000_000_000)))
    for _ in 0..21 { _ = add_report(dana, longest) }
    expect dana.get("/reports?limit=20").int_at("items.size") == 20
  })
}

test "a bad draft is refused, and stores nothing" {
  with_server(() => {
    (goods, dana) = (set_up(), signed_in("dana"))
    for bad in [
      goods.year().replace("2026-12-31", "2026-02-30"),
      goods.year().replace("2026-12-31", "2025-12-31"),
      goods.year().replace("2026-01-01", "2026-1-1"),
      goods.year().replace("A year", " "),
      draft([]),
      draft(List.filled(2001, (goods.pack, 1))),
      draft([(goods.pack, 0)]),
      draft([(goods.pack, 1_000_000_001)]),
      goods.year([("acme/bottle", 1), ("bolt/cap", 1), ("acme/bottle", 1)]),
      goods.year(List.filled_by(2001, i => ("acme/{i}", 1))),
    ] {
      expect dana.post("/reports", bad).status() == 400
    }

    twice = goods.year([("acme/bottle", 1), ("acme/bottle", 9)])
    expect dana.post("/reports", twice).status() == 400
    expect dana.post("/reports", twice).text_at("field") == "pins[1]"

    for id in ["acme/bottle", "acme/nothing", "bolt/base", "nobody/bottle"] {
      for revision in [0, 3] {
        no_revision = dana.post("/reports", goods.year([(id, revision)]))
        expect refusal(no_revision) == "422 unknown_revision"
        expect no_revision.text_at("field") == "pins[0]"
      }
    }

    expect dana.delete("/assemblies/{goods.pallet}").status() == 204
    no_pallet = dana.post("/reports", draft([(goods.pack, 1), (goods.pallet, 1)]))
    expect refusal(no_pallet) == "422 unknown_assembly"
    expect no_pallet.text_at("field") == "shipments[1]"
    expect dana.get("/reports").int_at("items.size") == 0
  })
}

test "a draft with several faults is refused for a repeated pin, its shipments, and then its pins" {
  with_server(() => {
    (report, dana) = (set_up_pouch().report, signed_in("dana"))
    once = dana.put(report, draft([("nothing", 1)], [("bolt/film", 9)]))
    expect refusal_at(once) == "422 unknown_assembly at shipments[0]"
    twice = dana.put(report, draft([("nothing", 1)], [("bolt/film", 9), ("bolt/film", 9)]))
    expect twice.status() == 400 and twice.text_at("field") == "pins[1]"
  })
}

test "a draft can be replaced or deleted, and until then it keeps what it ships" {
  with_server(() => {
    (goods, dana, eli) = (set_up(), signed_in("dana"), signed_in("eli"))
    report = add_report(dana, goods.year([("acme/bottle", 1)]))
    before = dana.get(report).body
    expect refusal(dana.delete("/assemblies/{goods.pallet}")) == "409 in_use"
    expect refusal(eli.put(report, draft([("nothing", 1)]))) == "422 unknown_assembly"
    expect refusal(eli.put(report, goods.year([("bolt/cap", 2)]))) == "422 unknown_revision"
    expect eli.put(report, draft([])).status() == 400
    expect dana.get(report).body == before

    replaced = eli.put(report, draft([(goods.case, 7)]))
    expect replaced.status() == 200 and replaced.body == dana.get(report).body
    expect replaced.int_at("shipments.0.quantity") == 7 and replaced.json_at("pins") == "[]"
    expect dana.delete("/assemblies/{goods.pallet}").status() == 204
    expect refusal(dana.delete("/assemblies/{goods.case}")) == "409 in_use"

    expect eli.delete(report).status() == 204
    for reply in [dana.get(report), dana.delete(report), dana.put(report, goods.year())] {
      expect reply.status() == 404
    }

    expect dana.delete("/assemblies/{goods.case}").status() == 204
  })
}

test "a supplier gets the same 403 from every route, for any report or none" {
  with_server(() => {
    (goods, dana, acme) = (set_up(), signed_in("dana"), signed_in("acme"))
    sent = draft([(goods.pack, 1)])
    filed = add_report(dana, sent)
    expect dana.post("{filed}/file", "").status() == 200
    var replies: List<scenarios.Reply> = [acme.get("/reports"), acme.post("/reports", sent)]
    for report in [filed, add_report(dana, sent), "/reports/nothing"] {
      replies.append([acme.get(report), acme.put(report, sent), acme.delete(report)])
      replies.append([acme.get("{report}/totals"), acme.post("{report}/file", "")])
    }

    expect replies.all(reply => reply.status() == 403 and reply.body == replies[0].body)
  })
}
