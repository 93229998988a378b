import tasks
import server/scenarios { start }
import ./goods { Pouch, set_up, set_up_pouch }
import ./helpers {
  add_report, draft, fingerprint_now, put_component, put_declaration, refusal, signed_in,
  with_server,
}

with scenarios

test "a late repeat never undoes a newer revision, and gets the first reply unless that's long" {
  with_server(() => {
    acme = signed_in("acme")
    _ = put_component(acme, "acme/bottle")
    count = each(1, 50)
    rows = List.filled_by(count, i => "resin{i} 1 0")
    retrying = acme.with_header("idempotency-key", "k")
    first = put_declaration(retrying, "acme/bottle", rows.map(row => row[..]))
    expect put_declaration(acme, "acme/bottle", ["glass 1 0"]).int_at("revision") == 2

    repeat = put_declaration(retrying, "acme/bottle", rows.map(row => row[..]))
    if count == 1 {
      expect repeat.status() == 200 and repeat.body == first.body
    } else {
      expect repeat.status() == 409 and repeat.text_at("error") == "already_done"
    }

    expect acme.get("/components/acme/bottle").int_at("declaration.revision") == 2
  })
}

test "a reused idempotency key doesn't reveal who else is a supplier" {
  with_server(() => {
    bolt = signed_in("bolt").with_header("idempotency-key", "k")
    expect put_component(bolt, "bolt/box").status() == 201
    (known, unknown) = (put_component(bolt, "acme/jar"), put_component(bolt, "nobody/jar"))
    expect known.status() == unknown.status() and known.body == unknown.body
  })
}

test "copies of a write that race under one key all get its reply" {
  with_server(() => {
    (goods, dana) = (set_up(), signed_in("dana"))
    sent = draft(List.filled(each(1, 100), (goods.pack, 1)))
    path = each("/reports", "{add_report(dana, sent)}/file")
    retrying = dana.with_header("idempotency-key", "k")
    replies = simulate(only: [], () => tasks.map_index(3, _ => retrying.post(path, sent)))

    stored = dana.get("/reports/{replies[0].text_at("id")}").body
    expect replies.all(reply => reply.status() == replies[0].status() and reply.body == stored)
    expect replies.count(reply => reply.contains("x-already-done")) == 2

    other = add_report(dana, sent)
    expect refusal(retrying.post("{other}/file", sent)) == "409 key_reused"
  })
}

test "each designer has their own keys, and a repeat doesn't bring a deleted draft back" {
  with_server(() => {
    pack = set_up_pouch().pack
    sent = draft([(pack, 1)])
    retrying = signed_in("dana").with_header("idempotency-key", "k")
    first = retrying.post("/reports", sent)
    elis = signed_in("eli").with_header("idempotency-key", "k").post("/reports", sent)
    expect first.status() == 201 and elis.status() == 201
    expect first.text_at("id") != elis.text_at("id")

    report = "/reports/{first.text_at("id")}"
    expect signed_in("dana").delete(report).status() == 204
    repeat = retrying.post("/reports", sent)
    expect repeat.status() == 201 and repeat.body == first.body
    expect signed_in("dana").get(report).status() == 404
    expect refusal(retrying.post("/reports", draft([(pack, 2)]))) == "409 key_reused"
  })
}

test "a refused filing leaves its key free, and an accepted one's reply outlasts what it shipped" {
  with_server(() => {
    Pouch { pack, report } = set_up_pouch()
    retrying = signed_in("dana").with_header("idempotency-key", "k")
    expect refusal(retrying.post("{report}/file?fingerprint=x", "")) == "409 changed"
    checked = "{report}/file?fingerprint={fingerprint_now(report)}"
    first = retrying.post(checked, "")
    expect first.status() == 200

    expect signed_in("dana").delete("/assemblies/{pack}").status() == 204
    start([])
    repeat = retrying.post(checked, "")
    expect repeat.status() == 200 and repeat.body == first.body
    expect repeat.text_at("shipments.0.name") == "Pouch"
    expect refusal(retrying.post("{report}/file", "")) == "409 key_reused"
  })
}

test "a whole reply that an older build kept still gives its id" {
  whole = `{"id":"outer","name":"A case","level":"case","assemblies":[{"id":"inner","quantity":4}]}`
  expect id_in(http.json(201, whole)) == "outer"
}
