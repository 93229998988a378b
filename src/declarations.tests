import tasks
import server/scenarios { power_loss, start }
import ./helpers { put_component, put_declaration, signed_in, with_server }

with scenarios

test "a revision becomes current, and the earlier ones are kept" {
  with_server(() => {
    (acme, dana) = (signed_in("acme"), signed_in("dana"))
    _ = put_component(dana, "acme/bottle")
    expect acme.get("/components/acme/bottle").json_at("declaration") == "null"
    expect put_declaration(acme, "acme/bottle", ["PET 20.5 30"]).int_at("revision") == 1
    expect put_declaration(acme, "acme/bottle", ["PET 19 50", "Paper 1 0"]).int_at("revision") == 2

    // The same figures make no new revision, however they're written.
    expect put_declaration(acme, "acme/bottle", ["paper 1.0 0", "pet 19 50"]).int_at("revision")
      == 2

    power_loss()
    start([])
    expect dana.get("/components/acme/bottle").int_at("declaration.revision") == 2
    history = dana.get("/components/acme/bottle/revisions")
    expect history.int_at("items.size") == 2
    expect history.json_at("items.1.materials")
      == `[{"material":"pet","grams":20.500000,"recycled_percent":30.0000}]`
  })
}

test "only its supplier declares a component, and a competitor can't read its history" {
  with_server(() => {
    (acme, bolt) = (signed_in("acme"), signed_in("bolt"))
    _ = put_component(acme, "acme/bottle")
    expect put_declaration(signed_in("dana"), "acme/bottle", ["PET 1 0"]).status() == 403
    expect put_declaration(acme, "acme/jar", ["PET 1 0"]).status() == 404
    expect put_declaration(bolt, "acme/bottle", ["PET 1 0"]).status() == 404
    expect bolt.get("/components/acme/bottle/revisions").status() == 404
    expect acme.get("/components/acme/bottle/revisions").int_at("items.size") == 0
  })
}

test "a figure that's impossible, or would have to be rounded, is refused" {
  with_server(() => {
    acme = signed_in("acme")
    _ = put_component(acme, "acme/bottle")
    for row in [
      "PET 0 0",
      "PET -1 0",
      "PET 10000000.000001 0",
      "PET 1.0000001 0",
      "PET 1e400 0",
      "PET 1 -1",
      "PET 1 100.0001",
      "PET 1 33.33333",
      "PET 1 null",
      "\u{a0} 1 0",
    ] {
      expect put_declaration(acme, "acme/bottle", [row]).status() == 400
    }

    expect put_declaration(acme, "acme/bottle", []).status() == 400
    twice = put_declaration(acme, "acme/bottle", ["PET 1 0", "pet 2 0"])
    expect twice.status() == 400 and twice.text_at("field") == "materials[1].material"

    extremes = ["ink 0.000001 0.0001", "steel 10000000 100"]
    expect put_declaration(acme, "acme/bottle", extremes).int_at("revision") == 1
  })
}

test "whatever fails, each acknowledged declaration keeps a revision of its own" {
  with_server(() => {
    acme = signed_in("acme")
    _ = put_component(acme, "acme/bottle")
    replies = simulate(() => {
      tasks.map_index(3, i => put_declaration(acme, "acme/bottle", ["resin{i} 1 0"]))
    })

    history = acme.get("/components/acme/bottle/revisions")
    for i, reply in replies {
      if reply.end is not :status(200) { continue }
      at = history.int_at("items.size") - reply.int_at("revision")
      expect history.text_at("items.{at}.materials.0.material") == "resin{i}"
    }
  })
}
