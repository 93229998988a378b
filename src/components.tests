import server/scenarios { TestClient, anonymous, kill, start }
import ./helpers { pages_of, put_component, put_declaration, signed_in, with_server }

with scenarios

test "a supplier or a designer registers a component, and it survives a crash" {
  with_server(() => {
    expect put_component(signed_in("acme"), "acme/bottle").status() == 201
    expect put_component(signed_in("dana"), "acme/cap").status() == 201

    kill()
    start([])
    renamed = put_component(signed_in("acme"), "acme/cap", "Red cap")
    expect renamed.status() == 200 and renamed.text_at("name") == "Red cap"
  })
}

test "a caller needs a listed token" {
  with_server(() => {
    expect put_component(anonymous(), "acme/bottle").status() == 401
    expect put_component(signed_in("mallory"), "acme/bottle").status() == 401
  })
}

test "a component needs a known supplier, a valid code and a name" {
  with_server(() => {
    dana = signed_in("dana")
    expect put_component(dana, "amce/bottle").status() == 404
    expect put_component(dana, "dana/bottle").status() == 404
    expect put_component(dana, "acme/big%20bottle").status() == 404
    expect put_component(dana, "acme/bottle", " ").status() == 400
  })
}

test "a competitor is refused just as an unknown supplier is" {
  with_server(() => {
    expect put_component(signed_in("acme"), "acme/bottle").status() == 201
    replies =
      ["acme/bottle", "acme/jar", "nobody/jar"].map(id => put_component(signed_in("bolt"), id))
    expect replies.all(reply => reply.status() == 404 and reply.body == replies[0].body)
  })
}

test "a supplier sees its own components, and a designer sees everyone's" {
  with_server(() => {
    (acme, dana) = (signed_in("acme"), signed_in("dana"))
    for id in ["acme/bottle", "acme/cap", "acme2/lid", "bolt/box"] {
      expect put_component(dana, id).status() == 201
    }

    expect acme.get("/components").int_at("items.size") == 2
    expect dana.get("/components").int_at("items.size") == 4
    expect acme.get("/components/acme/cap").text_at("name") == "A part"
    expect dana.get("/components/bolt/box").status() == 200

    (hidden, absent) = (acme.get("/components/bolt/box"), acme.get("/components/bolt/none"))
    expect hidden.status() == 404 and hidden.body == absent.body
  })
}

test "a list comes in pages, and someone else's cursor shows nothing of theirs" {
  with_server(() => {
    (acme, dana) = (signed_in("acme"), signed_in("dana"))
    for id in ["acme/bottle", "acme/cap", "bolt/box", "bolt/tape"] { _ = put_component(dana, id) }

    cursor = acme.get("/components?limit=1").text_at("next")
    last = acme.get("/components?limit=1&from={cursor}")
    expect last.text_at("items.0.code") == "cap" and last.json_at("next") == "null"

    for client in [dana, signed_in("bolt")] {
      borrowed = client.get("/components?limit=1").text_at("next")
      expect not acme.get("/components?from={borrowed}").contains("bolt")
    }
  })
}

test "a list's pages have each row once, in order" {
  with_server(() => {
    acme = signed_in("acme")
    for id in ["acme/c", "acme2/a", "acme/a", "acme/b"] { _ = put_component(signed_in("dana"), id) }
    for grams in 1..=3 { _ = put_declaration(acme, "acme/a", ["pet {grams} 0"]) }

    expect listed(acme, "/components", "code") == `"a" "b" "c"`
    expect listed(signed_in("dana"), "/components", "code") == `"a" "b" "c" "a"`
    expect listed(acme, "/components/acme/a/revisions", "revision") == "3 2 1"
  })
}

// Returns one field of each item in a list, which is read two at a time.
fn listed(client: TestClient, path: Str, field: Str) -> Text {
  pages_of(client, path, 2)
    .flat_map(page => {
      List.filled_by(page.int_at("items.size"), at => page.json_at("items.{at}.{field}"))
    })
    .join(" ")
}
