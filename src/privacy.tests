// These cover what privacy.stet's proofs leave out: the handlers, and how the store cuts a page.
import server/scenarios { Reply, TestClient }
import server/two_worlds
import ./helpers { add_assembly, design, put_component, put_declaration, signed_in, with_server }

with scenarios

// Runs a scene with and without the secret, and fails if Acme2 is sent anything different. Its rows
// lie between Acme's and Bolt's. The secret is given a designer, and the path of a pack.
fn expect_hidden(secret: fn(TestClient, Str) -> Reply) {
  two_worlds.run(with_server, worlds => {
    (outsider, dana) = (signed_in("acme2"), signed_in("dana"))
    for id in ["acme/cap", "acme2/cap", "acme2/lid"] { _ = put_component(dana, id) }
    expect put_declaration(signed_in("acme"), "acme/cap", ["pet 1 0"]).status() == 200
    expect put_declaration(outsider, "acme2/cap", ["pet 1 0"]).status() == 200
    pack = add_assembly(dana, "pack", [("acme/cap", 1), ("acme2/cap", 1)])

    done = worlds.secretly(dana, [outsider], () => secret(dana, "/assemblies/{pack}"))
    expect done.status() < 300

    for id in ["acme2/cap", "acme/cap"] { _ = put_declaration(outsider, id, ["pet 2 0"]) }
    for path in ["/components", "/components/acme2/cap/revisions"] {
      cursor = outsider.get("{path}?limit=1").text_at("next")
      expect outsider.get("{path}?limit=1&from={cursor}").int_at("items.size") == 1
    }
  })
}

test "a supplier can't tell that a competitor has revised a declaration" {
  expect_hidden((_, _) => put_declaration(signed_in("acme"), "acme/cap", ["pet 2 0"]))
}

test "a supplier can't tell that a competitor has renamed a component" {
  expect_hidden((_, _) => put_component(signed_in("acme"), "acme/cap", "Red"))
}

test "a supplier can't tell that a designer has registered a competitor's component" {
  expect_hidden((dana, _) => put_component(dana, "bolt/cap"))
}

test "a supplier can't tell that a designer has used its component beside a competitor's" {
  lines: List<(Text, Int)> = [("acme2/lid", 1), ("acme/cap", 1)]
  expect_hidden((dana, _) => dana.post("/assemblies", design("pack", lines)))
}

test "a supplier can't tell that a designer has dropped its component from a design" {
  expect_hidden((dana, pack) => dana.put(pack, design("pack", [("acme/cap", 1)])))
}

test "a supplier can't tell that a designer has deleted a design" {
  expect_hidden((dana, pack) => dana.delete(pack))
}
