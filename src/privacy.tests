// These cover what privacy.stet's proofs leave out: the handlers, and how the store cuts a page.
import codec
import server/scenarios { Reply, TestClient }
import server/two_worlds
import ./helpers {
  add_assembly, add_report, declare, design, draft, put_component, put_declaration, signed_in,
  with_server,
}

with scenarios

// Runs a scene with and without the secret, and fails if Acme2 is sent anything different. Its rows
// lie between Acme's and Bolt's. The secret is given a designer, and the path of a pack.
fn expect_hidden(secret: fn(TestClient, Str) -> Reply) {
  two_worlds.run(with_server, worlds => {
    (outsider, dana) = (signed_in("acme2"), signed_in("dana"))
    for id in ["acme/cap", "acme2/cap", "acme2/lid"] { _ = put_component(dana, id) }
    expect put_declaration(signed_in("acme"), "acme/cap", ["pet 1 0"]).status() == 200
    expect put_declaration(outsider, "acme2/cap", ["pet 1 0"]).status() == 200
    pack = add_assembly(dana, "pack", [("acme/cap", 1), ("acme2/cap", 1)])

    done = worlds.secretly(dana, [outsider], () => secret(dana, "/assemblies/{pack}"))
    expect done.status() < 300

    for id in ["acme2/cap", "acme/cap"] { _ = put_declaration(outsider, id, ["pet 2 0"]) }
    expect outsider.post("/reports", draft([(pack, 1)], [("acme/cap", 2)])).status() == 403
    for path in ["/components", "/components/acme2/cap/revisions"] {
      cursor = outsider.get("{path}?limit=1").text_at("next")
      expect outsider.get("{path}?limit=1&from={cursor}").int_at("items.size") == 1
    }
  })
}

test "a supplier can't tell that a competitor has revised a declaration" {
  set_time_limit(120s)
  expect_hidden((_, _) => put_declaration(signed_in("acme"), "acme/cap", ["pet 2 0"]))
}

test "a supplier can't tell that a competitor has renamed a component" {
  set_time_limit(120s)
  expect_hidden((_, _) => put_component(signed_in("acme"), "acme/cap", "Red"))
}

test "a supplier can't tell that a designer has registered a competitor's component" {
  set_time_limit(120s)
  expect_hidden((dana, _) => put_component(dana, "bolt/cap"))
}

test "a supplier can't tell that a designer has used its component beside a competitor's" {
  set_time_limit(120s)
  lines: List<(Text, Int)> = [("acme2/lid", 1), ("acme/cap", 1)]
  expect_hidden((dana, _) => dana.post("/assemblies", design("pack", lines)))
}

test "a supplier can't tell that a designer has dropped its component from a design" {
  set_time_limit(120s)
  expect_hidden((dana, pack) => dana.put(pack, design("pack", [("acme/cap", 1)])))
}

test "a supplier can't tell that a designer has deleted a design" {
  set_time_limit(120s)
  expect_hidden((dana, pack) => dana.delete(pack))
}

test "a supplier can't tell that a report of its component has been drafted, filed or deleted" {
  set_time_limit(120s)
  secret = each("draft", "file", "delete")
  two_worlds.run(with_server, worlds => {
    (acme, dana) = (signed_in("acme"), signed_in("dana"))
    declare("acme/cap", ["pet 1 0"])
    sent = draft([(add_assembly(dana, "pack", [("acme/cap", 1)]), 5)], [("acme/cap", 1)])
    report = add_report(dana, sent)
    done = worlds.secretly(dana, [acme], () => match secret {
      "draft" => dana.post("/reports", sent)
      "file" => dana.post("{report}/file", "")
      else => dana.delete(report)
    })

    expect done.status() < 300
    declare("acme/cap", ["pet 2 0"])
    expect acme.put(report, sent).status() == 403
  })
}

test "a supplier's list of materials shows nothing of a competitor's, on any page" {
  set_time_limit(120s)
  two_worlds.run(with_server, worlds => {
    (acme, outsider) = (signed_in("acme"), signed_in("acme2"))
    declare("acme2/cap", ["hdpe 1 0", "pet 1 0"])
    declare("bolt/cap", ["glass 1 0", "ldpe 1 0"])
    _ = put_component(acme, "acme/cap")
    done = worlds.secretly(acme, [outsider], () => {
      put_declaration(acme, "acme/cap", ["paper 1 0", "pet 1 0", "tin 1 0"])
    })

    expect done.status() == 200
    for client in [outsider, signed_in("bolt")] {
      cursor = client.get("/materials?limit=1").text_at("next")
      rest = outsider.get("/materials?limit=2&from={cursor}")
      expect rest.json_at("next") == "null" and not rest.contains("bolt")
    }
  })
}

type Letter = a | b | c
type Rival = acme | bolt
data RivalWrite { rival: Rival, code: Letter, revisions: Few }
type Few = Int where 0 <= it <= 2

// The privacy proof supposes this: the store cuts the same page, whatever rows lie on either side.
test "no cursor, even a borrowed or a forged one, shows that competitors have written" (
  writes: [RivalWrite; 3],
  forged_end: [u8; 6],
) {
  with_server(() => {
    (outsider, dana) = (signed_in("acme2"), signed_in("dana"))
    for id in ["acme/m", "acme/n", "acme2/a", "acme2/c", "bolt/m", "bolt/n"] {
      _ = put_component(dana, id)
      for grams in 1..=2 {
        _ = put_declaration(signed_in(id.cut('/').0), id, ["pet {grams} 0"])
      }
    }

    lists = ["/components", "/components/acme2/a/revisions"]
    var cursors: List<Text> = [""]
    for list in lists {
      own = outsider.get("{list}?limit=1").text_at("next")
      cursors.append([copy own, own.first_bytes(6) + codec.hex(forged_end)])
    }

    for list in [
      "/components?limit=1", "/components?limit=5", "/components/bolt/m/revisions?limit=1",
    ] {
      cursors.push(dana.get(list).text_at("next"))
    }

    cursors.push(signed_in("bolt").get("/components?limit=1").text_at("next"))
    before = bodies_from_each_cursor(outsider, lists, cursors)
    for write in writes {
      (rival, id) = (signed_in(write.rival.name), "{write.rival.name}/{write.code.name}")
      expect put_component(rival, id).status() < 300
      for i in 0..write.revisions {
        expect put_declaration(rival, id, ["pet {i + 1} 0"]).status() == 200
      }
    }

    expect bodies_from_each_cursor(outsider, lists, cursors) == before
  })
}

// With a limit of 2, a page ends just at the client's last row.
fn bodies_from_each_cursor(client: TestClient, lists: [Str], cursors: [Text]) -> List<Text> {
  var pages = List<Text>()
  for list in lists {
    for cursor in cursors {
      for limit in 1..=3 {
        page = client.get("{list}?limit={limit}&from={cursor}")
        expect page.status() == 200
        pages.push(page.body)
      }
    }
  }

  pages
}
