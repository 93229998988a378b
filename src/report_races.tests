// Callers who act on one report, or on what it ships, at the same time.
import tasks
import server/scenarios { power_loss, start }
import ./goods { set_up }
import ./helpers {
  add_report, declare, design, draft, file_with, put_component, put_declaration, refusal, signed_in,
  totals_of, with_server,
}

with scenarios

test "when one designer deletes a pallet as another ships it, only one succeeds" {
  with_server(() => {
    (goods, dana, eli) = (set_up(), signed_in("dana"), signed_in("eli"))
    statuses = simulate(only: [], () => tasks.map_index(2, i => {
      if i == 0 { return dana.delete("/assemblies/{goods.pallet}").status() }
      eli.post("/reports", goods.year()).status()
    }))

    expect statuses == [204, 422] or statuses == [409, 201]
  })
}

test "when a filing races with another change to its report, one of them comes first" {
  with_server(() => {
    (goods, dana, eli) = (set_up(), signed_in("dana"), signed_in("eli"))
    report = add_report(dana, draft([(goods.pack, 1)]))
    rival = each("file", "replace", "delete")
    statuses = simulate(only: [], () => tasks.map_index(2, i => {
      if i == 0 { return eli.post("{report}/file", "").status() }
      match rival {
        "file" => dana.post("{report}/file", "").status()
        "replace" => dana.put(report, draft([(goods.pack, 2)])).status()
        else => dana.delete(report).status()
      }
    }))

    totals = totals_of(report)
    if rival == "delete" and statuses == [404, 204] {
      expect totals.status() == 404
      return
    }

    outcome = "{totals.text_at("filed_by")} filed {totals.text_at("total.grams")} g"
    expect (statuses == [200, 409] and outcome == "eli filed 145 g")
      or (rival == "file" and statuses == [409, 200] and outcome == "dana filed 145 g")
      or (rival == "replace" and statuses == [200, 200] and outcome == "eli filed 290 g")
  })
}

test "whatever races with a filing that has a fingerprint, it files what was checked or nothing" {
  with_server(() => {
    (goods, eli, bolt) = (set_up(), signed_in("eli"), signed_in("bolt"))
    report = add_report(eli, draft([(goods.pack, 1)]))
    (drafted, checked) = (eli.get(report), totals_of(report))
    rival = each("revise", "rename", "redesign", "replace")
    replies = simulate(only: [], () => tasks.map_index(2, i => {
      if i == 0 { return file_with(report, checked.text_at("fingerprint")) }
      match rival {
        "revise" => put_declaration(bolt, "bolt/cap", ["HDPE 3 0"])
        "rename" => put_component(bolt, "bolt/cap", "Tethered cap")
        "redesign" => eli.put("/assemblies/{goods.pack}", design("pack", [("bolt/cap", 1)]))
        else => eli.put(report, draft([(goods.pack, 1)], [("bolt/tray", 1)]))
      }
    }))

    if replies[0].status() != 200 {
      expect refusal(replies[0]) == "409 changed" and eli.get(report).text_at("status") == "draft"
      return
    }

    expect eli.get(report).json_at("pins") == drafted.json_at("pins")
    for field in ["total", "components"] {
      expect totals_of(report).json_at(field) == checked.json_at(field)
    }
  })
}

test "whatever fails or changes during a filing, it's whole and lasting, or it never happened" {
  with_server(() => {
    (goods, dana, eli) = (set_up(), signed_in("dana"), signed_in("eli"))
    report = add_report(dana, draft([(goods.pack, 1)]))
    replies = simulate(() => tasks.map_index(3, i => match i {
      0 => eli.post("{report}/file", "")
      1 => put_declaration(signed_in("bolt"), "bolt/cap", ["HDPE 3 0"])
      else => dana.put("/assemblies/{goods.pack}", design("pack", [("bolt/base", 1)]))
    }))

    totals = totals_of(report)
    if totals.text_at("status") == "draft" {
      expect replies[0].end is not :status(200)
      return
    }

    expect totals.text_at("total.grams")
      == ["145", "151"][totals.int_at("components.1.revision") - 1]
    declare("acme/bottle", ["PET 18.9 100"])
    power_loss()
    start([])
    expect totals_of(report).body == totals.body
  })
}
