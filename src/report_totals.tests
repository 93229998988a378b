// A draft's totals. model.tests also compares them with a count of every piece.
import server/scenarios
import ./goods { set_up }
import ./helpers {
  add_report, declare, draft, figures_at, fingerprint_now, signed_in, totals_of, with_server,
}

with scenarios

test "a draft's totals cover all of its shipments, and follow the declarations that it doesn't pin" {
  with_server(() => {
    (goods, dana) = (set_up(), signed_in("dana"))
    report = add_report(dana, goods.year())
    partial = totals_of(report)
    expect partial.text_at("status") == "draft" and partial.json_at("filed_at") == "null"
    expect not partial.contains("shipments") and not partial.contains("pins")
    expect partial.json_at("complete") == "false" and partial.json_at("total") == "null"
    expect partial.json_at("missing")
      == `[{"supplier":"bolt","code":"base","name":"A part","count":"10","revision":null}]`
    expect figures_at(partial, "declared_so_far") == "343250 124240.3 36.20"
    expect figures_at(partial, "declared_so_far.levels.2") == "3000 1500 50.00"

    declare("bolt/base", ["wood 20000 0"])
    whole = totals_of(report)
    expect figures_at(whole, "total") == "543250 124240.3 22.87"
    expect figures_at(whole, "total.levels.0") == "292465 84512.3 28.90"
    expect figures_at(whole, "total.levels.1") == "47785 38228 80.00"
    expect figures_at(whole, "total.levels.2") == "203000 1500 0.74"
    for (path, grams) in [
      ("total.materials.2", "23170"),
      ("total.levels.0.materials.1", "20170"),
      ("total.levels.2.materials.0", "3000"),
    ] {
      expect whole.text_at("{path}.material") == "ldpe" and whole.text_at("{path}.grams") == grams
    }

    expect whole.int_at("components.size") == 5 and whole.text_at("components.3.code") == "film"
    expect whole.text_at("components.3.count") == "2317"

    declare("acme/bottle", ["PET 18.9 100"])
    expect figures_at(totals_of(report), "total") == "523886.8 278540.8 53.17"
    expect dana.put(report, goods.year([("acme/bottle", 1)])).status() == 200
    as_before =
      totals_of(report).body.replace(fingerprint_now(report), whole.text_at("fingerprint"))
    expect as_before == whole.body and whole.int_at("components.0.revision") == 1

    own = totals_of("/assemblies/{goods.pack}")
    expect figures_at(own, "total") == "135.4 118.4 87.44"
    expect own.int_at("components.0.revision") == 2 and not own.contains("levels")
  })
}

test "a report can be for one day and a billion packs, and a pin on something unshipped is idle" {
  with_server(() => {
    (goods, dana) = (set_up(), signed_in("dana"))
    declare("acme/bottle", ["PET 18.9 100"])
    sent = draft([(goods.pack, 1_000_000_000)], [("bolt/tray", 1)])
    report = add_report(dana, sent.replace("-01-01", "-06-30").replace("-12-31", "-06-30"))
    reply = totals_of(report)
    expect figures_at(reply, "total") == "135400000000 118400000000 87.44"
    expect figures_at(reply, "total.levels.0") == "135400000000 118400000000 87.44"
    expect reply.int_at("total.levels.size") == 3
      and reply.text_at("total.levels.0.level") == "pack"
    empty = `"grams":"0","recycled_grams":"0","recycled_percent":null,"materials":[]`
    expect reply.json_at("total.levels.1") == "\{\"level\":\"case\",{empty}}"
    expect reply.json_at("total.levels.2") == "\{\"level\":\"pallet\",{empty}}"
    expect reply.text_at("last_day") == "2026-06-30" and not reply.contains("tray")

    expect dana.delete(report).status() == 204 and totals_of(report).status() == 404
  })
}
