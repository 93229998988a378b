// Filing a draft, and what the filed report keeps.
import server/scenarios { power_loss, start, wait }
import ./goods { Pouch, set_up, set_up_pouch }
import ./helpers {
  add_report, declare, design, draft, figures_at, put_component, refusal, signed_in, token_list,
  totals_of, with_server,
}

with scenarios

test "a complete draft is filed once, and a retry gets the first reply" {
  with_server(() => {
    (goods, dana) = (set_up(), signed_in("dana"))
    eli = signed_in("eli").with_header("idempotency-key", "filing-2026")
    report = add_report(dana, goods.year())
    expect refusal(eli.post("{report}/file", "")) == "409 incomplete"
    expect dana.get(report).text_at("status") == "draft"
    expect dana.post("/reports/nothing/file", "").status() == 404

    declare("bolt/base", ["wood 20000 0"])
    drafted = totals_of(report)
    wait(48h)
    filed = eli.post("{report}/file", "")
    expect filed.status() == 200 and filed.text_at("status") == "filed"
    expect filed.text_at("filed_by") == "eli"
      and filed.text_at("filed_at").starts_with("2027-03-03T09")
    again = eli.post("{report}/file", "")
    expect again.status() == 200 and again.body == filed.body

    for reply in [
      signed_in("eli").post("{report}/file", ""),
      dana.put(report, goods.year()),
      dana.put(report, draft([("nothing", 1)])),
      dana.delete(report),
    ] {
      expect refusal(reply) == "409 already_filed"
    }

    expect dana.get(report).body == filed.body and totals_of(report).text_at("filed_by") == "eli"
    for field in ["complete", "total", "declared_so_far", "missing", "components"] {
      expect totals_of(report).json_at(field) == drafted.json_at(field)
    }
  })
}

test "a filed report holds nothing up, and reads the same whatever happens next" {
  with_server(() => {
    (goods, dana) = (set_up(), signed_in("dana"))
    declare("bolt/base", ["wood 20000 0"])
    declare("acme/bottle", ["PET 18.9 100"])
    report = add_report(dana, goods.year([("acme/bottle", 1)]))
    other = add_report(dana, draft([(goods.pack, 1_000_000_000)]))
    (filed, totals) = (dana.post("{report}/file", ""), totals_of(report))
    expect figures_at(totals, "total") == "543250 124240.3 22.87"

    declare("bolt/cap", ["HDPE 3 0"])
    expect put_component(signed_in("bolt"), "bolt/cap", "Tethered cap").status() == 200
    bigger = design("case", [(goods.pack, 5), ("bolt/tray", 1)])
    expect dana.put("/assemblies/{goods.case}", bigger).status() == 200
    expect dana.delete("/assemblies/{goods.pallet}").status() == 204
    power_loss()
    start([])

    expect dana.get(report).body == filed.body and totals_of(report).body == totals.body
    expect totals_of(other).text_at("total.grams") == "141400000000"
    listed = dana.get("/reports")
    expect listed.text_at("items.0.status") == "filed"
      and listed.text_at("items.1.status") == "draft"
    expect not listed.contains("shipments") and not listed.contains("pins")
  })
}

test "a filed report keeps the name and level that each shipment had when it was filed" {
  with_server(() => {
    dana = signed_in("dana")
    declare("bolt/film", ["LDPE 10 0"])
    pack = dana.post("/assemblies", design("pack", [("bolt/film", 1)], "Pouch")).text_at("id")
    spring = design("pallet", [(pack, 100)], "Spring pallet")
    pallet = dana.post("/assemblies", spring).text_at("id")
    report = add_report(dana, draft([(pallet, 3), (pack, 5)]))
    (first, second) = ("\"id\":\"{pallet}\",\"quantity\":3", "\"id\":\"{pack}\",\"quantity\":5")
    expect dana.get(report).json_at("shipments") == "[\{{first}},\{{second}}]"

    expect dana.put("/assemblies/{pallet}", spring.replace("Spring", "Summer")).status() == 200
    shipped = "[\{{first},\"name\":\"Summer pallet\",\"level\":\"pallet\"},"
      + "\{{second},\"name\":\"Pouch\",\"level\":\"pack\"}]"
    expect dana.post("{report}/file", "").json_at("shipments") == shipped

    expect dana.delete("/assemblies/{pallet}").status() == 204
    expect dana.put("/assemblies/{pack}", design("pack", [("bolt/film", 1)], "Bag")).status() == 200
    start([])
    expect dana.get(report).json_at("shipments") == shipped
    expect totals_of(report).text_at("total.grams") == "3050"
  })
}

test "a revoked supplier's component can't be renamed, but can be designed with, pinned and filed" {
  with_server(() => {
    Pouch { pack, report } = set_up_pouch()
    start(["SUPPLIER_TOKENS={token_list(["acme"])}", "DESIGNER_TOKENS={token_list(["dana"])}"])
    dana = signed_in("dana")
    expect put_component(dana, "bolt/film", "Thin film").status() == 404

    case = dana.post("/assemblies", design("case", [("bolt/film", 1), (pack, 1)]))
    expect case.status() == 201
    expect dana.put(report, draft([(case.text_at("id"), 1)], [("bolt/film", 1)])).status() == 200
    expect dana.post("{report}/file", "").status() == 200
    totals = totals_of(report)
    expect totals.text_at("total.grams") == "20"
    for at, grams in ["10", "10", "0"] { expect totals.text_at("total.levels.{at}.grams") == grams }
  })
}
