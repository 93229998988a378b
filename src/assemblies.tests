import server/scenarios { power_loss, start }
import ./helpers { add_assembly, design, put_component, signed_in, with_server }

with scenarios

test "designers share packs, cases and pallets, which survive a power failure" {
  with_server(() => {
    (dana, dev) = (signed_in("dana"), signed_in("dev"))
    for id in ["acme/bottle", "bolt/box"] { _ = put_component(dana, id) }
    pack = add_assembly(dana, "pack", [("acme/bottle", 6)])
    case = add_assembly(dev, "case", [(pack, 4), ("bolt/box", 1)])
    _ = add_assembly(dana, "pallet", [(case, 40)])

    power_loss()
    start([])
    shown = dana.get("/assemblies/{case}")
    expect shown.text_at("level") == "case" and shown.text_at("assemblies.0.id") == pack
    expect shown.json_at("components") == `[{"supplier":"bolt","code":"box","quantity":1}]`
    expect dev.get("/assemblies").int_at("items.size") == 3
    expect dev.get("/assemblies/nothing").status() == 404
  })
}

test "an assembly holds its own level or a lower one" {
  with_server(() => {
    dana = signed_in("dana")
    _ = put_component(dana, "acme/bottle")
    levels = ["pack", "case", "pallet"]
    for inner_at, inner_level in levels {
      inner = add_assembly(dana, inner_level, [("acme/bottle", 1)])
      for at, level in levels {
        status = dana.post("/assemblies", design(level, [(inner, 2)])).status()
        expect status == if inner_at <= at { 201 } else { 422 }
      }
    }
  })
}

test "an assembly holds at least one of something that exists" {
  with_server(() => {
    dana = signed_in("dana")
    _ = put_component(dana, "acme/bottle")
    expect dana.post("/assemblies", design("pack", [])).status() == 400
    for quantity in [0, -1, 1_000_000_001] {
      expect dana.post("/assemblies", design("pack", [("acme/bottle", quantity)])).status() == 400
    }

    no_cap = dana.post("/assemblies", design("pack", [("acme/bottle", 1), ("acme/cap", 1)]))
    expect no_cap.status() == 422 and no_cap.text_at("field") == "components[1]"
    no_pack = dana.post("/assemblies", design("case", [("nothing", 1)]))
    expect no_pack.status() == 422 and no_pack.text_at("error") == "unknown_assembly"
    expect dana.get("/assemblies").int_at("items.size") == 0
  })
}

test "a supplier is refused, even for an assembly of nothing but its own components" {
  with_server(() => {
    acme = signed_in("acme")
    _ = put_component(acme, "acme/bottle")
    pack = add_assembly(signed_in("dana"), "pack", [("acme/bottle", 6)])
    expect acme.post("/assemblies", design("pack", [("acme/bottle", 1)])).status() == 403
    for path in ["/assemblies", "/assemblies/{pack}", "/assemblies/nothing"] {
      expect acme.get(path).status() == 403
    }
  })
}
