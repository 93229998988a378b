import tasks
import server/scenarios { power_loss, start }
import ./goods { set_up_pouch }
import ./helpers { add_assembly, design, put_component, refusal_at, signed_in, with_server }

with scenarios

test "designers share packs, cases and pallets, which survive a power failure" {
  with_server(() => {
    (dana, eli) = (signed_in("dana"), signed_in("eli"))
    for id in ["acme/bottle", "bolt/box"] { _ = put_component(dana, id) }
    pack = add_assembly(dana, "pack", [("acme/bottle", 6)])
    case = add_assembly(eli, "case", [(pack, 4), ("bolt/box", 1)])
    _ = add_assembly(dana, "pallet", [(case, 40)])

    power_loss()
    start([])
    shown = dana.get("/assemblies/{case}")
    expect shown.text_at("level") == "case" and shown.text_at("assemblies.0.id") == pack
    expect shown.json_at("components") == `[{"supplier":"bolt","code":"box","quantity":1}]`
    expect eli.get("/assemblies").int_at("items.size") == 3
    expect eli.get("/assemblies/nothing").status() == 404
  })
}

test "an assembly holds its own level or a lower one" {
  with_server(() => {
    dana = signed_in("dana")
    _ = put_component(dana, "acme/bottle")
    levels = ["pack", "case", "pallet"]
    for inner_at, inner_level in levels {
      inner = add_assembly(dana, inner_level, [("acme/bottle", 1)])
      for at, level in levels {
        status = dana.post("/assemblies", design(level, [(inner, 2)])).status()
        expect status == if inner_at <= at { 201 } else { 422 }
      }
    }
  })
}

test "an assembly holds at least one of something that exists" {
  with_server(() => {
    dana = signed_in("dana")
    _ = put_component(dana, "acme/bottle")
    expect dana.post("/assemblies", design("pack", [])).status() == 400
    for quantity in [0, -1, 1_000_000_001] {
      expect dana.post("/assemblies", design("pack", [("acme/bottle", quantity)])).status() == 400
    }

    no_cap = dana.post("/assemblies", design("pack", [("acme/bottle", 1), ("acme/cap", 1)]))
    expect no_cap.status() == 422 and no_cap.text_at("field") == "components[1]"
    no_pack = dana.post("/assemblies", design("case", [("nothing", 1)]))
    expect no_pack.status() == 422 and no_pack.text_at("error") == "unknown_assembly"
    expect dana.get("/assemblies").int_at("items.size") == 0
  })
}

test "a supplier is refused, even for an assembly of nothing but its own components" {
  with_server(() => {
    acme = signed_in("acme")
    _ = put_component(acme, "acme/bottle")
    pack = add_assembly(signed_in("dana"), "pack", [("acme/bottle", 6)])
    expect acme.post("/assemblies", design("pack", [("acme/bottle", 1)])).status() == 403
    for path in [
      "/assemblies",
      "/assemblies/{pack}",
      "/assemblies/{pack}/totals",
      "/assemblies/nothing",
    ] {
      expect acme.get(path).status() == 403
    }
  })
}

test "an assembly can be edited, but keeps its level and never comes to hold itself" {
  with_server(() => {
    dana = signed_in("dana")
    _ = put_component(dana, "acme/bottle")
    inner = add_assembly(dana, "pack", [("acme/bottle", 1)])
    middle = add_assembly(dana, "pack", [(inner, 2)])
    outer = add_assembly(dana, "pack", [(middle, 2), (middle, 1)])
    path = "/assemblies/{inner}"
    for held in [inner, middle, outer] {
      expect dana.put(path, design("pack", [(held, 1)])).text_at("error") == "holds_itself"
    }

    expect dana.put(path, design("case", [("acme/bottle", 1)])).text_at("error") == "level_is_fixed"
    expect dana.put(path, design("pack", [("acme/cap", 1)])).status() == 422
    expect dana.put("/assemblies/nothing", design("pack", [("acme/bottle", 1)])).status() == 404
    expect dana.get(path).int_at("components.0.quantity") == 1

    expect dana.put(path, design("pack", [("acme/bottle", 3)])).status() == 200
    expect dana.get(path).int_at("components.0.quantity") == 3

    // Reaching one assembly by two ways isn't a cycle.
    expect dana.put("/assemblies/{outer}", design("pack", [(middle, 1), (inner, 1)])).status()
      == 200
  })
}

test "an edit with several faults is refused for its level, its components, and then its assemblies" {
  with_server(() => {
    (pack, dana) = (set_up_pouch().pack, signed_in("dana"))
    path = "/assemblies/{pack}"
    unknown: List<(Text, Int)> = [("bolt/nothing", 1), ("nothing", 1)]
    expect refusal_at(dana.put(path, design("case", unknown))) == "409 level_is_fixed at level"
    expect refusal_at(dana.put(path, design("pack", unknown)))
      == "422 unknown_component at components[0]"
    expect refusal_at(dana.put(path, design("pack", [(pack, 1), ("nothing", 1)])))
      == "422 unknown_assembly at assemblies[1]"
  })
}

test "an assembly can be deleted once nothing holds it" {
  with_server(() => {
    dana = signed_in("dana")
    _ = put_component(dana, "acme/bottle")
    pack = add_assembly(dana, "pack", [("acme/bottle", 1)])
    case = add_assembly(dana, "case", [(pack, 2), (pack, 3)])
    expect dana.delete("/assemblies/{pack}").text_at("error") == "in_use"
    expect dana.delete("/assemblies/{case}").status() == 204
    expect dana.delete("/assemblies/{pack}").status() == 204
    expect dana.delete("/assemblies/{pack}").status() == 404
  })
}

test "when two designers put two packs inside each other at once, only one succeeds" {
  with_server(() => {
    designers = [signed_in("dana"), signed_in("eli")]
    _ = put_component(designers[0], "acme/bottle")
    packs = designers.map(designer => add_assembly(designer, "pack", [("acme/bottle", 1)]))
    statuses = simulate(only: [], () => tasks.map_index(2, i => {
      designers[i].put("/assemblies/{packs[i]}", design("pack", [(packs[1 - i], 1)])).status()
    }))

    expect statuses.sorted() == [200, 409]
  })
}

test "when one designer deletes a pack as another uses it, only one succeeds" {
  with_server(() => {
    (dana, eli) = (signed_in("dana"), signed_in("eli"))
    _ = put_component(dana, "acme/bottle")
    pack = add_assembly(dana, "pack", [("acme/bottle", 1)])
    statuses = simulate(only: [], () => tasks.map_index(2, i => {
      if i == 0 { return dana.delete("/assemblies/{pack}").status() }
      eli.post("/assemblies", design("case", [(pack, 1)])).status()
    }))

    expect statuses == [204, 422] or statuses == [409, 201]
  })
}
