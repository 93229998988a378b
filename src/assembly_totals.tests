import server/scenarios
import ./helpers {
  add_assembly, declare, design, figures_at, put_component, signed_in, totals_of, with_server,
}

with scenarios

test "a pallet's total has each level's own packaging, and a share that's weighted by mass" {
  with_server(() => {
    dana = signed_in("dana")
    declare("acme/bottle", ["PET 20.5 30", "Paper 0.1 100"])
    declare("bolt/cap", ["pet 2 0"])
    declare("bolt/box", ["paper 300 80"])
    declare("bolt/pallet", ["wood 25000 0"])
    pack = add_assembly(dana, "pack", [("acme/bottle", 6), ("bolt/cap", 6)])
    case = add_assembly(dana, "case", [(pack, 4), ("bolt/box", 1)])
    pallet = add_assembly(dana, "pallet", [(case, 40), ("bolt/pallet", 1)])

    expect figures_at(totals_of("/assemblies/{pack}"), "total") == "135.6 37.5 27.65"
    expect figures_at(totals_of("/assemblies/{case}"), "total") == "842.4 390 46.30"
    reply = totals_of("/assemblies/{pallet}")
    expect reply.json_at("complete") == "true" and reply.json_at("declared_so_far") == "null"
    expect figures_at(reply, "total") == "58696 15600 26.58"
    expect reply.int_at("total.materials.size") == 3
    expect reply.text_at("total.materials.0.material") == "paper"
    expect figures_at(reply, "total.materials.0") == "12096 9696 80.16"
    expect figures_at(reply, "total.materials.1") == "21600 5904 27.33"
    expect figures_at(reply, "total.materials.2") == "25000 0 0.00"
    expect reply.json_at("components.0")
      == `{"supplier":"acme","code":"bottle","name":"A part","count":"960","revision":1}`
    expect totals_of("/assemblies/nothing").status() == 404
  })
}

test "a total is withheld until everything inside is declared, and then follows revisions" {
  with_server(() => {
    dana = signed_in("dana")
    for id in ["acme/bottle", "bolt/box"] { _ = put_component(dana, id) }
    pack = add_assembly(dana, "pack", [("acme/bottle", 6)])
    case = add_assembly(dana, "case", [(pack, 4), ("bolt/box", 1)])
    expect totals_of("/assemblies/{case}").int_at("missing.size") == 2
    expect totals_of("/assemblies/{case}").json_at("declared_so_far.recycled_percent") == "null"

    declare("bolt/box", ["paper 300 80"])
    partial = totals_of("/assemblies/{case}")
    expect partial.json_at("complete") == "false" and partial.json_at("total") == "null"
    expect figures_at(partial, "declared_so_far") == "300 240 80.00"
    expect partial.json_at("missing")
      == `[{"supplier":"acme","code":"bottle","name":"A part","count":"24","revision":null}]`

    declare("acme/bottle", ["pet 25 0"])
    expect figures_at(totals_of("/assemblies/{case}"), "total") == "900 240 26.67"
    declare("acme/bottle", ["pet 12.5 100"])
    expect figures_at(totals_of("/assemblies/{case}"), "total") == "600 540 90.00"
    expect totals_of("/assemblies/{case}").int_at("components.0.revision") == 2

    expect dana.put("/assemblies/{pack}", design("pack", [("acme/bottle", 1)])).status() == 200
    expect figures_at(totals_of("/assemblies/{case}"), "total") == "350 290 82.86"
  })
}
