// These tests find every route by themselves, including any that's added later.
import server/access_test { Customer }
import server/request_search
import server/scenarios { anonymous }
import server/two_worlds
import ./helpers {
  add_assembly, add_report, design, draft, put_component, put_declaration, signed_in, with_server,
}

with scenarios

fn set_up_supplier(name: Str) -> Customer {
  supplier = signed_in(name)
  expect put_component(supplier, "{name}/{name}-bottle", "{name} bottle").status() == 201
  expect put_declaration(supplier, "{name}/{name}-bottle", ["{name}-resin 2 50"]).status() == 200
  designer = signed_in("dana")
  expect put_component(designer, "{name}/{name}-cap", "{name} cap").status() == 201
  lines: List<(Text, Int)> = [("{name}/{name}-bottle", 2), ("{name}/{name}-cap", 2)]
  pack = add_assembly(designer, "pack", lines)
  expect designer.put("/assemblies/{pack}", design("pack", lines)).status() == 200
  for level in ["case", "pallet"] {
    outer = add_assembly(designer, level, [(pack, 2)])
    expect designer.put("/assemblies/{outer}", design(level, [(pack, 3)])).status() == 200
  }

  report = add_report(designer, draft([(pack, 2)], [("{name}/{name}-bottle", 1)]))
  expect designer.put(report, draft([(pack, 3)], [("{name}/{name}-bottle", 1)])).status() == 200
  declared = add_assembly(designer, "pack", lines[..1])
  expect designer.post("{add_report(designer, draft([(declared, 2)]))}/file", "").status() == 200
  Customer { people: [supplier], staff: [designer], staff_only: ["/assemblies/*", "/reports/*"] }
}

test "each route keeps suppliers apart" {
  set_time_limit(5m)
  access_test.run(with_server, set_up_supplier)
}

test "no sequence of requests breaks a rule" (seed: request_search.Seed) {
  request_search.run(with_server, seed, set_up_supplier)
}

fn try_to_pin(clients: [scenarios.TestClient], pack: Str) {
  for client in clients {
    _ = client.post("/reports", draft([(pack, 1)], [("acme/bottle", 1)]))
  }
}

// This runs in two worlds, and fails if an outsider is sent anything different in them.
test "a competitor can't tell that a component exists" {
  two_worlds.run(with_server, worlds => {
    (acme, bolt) = (signed_in("acme"), signed_in("bolt"))
    _ = put_component(bolt, "bolt/bottle")
    outsiders = [bolt, signed_in("acme2"), anonymous()]
    _ = worlds.secretly(owner: acme, outsiders: outsiders, () => put_component(acme, "acme/bottle"))
    _ = put_component(bolt, "acme/bottle")
    try_to_pin(outsiders, "nothing")
    worlds.also_get(["/components?limit=1", "/components/acme/bottle"])
  })
}

test "a competitor can't tell that a component has been declared" {
  two_worlds.run(with_server, worlds => {
    (acme, bolt) = (signed_in("acme"), signed_in("bolt"))
    _ = put_component(acme, "acme/bottle")
    _ = put_component(bolt, "bolt/bottle")
    pack = add_assembly(signed_in("dana"), "pack", [("acme/bottle", 1), ("bolt/bottle", 1)])
    outsiders = [bolt, signed_in("acme2"), anonymous()]
    _ = worlds.secretly(
      owner: acme,
      outsiders: outsiders,
      () => put_declaration(acme, "acme/bottle", ["PET 20 30"]),
    )
    _ = put_declaration(bolt, "bolt/bottle", ["pet 20 30"])
    _ = put_declaration(bolt, "acme/bottle", ["PET 20 30"])
    try_to_pin(outsiders, pack)
    worlds.also_get([
      "/components/acme/bottle",
      "/components/acme/bottle/revisions",
      "/assemblies/{pack}/totals",
    ])
  })
}
