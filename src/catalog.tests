// These tests break each rule on purpose. The routes never do, so nothing else would notice if a
// rule were weakened.
import server/saved_state
import ./materials { Material }
import ./state { State }

fn add_component(edit catalog: Catalog, supplier: Str, code: Str) {
  catalog.components.put((supplier, code), Component { name: "A part" })
}

fn add_declaration(edit catalog: Catalog, number: Int, material: Str = "pet") {
  materials: Materials = [Material { material, grams: 1, recycled_percent: 0 }]
  declaration = Declaration { declared_at: Moment.epoch(), materials }
  catalog.declarations.put(("acme", "bottle", number), declaration)
}

// Returns whether the rules let `user` make this edit, once Acme has declared a bottle.
fn is_allowed(user: Str, make_edit: fn(edit Catalog)) -> Bool {
  var before = Catalog()
  add_component(edit before, "acme", "bottle")
  add_declaration(edit before, 1)
  role = if user == "dana" { access.designer_role } else { access.supplier_role }
  var after = copy before, tx = saved_state.fake_tx(user, Moment.epoch(), role)
  make_edit(edit after)
  saved_state.run_rules(State { catalog: before }, State { catalog: after }, edit tx)
  tx.broken_rule is none
}

test "a supplier changes only its own components, and nobody removes one" {
  user = each("acme", "dana", "bolt")
  expect is_allowed(user, it => add_component(edit it, "acme", "cap")) == (user != "bolt")
  expect not is_allowed(user, it => it.components.remove(("acme", "bottle")))
}

test "only its supplier declares a component, and nobody rewrites a declaration" {
  user = each("acme", "dana", "bolt")
  expect is_allowed(user, it => add_declaration(edit it, 2)) == (user == "acme")
  expect not is_allowed(user, it => add_declaration(edit it, 1, "glass"))
  expect not is_allowed(user, it => it.declarations.remove(("acme", "bottle", 1)))
}

test "each supplier has quotas of its own" {
  expect is_allowed("bolt", it => for i in 0..10_000 { add_component(edit it, "bolt", "{i}") })
  expect not is_allowed("acme", it => for i in 0..10_000 { add_component(edit it, "acme", "{i}") })
  expect is_allowed("acme", it => for i in 2..=100_000 { add_declaration(edit it, i) })
  expect not is_allowed("acme", it => for i in 2..=100_001 { add_declaration(edit it, i) })
}

test "a competitor's full quotas don't count against a supplier" {
  var before = Catalog()
  for i in 0..10_000 { add_component(edit before, "acme", "{i}") }
  for i in 1..=100_000 { add_declaration(edit before, i) }

  var after = copy before, tx = saved_state.fake_tx("bolt", Moment.epoch(), access.supplier_role)
  id = ComponentId { supplier: "bolt", code: "cap" }
  _ = after.register(tx, id, "Cap")
  _ = after.declare(tx, id, [Material { material: "pet", grams: 1, recycled_percent: 0 }])
  saved_state.run_rules(State { catalog: before }, State { catalog: after }, edit tx)
  expect tx.broken_rule is none
}
