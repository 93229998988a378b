// These tests break each rule on purpose. The routes never do, so nothing else would notice if a
// rule were weakened.
import server/saved_state

fn of_component(level: Level, code: Code) -> Assembly {
  Assembly { name: "A", level, components: [ComponentLine { supplier: "acme", code, quantity: 1 }] }
}

fn holding(level: Level, id: Code) -> Assembly {
  Assembly { name: "A", level, assemblies: [AssemblyLine { id, quantity: 1 }] }
}

// Returns whether the rules let a caller save this row, or with none, remove it. At first, a pack
// named "outer" holds one named "inner", and there's a case that nothing holds.
fn is_allowed(id: Str, row: Assembly?, role: Int = access.designer_role) -> Bool {
  var tx = saved_state.fake_tx("acme", Moment.epoch(), role), catalog = Catalog()
  _ = catalog.register(tx, ComponentId { supplier: "acme", code: "bottle" }, "Bottle")
  var before = Designs()
  before.assemblies.put("inner", of_component(:pack, "bottle"))
  before.assemblies.put("outer", holding(:pack, "inner"))
  before.assemblies.put("case", of_component(:case, "bottle"))
  var after = copy before
  if row is some(assembly) {
    after.assemblies.put(id, assembly)
  } else {
    after.assemblies.remove(id)
  }

  check_rules(before, after, catalog, edit tx)
  tx.broken_rule is none
}

test "only a designer changes an assembly" {
  row = each(some(of_component(:pack, "bottle")), none)
  expect is_allowed("outer", row)
  expect not is_allowed("outer", row, access.supplier_role)
}

test "all that an assembly holds exists, and is of no higher level" {
  expect is_allowed("new", holding(:case, "case"))
  expect not is_allowed("new", holding(:pack, "case"))
  expect not is_allowed("new", holding(:pack, "nothing"))
  expect not is_allowed("new", of_component(:pack, "cap"))
  expect not is_allowed("inner", none)
  expect not is_allowed("inner", of_component(:case, "bottle"))
}

test "no assembly holds itself" {
  expect not is_allowed("inner", holding(:pack, each("inner", "outer")))
}
