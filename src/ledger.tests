// These tests break each rule on purpose. The routes never do, so nothing else would notice if a
// rule were weakened.
import server/saved_state
import ./designs { Assembly, ComponentLine }
import ./materials { Material }
import ./state { State }

const bottle = ComponentId { supplier: "acme", code: "bottle" }

fn tx_as(role: Int) -> Tx { saved_state.fake_tx("acme", Moment.epoch(), role) }

fn shipping(id: Code, revision: Int = 1) -> Report {
  day = Date { year: 2026, month: 6, day: 30 }
  shipments: Shipments = [AssemblyLine { id, quantity: 1 }]
  pins: Pins = [Pin { supplier: "acme", code: "bottle", revision }]
  Report { contents: Draft { name: "A", first_day: day, last_day: day, shipments, pins } }
}

fn filed(id: Code) -> Report {
  Report { ..shipping(id), filing: Filing { at: Moment.epoch(), by: "eli" } }
}

fn summary(complete: Bool) -> Frozen<Summary> {
  Frozen.of(Summary { complete, total: none, declared_so_far: none, missing: [], components: [] })
}

// A report named "draft" ships "pack", and one named "filed" shipped "spare".
fn first_state() -> State {
  var state = State {}
  (supplier, designer) = (tx_as(access.supplier_role), tx_as(access.designer_role))
  _ = state.catalog.register(supplier, bottle, "Bottle")
  pet = Material { material: "pet", grams: 1, recycled_percent: 0 }
  _ = state.catalog.declare(supplier, bottle, [pet])
  line = ComponentLine { supplier: "acme", code: "bottle", quantity: 1 }
  pack = Assembly { name: "A", level: :pack, components: [line] }
  for id in ["pack", "spare"] { state.designs.add(designer, state.catalog, id, pack) }
  state.ledger.reports.put("draft", shipping("pack"))
  state.ledger.reports.put("filed", filed("spare"))
  state.ledger.totals.put("filed", summary(true))
  state
}

fn is_allowed(change: fn(edit State) fails error.Error, role: Int = access.designer_role) -> Bool {
  before = first_state()
  var after = copy before, tx = tx_as(role)
  change(edit after)
  check_rules(before.ledger, after.ledger, before.designs, after.designs, after.catalog, edit tx)
  tx.broken_rule is none
    and filed_are_fixed(before.ledger, after.ledger)
    and filed_are_complete(before.ledger, after.ledger)
}

test "only a designer changes a report" {
  role = each(access.designer_role, access.supplier_role)
  is_designer = role == access.designer_role
  expect is_allowed(it => it.ledger.reports.put("new", shipping("pack")), role) == is_designer
  expect is_allowed(it => it.ledger.reports.remove("draft"), role) == is_designer
}

test "all that a draft ships or pins exists" {
  expect not is_allowed(it => it.ledger.reports.put("new", shipping("nothing")))
  expect not is_allowed(it => it.ledger.reports.put("draft", shipping("pack", revision: 2)))
  expect not is_allowed(it => it.designs.remove("pack"))
  expect is_allowed(it => it.designs.remove("spare"))
}

test "what was filed is never changed or removed" {
  expect not is_allowed(it => it.ledger.reports.put("filed", filed("pack")))
  expect not is_allowed(it => it.ledger.reports.put("filed", shipping("spare")))
  expect not is_allowed(it => it.ledger.reports.remove("filed"))
  expect not is_allowed(it => it.ledger.totals.remove("filed"))

  counted = summaries.ComponentCount {
    supplier: "acme",
    code: "bottle",
    name: "A",
    count: "1",
    revision: 1,
  }

  other = Frozen.of(Summary { ..summary(true).value, components: [counted] })
  expect not is_allowed(it => it.ledger.totals.put("filed", other))
}

test "a report is filed along with its complete totals" {
  expect not is_allowed(it => it.ledger.reports.put("draft", filed("pack")))
  expect not is_allowed(it => it.ledger.totals.put("draft", summary(true)))

  complete = each(true, false)
  expect complete == is_allowed(it => {
    it.ledger.reports.put("draft", filed("pack"))
    it.ledger.totals.put("draft", summary(complete))
  })
}
