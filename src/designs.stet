// The designers' assemblies. An assembly names its components' suppliers, so the table is private,
// a read of it takes a Designer, and a rule refuses anyone else's change.
import error
import json { Json }
import server/saved_state { Tx }
import server/store
import ./access { Designer }
import ./catalog { Catalog }
import ./names { Code, ComponentId, Title }
import ./paging { Paging }

pub table Level | rank: Int {
  pack          | 1
  case          | 2
  pallet        | 3
}

// A level can hold its own kind, as a multipack holds packs.
fn Level.can_hold(self, inner: Level) -> Bool { inner.rank <= @rank }

pub type Quantity = Int where 1 <= it <= 1_000_000_000

pub data ComponentLine is Json { supplier: Code, code: Code, quantity: Quantity }
pub data AssemblyLine is Json { id: Code, quantity: Quantity }
pub type ComponentLines = List<ComponentLine> where it.size <= 200, "must have at most 200 lines"
pub type AssemblyLines = List<AssemblyLine> where it.size <= 200, "must have at most 200 lines"

pub fn ComponentLine.id(self) -> ComponentId { ComponentId { supplier: @supplier, code: @code } }

// A level's own packaging, such as a case's box and tape, is among its components.
pub data Assembly {
  name: Title,
  level: Level,
  components: ComponentLines = [],
  assemblies: AssemblyLines = [],
} where components.size + assemblies.size > 0, "must hold at least one component or assembly"

pub Assembly is Json

pub type Designs { assemblies: store.Table<Text, Assembly> = store.Table() }
pub Designs is store.Tables

pub fn Designs.new() -> Designs { Designs {} }

pub fn Designs.find(self, _: Designer, id: Str) -> Assembly? { @assemblies.get(id) }

pub fn Designs.list(self, _: Designer, paging: Paging) -> store.Page<(Text, Assembly)> {
  @assemblies.all().page<(Text, Assembly)>(paging.from, paging.limit, (id, row) => (id, row))
}

// Fails with a 422 that names the first line that the assembly can't have.
fn Designs.check_lines(self, tx: Tx, catalog: Catalog, assembly: Assembly) {
  for at, line in assembly.components {
    if not catalog.has(tx, line.id()) {
      unknown = error.new(422, "isn't a registered component", code: "unknown_component")
      fail error.with_field(unknown, "components[{at}]")
    }
  }

  for at, line in assembly.assemblies {
    inner = @assemblies.get(line.id) else {
      unknown = error.new(422, "isn't an assembly", code: "unknown_assembly")
      fail error.with_field(unknown, "assemblies[{at}]")
    }

    if not assembly.level.can_hold(inner.level) {
      too_high = error.new(422, "is of a higher level than this one", code: "higher_level")
      fail error.with_field(too_high, "assemblies[{at}]")
    }
  }
}

pub fn Designs.add(edit self, tx: Tx, catalog: Catalog, id: Str, assembly: Assembly) {
  @check_lines(tx, catalog, assembly)
  @assemblies.insert(id, assembly)
}

pub fn check_rules(before: Designs, after: Designs, catalog: Catalog, edit tx: Tx) {
  Designs { assemblies } = after

  by_designer =
    assemblies.all_changes(before.assemblies, (_, _, _) => tx.role == access.designer_role)
  tx.guard_rule("only a designer changes an assembly", by_designer)

  lines_fit = assemblies.all_changes(before.assemblies, (_, _, now) => {
    assembly = now else return true
    assembly.components.all(line => catalog.has(tx, line.id()))
      and assembly.assemblies.all(line => {
        assemblies.get(line.id) is some(inner) and assembly.level.can_hold(inner.level)
      })
  })

  tx.guard_rule("all that an assembly holds exists, and is of no higher level", lines_fit)
}
