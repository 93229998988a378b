// The designers' assemblies. An assembly names its components' suppliers, so the table is private,
// a read of it takes a Designer, and a rule refuses anyone else's change.
part proofs/nesting

import error
import json { Json }
import server/saved_state { Tx }
import server/store
import ./access { Designer }
import ./catalog { Catalog }
import ./names { Code, ComponentId, Title }
import ./paging { Paging }

pub table Level | rank: Int {
  pack          | 1
  case          | 2
  pallet        | 3
}

// A level can hold its own kind, as a multipack holds packs.
fn Level.can_hold(self, inner: Level) -> Bool { inner.rank <= @rank }

pub type Quantity = Int where 1 <= it <= 1_000_000_000

pub data ComponentLine is Json { supplier: Code, code: Code, quantity: Quantity }
pub data AssemblyLine is Json { id: Code, quantity: Quantity }
pub type ComponentLines = List<ComponentLine> where it.size <= 200, "must have at most 200 lines"
pub type AssemblyLines = List<AssemblyLine> where it.size <= 200, "must have at most 200 lines"

pub fn ComponentLine.id(self) -> ComponentId { ComponentId { supplier: @supplier, code: @code } }

// A level's own packaging, such as a case's box and tape, is among its components.
pub data Assembly {
  name: Title,
  level: Level,
  components: ComponentLines = [],
  assemblies: AssemblyLines = [],
} where components.size + assemblies.size > 0, "must hold at least one component or assembly"

pub Assembly is Json

pub spec fn Assembly.holds(self, inner: Str) -> Bool {
  any line in @assemblies { line.id == inner }
}

// Finds an assembly by the id of any that it holds directly, and the rank of its own level.
pub data Holders { of: store.Index<(Text, Int)> }

pub Holders is store.Indexes<Text, Assembly> {
  fn add_keys(edit self, _id: Text, assembly: Assembly) {
    claim every key: (Text, Int) {
      @of.has(key) == (old @of.has(key) or (assembly.holds(key.0) and key.1 == assembly.level.rank))
    }

    for line in assembly.assemblies { @of.add((line.id, assembly.level.rank)) }
  }
}

pub type Designs {
  assemblies: store.Table<Text, Assembly, store.InMemory, Holders> = store.Table(),
}

pub Designs is store.Tables

pub fn Designs.new() -> Designs { Designs {} }

pub spec fn Designs.row(self, id: Str) -> Assembly? { @assemblies.row(id) }

pub spec fn Designs.holds(self, outer: Str, inner: Str) -> Bool {
  @row(outer) is some(assembly) and assembly.holds(inner)
}

// Whether `inner` is at most `depth` levels down from `outer`.
spec fn Designs.reaches(self, outer: Str, inner: Str, depth: Int) -> Bool {
  decreases depth

  depth > 0
    and @row(outer) is some(assembly)
    and any line in assembly.assemblies { line.id == inner or @reaches(line.id, inner, depth - 1) }
}

spec data Depth { levels: Int }  // Unlike an Int, this has no limit.

pub spec fn Designs.is_inside(self, inner: Str, outer: Str) -> Bool {
  any depth: Depth { @reaches(outer, inner, depth.levels) }
}

// Whether the component is anywhere in the assembly `root`, at any depth.
pub spec fn Designs.uses_component(self, root: Str, supplier: Str, code: Str) -> Bool {
  any id: Text {
    (id == root or @is_inside(id, root))
      and @row(id) is some(assembly)
      and any line in assembly.components { line.supplier == supplier and line.code == code }
  }
}

// Whether all that the assembly holds exists, and is of no higher level. This doesn't use
// `can_hold` or the ranks, or a mistake there would change the rule along with the code.
pub spec fn Designs.has_parts_for(self, catalog: Catalog, assembly: Assembly) -> Bool {
  (every line in assembly.components { catalog.is_registered(line.supplier, line.code) })
    and every line in assembly.assemblies {
      @row(line.id) is some(inner)
        and (assembly.level, inner.level) is not (:pack, :case | :pallet) | (:case, :pallet)
    }
}

// Rule 6 of NOTES.md, for designs.
pub spec fn Designs.make_sense(self, catalog: Catalog) -> Bool {
  (every id: Text {
    if @row(id) is some(assembly) { @has_parts_for(catalog, assembly) }
  }) and every id: Text { not @is_inside(id, id) }
}

pub fn Designs.find(self, _: Designer, id: Str) -> Assembly? { @assemblies.get(id) }

// Whether an assembly exists, for a change that's being made.
pub fn Designs.has(self, tx: Tx, id: Str) -> Bool {
  tx.role == access.designer_role and @assemblies.has(id)
}

pub fn Designs.list(self, _: Designer, paging: Paging) -> store.Page<(Text, Assembly)> {
  @assemblies.all().page<(Text, Assembly)>(paging.from, paging.limit, (id, row) => (id, row))
}

// The refusal of a line, in a design or a draft, whose id isn't an assembly's.
pub fn unknown_assembly(field: Str) -> error.Error {
  error.with_field(error.new(422, "isn't an assembly", code: "unknown_assembly"), field)
}

// Fails with a 422 that names the first line that the assembly can't have.
fn Designs.check_lines(self, tx: Tx, catalog: Catalog, assembly: Assembly) {
  claim if succeeds { @has_parts_for(catalog, assembly) }
  claim if tx.role == access.designer_role and @has_parts_for(catalog, assembly) { succeeds }

  for at, line in assembly.components {
    if not catalog.has(tx, line.id()) {
      unknown = error.new(422, "isn't a registered component", code: "unknown_component")
      fail error.with_field(unknown, "components[{at}]")
    }
  }

  for at, line in assembly.assemblies {
    inner = @assemblies.get(line.id) else fail unknown_assembly("assemblies[{at}]")
    if not assembly.level.can_hold(inner.level) {
      too_high = error.new(422, "is of a higher level than this one", code: "higher_level")
      fail error.with_field(too_high, "assemblies[{at}]")
    }
  }
}

pub fn Designs.add(edit self, tx: Tx, catalog: Catalog, id: Str, assembly: Assembly) {
  claim if succeeds and (old self).make_sense(catalog) { @make_sense(catalog) }
  claim if succeeds {
    @row(id) == assembly and @assemblies.differs_only_at(old @assemblies, id)
  }

  claim if tx.role == access.designer_role and (old self).has_parts_for(catalog, assembly) {
    succeeds
  }

  @check_lines(tx, catalog, assembly)
  @assemblies.insert(id, assembly)
  proof if (old self).make_sense(catalog) {
    search_misses_nothing(self, id, assembly.level, Set<Text>())
    new_cycle_passes_through_edit(old self, self, id)
  }
}

pub fn Designs.replace(edit self, tx: Tx, catalog: Catalog, id: Str, assembly: Assembly) {
  claim if succeeds and (old self).make_sense(catalog) { @make_sense(catalog) }
  claim if succeeds {
    @row(id) == assembly and @assemblies.differs_only_at(old @assemblies, id)
  }

  // An edit that fits is refused only if it makes a cycle.
  claim if tx.role == access.designer_role
      and (old self).row(id)?.level == assembly.level
      and (old self).has_parts_for(catalog, assembly) {
    succeeds or @is_inside(id, id)
  }

  if error.found(@assemblies.get(id)).level != assembly.level {
    fail error.with_field(error.conflict("can't be changed", code: "level_is_fixed"), "level")
  }

  @check_lines(tx, catalog, assembly)
  @assemblies.put(id, assembly)
  if @is_inside_itself(id) {
    fail error.conflict("the assembly would hold itself", code: "holds_itself")
  }

  proof if (old self).make_sense(catalog) { new_cycle_passes_through_edit(old self, self, id) }
}

pub fn Designs.remove(edit self, id: Str) {
  claim every catalog: Catalog {
    if succeeds and (old self).make_sense(catalog) { @make_sense(catalog) }
  }

  claim if succeeds {
    @row(id) is none and @assemblies.differs_only_at(old @assemblies, id)
  }

  claim succeeds
    == ((old self).row(id) is not none and not any outer: Text { (old self).holds(outer, id) })

  if not @assemblies.has(id) { fail error.not_found() }
  if @is_held(id) {
    fail error.conflict("another assembly holds this one", code: "in_use")
  }

  @assemblies.remove(id)
  proof new_cycle_passes_through_edit(old self, self, id)
}

fn Designs.is_held(self, id: Str) -> Bool {
  claim result == any outer: Text { @holds(outer, id) }

  Level.all.any(level => @assemblies.count_by(it => it.of, (id, level.rank)) > 0)
}

// This searches outward, so it costs nothing for a new assembly, however much that holds. Nothing
// holds a higher level, so a cycle stays on one, and a pack's cases and pallets can be left out.
fn Designs.is_inside_itself(self, id: Str) -> Bool {
  claim if result { @is_inside(id, id) }
  claim if @levels_descend() { result == @is_inside(id, id) }

  level = @assemblies.get(id)?.level else return false
  var seen = Set<Text>(), waiting: List<Text> = [id]
  while waiting.pop() is some(inner) {
    invariant not seen.has(id)
    invariant every each in waiting { each == id or @is_inside(id, each) }
    invariant every each: Text {
      if each == id or seen.has(each) { waiting.has(each) or @has_holders_in(each, level, seen) }
    }

    holders = @holders_of(inner, level)
    for at, holder in holders {
      invariant every i in 0..at { seen.has(holders[i]) }
      invariant every each: Text {
        if each != inner and (each == id or seen.has(each)) {
          waiting.has(each) or @has_holders_in(each, level, seen)
        }
      }

      proof holder_is_outside(self, holder, inner, id)
      if holder == id { return true }
      if seen.add(holder) { waiting.push(holder) }
    }
  }

  proof if @levels_descend() { search_misses_nothing(self, id, level, seen) }
  false
}

fn Designs.holders_of(self, id: Str, level: Level) -> List<Text> {
  claim every outer: Text {
    result.has(outer) == (@holds(outer, id) and @row(outer)?.level == level)
  }

  @assemblies.all_with_key(it => it.of, (id, level.rank)).keys()
}

// Whether `rule` is true of the id of each assembly that a change has removed.
pub fn Designs.all_removed(self, before: Designs, rule: fn(Str) -> Bool) -> Bool {
  @assemblies.all_changes(before.assemblies, (id, _, now) => now is not none or rule(id))
}

pub fn check_rules(before: Designs, after: Designs, catalog: Catalog, edit tx: Tx) {
  Designs { assemblies } = after

  by_designer =
    assemblies.all_changes(before.assemblies, (_, _, _) => tx.role == access.designer_role)
  tx.guard_rule("only a designer changes an assembly", by_designer)

  lines_fit = assemblies.all_changes(before.assemblies, (_, _, now) => {
    assembly = now else return true
    assembly.components.all(line => catalog.has(tx, line.id()))
      and assembly.assemblies.all(line => {
        assemblies.get(line.id) is some(inner) and assembly.level.can_hold(inner.level)
      })
  })

  tx.guard_rule("all that an assembly holds exists, and is of no higher level", lines_fit)

  // Otherwise a change to one assembly could break the rule above for its holders.
  holders_still_fit = assemblies.all_changes(before.assemblies, (id, was, now) => {
    was?.level == now?.level or was is none or not after.is_held(id)
  })

  tx.guard_rule("an assembly that's held stays, and keeps its level", holders_still_fit)

  no_cycle = assemblies.all_changes(before.assemblies, (id, _, _) => not after.is_inside_itself(id))
  tx.guard_rule("no assembly holds itself", no_cycle)
}
