// Gathers all that's inside some assemblies, with each component's latest or pinned declaration.
part proofs/gathering

import ./access { Designer }
import ./designs { Assembly, AssemblyLine }
import ./ledger { Draft }
import ./meaning { has_each_component_once, is_component_at, is_fully_declared }
import ./names { Code, ComponentId }
import ./state { State }
import ./totals { Bill, Line, Part }

// What's to be totaled. `pins` has the revision to use for a supplier and a code, if not the
// latest.
pub data Scope { lines: List<AssemblyLine>, pins: Map<(Text, Text), Int> = Map() }

pub fn Scope.of_one(id: Code) -> Scope {
  // The claim about an assembly's totals calls this too, so it wouldn't notice a slip here.
  claim result.lines.size == 1 and result.lines[0] == AssemblyLine { id, quantity: 1 }
  claim result.pins.is_empty()

  Scope { lines: [AssemblyLine { id, quantity: 1 }] }
}

// Whether it has the draft's shipments, each of its pins, and no other pin.
pub spec fn Scope.is_of(self, draft: Draft) -> Bool {
  @lines == draft.shipments
    and (every pin in draft.pins { @pins.get((pin.supplier, pin.code)) == pin.revision })
    and every key: (Text, Text) {
      if @pins.has(key) {
        any pin in draft.pins { pin.supplier == key.0 and pin.code == key.1 }
      }
    }
}

pub fn Scope.of_draft(draft: Draft) -> Scope {
  claim if draft.pins.all_distinct(pin => (pin.supplier, pin.code)) { result.is_of(draft) }

  pins = Map.of(draft.pins, pin => (pin.id().key(), pin.revision))
  Scope { lines: draft.shipments, pins }
}

// Whether the assembly is on one of the lines, or anywhere inside one that is.
spec fn Scope.covers(self, state: State, id: Str) -> Bool {
  any line in @lines { id == line.id or state.designs.is_inside(id, line.id) }
}

pub spec fn Scope.uses_component(self, state: State, supplier: Str, code: Str) -> Bool {
  any line in @lines { state.designs.uses_component(line.id, supplier, code) }
}

// Whether all that it names exists.
pub spec fn Scope.is_in(self, state: State) -> Bool {
  (every line in @lines { state.designs.row(line.id) is not none }) and every key: (Text, Text) {
    if @pins.get(key) is some(number) { state.catalog.revision_exists(key.0, key.1, number) }
  }
}

// Whether the bill is the scope's stored assemblies, with nothing dropped, changed or added.
pub spec fn is_bill_for(bill: Bill, state: State, scope: Scope) -> Bool {
  bill.top.size == scope.lines.size
    and (every i, line in scope.lines {
      bill.top[i].quantity == line.quantity
        and is_assembly_at(bill.parts, bill.top[i].part, line.id)
    })
    and are_as_stored(bill.parts, state, scope)
    and has_each_component_once(bill.parts)
}

spec fn are_as_stored(parts: [Part], state: State, scope: Scope) -> Bool {
  every part in parts {
    match part {
      :component(entry) => state.catalog.has_entry_at(
        entry,
        scope.pins.get((entry.supplier, entry.code)),
      ) and scope.uses_component(state, entry.supplier, entry.code)
      :assembly(id, level, lines) => state.designs.row(id) is some(stored)
        and stored.level == level
        and match_lines(parts, lines, stored)
    }
  }
}

// Whether each stored line has a line of its own here, for the same thing and in the same quantity.
spec fn match_lines(parts: [Part], lines: [Line], stored: Assembly) -> Bool {
  first_inner = stored.components.size
  lines.size == first_inner + stored.assemblies.size
    and (every i, line in stored.components {
      lines[i].quantity == line.quantity
        and is_component_at(parts, lines[i].part, line.supplier, line.code)
    })
    and every i, line in stored.assemblies {
      lines[first_inner + i].quantity == line.quantity
        and is_assembly_at(parts, lines[first_inner + i].part, line.id)
    }
}

spec fn is_assembly_at(parts: [Part], at: Int, id: Str) -> Bool {
  parts.get(at) is some(:assembly(its_id, _, _)) and its_id == id
}

// The scope's parts so far, and the position of each.
type Builder {
  scope: Scope,
  parts: List<Part> = [],
  components: Map<(Text, Text), Size> = Map(),
  assemblies: Map<Text, Size> = Map(),
}

// Every call has to prove that it can't happen while the stored designs make sense.
fn broken_design(state: State) -> never {
  proved require not state.makes_sense()

  panic("all that an assembly holds exists, and none holds itself")
}

// Returns the component's position, and adds it if this is its first use.
fn Builder.place_component(edit self, state: State, designer: Designer, id: ComponentId) -> Size {
  proved require @is_sound(state), @scope.uses_component(state, id.supplier, id.code)
  proved require if state.makes_sense() { state.catalog.is_registered(id.supplier, id.code) }
  claim @is_sound(state) and is_component_at(@parts, result, id.supplier, id.code)
  claim (old @parts).is_prefix_of(@parts) and identical(@assemblies, old @assemblies)

  if @components.get(id.key()) is some(position) { return position }

  pin = @scope.pins.get(id.key())
  entry = state.catalog.find_for_designer(designer, id, pin) else broken_design(state)
  position = @parts.size
  @parts.push(:component(entry))
  @components[id.key()] = position
  position
}

// The assemblies that this one holds have to be added first.
fn Builder.add_assembly(edit self, state: State, designer: Designer, id: Str, assembly: Assembly) {
  proved require @is_sound(state), state.designs.row(id) == assembly
  proved require @scope.covers(state, id)
  proved require if state.makes_sense() {
    every line in assembly.assemblies { @assemblies.has(line.id) }
  }

  claim @is_sound(state) and is_assembly_at(@parts, @parts.size - 1, id)
  claim every other: Text {
    @assemblies.has(other) == (other == id or (old @assemblies).has(other))
  }

  var lines = List<Line>()
  for done, line in assembly.components {
    invariant @is_sound(state) and identical(@assemblies, old @assemblies) and lines.size == done
    invariant every i in 0..done {
      lines[i].quantity == assembly.components[i].quantity
        and is_component_at(
          @parts,
          lines[i].part,
          assembly.components[i].supplier,
          assembly.components[i].code,
        )
    }

    lines.push(Line { part: @place_component(state, designer, line.id()), quantity: line.quantity })
  }

  for line in assembly.assemblies {
    part = @assemblies.get(line.id) else broken_design(state)
    lines.push(Line { part, quantity: line.quantity })
  }

  prove match_lines(@parts, lines, assembly)
  @assemblies[id] = @parts.size
  @parts.push(:assembly(id, assembly.level, lines))
}

type Step = open(Text) | close(Text, Assembly)

// This keeps a stack of its own, since recursion would limit how deep a design can be.
pub fn bill_of(state: State, designer: Designer, scope: Scope) -> Bill {
  proved require if state.makes_sense() { scope.is_in(state) }
  claim is_bill_for(result, state, scope)

  var builder = Builder { scope }, opened = Set<Text>()
  var steps = scope.lines.map(line => Step.open(line.id))
  while steps.pop() is some(step) {
    invariant identical(builder.scope, scope) and builder.is_sound(state)
    invariant are_steps_for(steps, state, scope)
    invariant all_get_opened(scope, opened, steps)
    invariant are_nested(steps, state) and all_get_added(opened, steps, builder.assemblies)
    invariant if state.makes_sense() { close_in_order(steps, builder.assemblies) }

    match step {
      :open(id) => if opened.add(id) {
        assembly = state.designs.find(designer, id) else broken_design(state)
        spec below = steps
        steps.push(:close(id, assembly))
        for done, line in assembly.assemblies {
          invariant every at in below.size + 1..steps.size {
            steps[at] is :open(inner) and assembly.holds(inner)
          }

          invariant every i in 0..done {
            opened.has(assembly.assemblies[i].id)
              or has_step_from(steps, below.size + 1, assembly.assemblies[i].id)
          }

          if not opened.has(line.id) { steps.push(:open(line.id)) }
        }

        proof designs.held_are_inside(state.designs, id)
      }
      :close(id, assembly) => builder.add_assembly(state, designer, id, assembly)
    }
  }

  var top = List<Line>()
  for done, line in scope.lines {
    invariant top.size == done
    invariant every i in 0..done {
      top[i].quantity == scope.lines[i].quantity
        and is_assembly_at(builder.parts, top[i].part, scope.lines[i].id)
    }

    part = builder.assemblies.get(line.id) else broken_design(state)
    top.push(Line { part, quantity: line.quantity })
  }

  Bill { parts: builder.parts, top }
}
