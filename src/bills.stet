// Gathers all that's inside an assembly, with each component's current declaration.
part proofs/gathering

import ./access { Designer }
import ./designs { Assembly }
import ./meaning { has_each_component_once, is_component_at, is_fully_declared }
import ./names { ComponentId }
import ./state { State }
import ./totals { Bill, Line, Part }

// Whether these parts are the stored assembly `root`, with nothing dropped, changed or added.
pub spec fn is_bill_for(parts: [Part], state: State, root: Str) -> Bool {
  is_assembly_at(parts, parts.size - 1, root)
    and are_as_stored(parts, state, root)
    and has_each_component_once(parts)
}

spec fn are_as_stored(parts: [Part], state: State, root: Str) -> Bool {
  every part in parts {
    match part {
      :component(entry) => state.catalog.has_entry(entry)
        and state.designs.uses_component(root, entry.supplier, entry.code)
      :assembly(id, lines) =>
        state.designs.row(id) is some(stored) and match_lines(parts, lines, stored)
    }
  }
}

// Whether each stored line has a line of its own here, for the same thing and in the same quantity.
spec fn match_lines(parts: [Part], lines: [Line], stored: Assembly) -> Bool {
  first_inner = stored.components.size
  lines.size == first_inner + stored.assemblies.size
    and (every i, line in stored.components {
      lines[i].quantity == line.quantity
        and is_component_at(parts, lines[i].part, line.supplier, line.code)
    })
    and every i, line in stored.assemblies {
      lines[first_inner + i].quantity == line.quantity
        and is_assembly_at(parts, lines[first_inner + i].part, line.id)
    }
}

spec fn is_assembly_at(parts: [Part], at: Int, id: Str) -> Bool {
  parts.get(at) is some(:assembly(its_id, _)) and its_id == id
}

// The parts of `root` so far, and the position of each.
type Builder {
  root: Text,
  parts: List<Part> = [],
  components: Map<(Text, Text), Size> = Map(),
  assemblies: Map<Text, Size> = Map(),
}

// Every call has to prove that it can't happen while the stored designs make sense.
fn broken_design(state: State) -> never {
  proved require not state.makes_sense()

  panic("all that an assembly holds exists, and none holds itself")
}

// Returns the component's position, and adds it if this is its first use.
fn Builder.place_component(edit self, state: State, designer: Designer, id: ComponentId) -> Size {
  proved require @is_sound(state), state.designs.uses_component(@root, id.supplier, id.code)
  proved require if state.makes_sense() { state.catalog.is_registered(id.supplier, id.code) }
  claim @is_sound(state) and is_component_at(@parts, result, id.supplier, id.code)
  claim (old @parts).is_prefix_of(@parts) and identical(@assemblies, old @assemblies)

  if @components.get(id.key()) is some(position) { return position }

  entry = state.catalog.find_for_designer(designer, id) else broken_design(state)
  position = @parts.size
  @parts.push(:component(entry))
  @components[id.key()] = position
  position
}

// The assemblies that this one holds have to be added first.
fn Builder.add_assembly(edit self, state: State, designer: Designer, id: Str, assembly: Assembly) {
  proved require @is_sound(state), state.designs.row(id) == assembly
  proved require id == @root or state.designs.is_inside(id, @root)
  proved require if state.makes_sense() {
    every line in assembly.assemblies { @assemblies.has(line.id) }
  }

  claim @is_sound(state) and is_assembly_at(@parts, @parts.size - 1, id)
  claim every other: Text {
    @assemblies.has(other) == (other == id or (old @assemblies).has(other))
  }

  var lines = List<Line>()
  for done, line in assembly.components {
    invariant @is_sound(state) and identical(@assemblies, old @assemblies) and lines.size == done
    invariant every i in 0..done {
      lines[i].quantity == assembly.components[i].quantity
        and is_component_at(
          @parts,
          lines[i].part,
          assembly.components[i].supplier,
          assembly.components[i].code,
        )
    }

    lines.push(Line { part: @place_component(state, designer, line.id()), quantity: line.quantity })
  }

  for line in assembly.assemblies {
    part = @assemblies.get(line.id) else broken_design(state)
    lines.push(Line { part, quantity: line.quantity })
  }

  prove match_lines(@parts, lines, assembly)
  @assemblies[id] = @parts.size
  @parts.push(:assembly(id, lines))
}

type Step = open(Text) | close(Text, Assembly)

// This keeps a stack of its own, since recursion would limit how deep a design can be.
pub fn bill_of(state: State, designer: Designer, root: Str) -> Bill {
  proved require state.designs.row(root) is not none
  claim is_bill_for(result.parts, state, root)

  var builder = Builder { root }, opened = Set<Text>(), steps: List<Step> = [:open(root)]
  while steps.pop() is some(step) {
    invariant builder.root == root and builder.is_sound(state) and are_steps_for(steps, state, root)
    invariant if steps.size == 0 { is_assembly_at(builder.parts, builder.parts.size - 1, root) }
    invariant if steps.first() is some(:open(_)) { steps.size == 1 and not opened.has(root) }
    invariant are_nested(steps, state) and all_get_added(opened, steps, builder.assemblies)
    invariant if state.makes_sense() { close_in_order(steps, builder.assemblies) }

    match step {
      :open(id) => if opened.add(id) {
        assembly = state.designs.find(designer, id) else broken_design(state)
        spec below = steps
        steps.push(:close(id, assembly))
        for done, line in assembly.assemblies {
          invariant every at in below.size + 1..steps.size {
            steps[at] is :open(inner) and assembly.holds(inner)
          }

          invariant every i in 0..done {
            opened.has(assembly.assemblies[i].id)
              or has_step_from(steps, below.size + 1, assembly.assemblies[i].id)
          }

          if not opened.has(line.id) { steps.push(:open(line.id)) }
        }

        proof designs.held_are_inside(state.designs, id)
      }
      :close(id, assembly) => builder.add_assembly(state, designer, id, assembly)
    }
  }

  Bill { parts: builder.parts }
}
