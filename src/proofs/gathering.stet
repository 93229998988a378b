// The invariants of `bill_of`, and what follows from its claim.
part of bills

// The parts so far are as stored, each after all that it holds, and the two maps find them.
spec fn Builder.is_sound(self, state: State) -> Bool {
  are_as_stored(@parts, state, @root)
    and (every at, part in @parts {
      match part {
        :component(entry) => @components.get((entry.supplier, entry.code)) == at
        :assembly(_, lines) => every line in lines { line.part < at }
      }
    })
    and (every key: (Text, Text) {
      if @components.get(key) is some(at) { is_component_at(@parts, at, key.0, key.1) }
    })
    and every id: Text {
      if @assemblies.get(id) is some(at) { is_assembly_at(@parts, at, id) }
    }
}

spec fn Step.id(self) -> Text {
  match self {
    :open(id) | :close(id, _) => id
  }
}

// Each step is for `root` or something inside it, and `root` is the last to be closed.
spec fn are_steps_for(steps: [Step], state: State, root: Str) -> Bool {
  (steps.size == 0 or steps[0].id() == root)
    and (every step in steps {
      step.id() == root or state.designs.is_inside(step.id(), root)
    })
    and every step in steps {
      match step {
        :open(id) => not state.makes_sense() or state.designs.row(id) is not none
        :close(id, assembly) => state.designs.row(id) == assembly
      }
    }
}

// The steps above an assembly's `close` are all for what's inside it.
spec fn are_nested(steps: [Step], state: State) -> Bool {
  every at, step in steps {
    if step is :close(id, _) {
      every above in at + 1..steps.size { state.designs.is_inside(steps[above].id(), id) }
    }
  }
}

spec fn has_step_from(steps: [Step], from: Int, id: Str) -> Bool {
  any at in 0..steps.size { at >= from and steps[at].id() == id }
}

// Whatever an open assembly holds has been added, or will be before that assembly's `close`.
spec fn close_in_order(steps: [Step], added: Map<Text, Size>) -> Bool {
  every at, step in steps {
    if step is :close(_, assembly) {
      every line in assembly.assemblies {
        added.has(line.id) or has_step_from(steps, at + 1, line.id)
      }
    }
  }
}

// An assembly that's been opened has been added, or its `close` is still to come.
spec fn all_get_added(opened: Set<Text>, steps: [Step], added: Map<Text, Size>) -> Bool {
  every id: Text {
    if opened.has(id) {
      added.has(id) or any step in steps { step is :close(closed, _) and closed == id }
    }
  }
}

// A bill leaves out no component, however deep it is.
pub proof fn has_every_component(parts: [Part], state: State, root: Str, supplier: Str, code: Str) {
  require is_bill_for(parts, state, root), state.designs.uses_component(root, supplier, code)
  claim any at in 0..parts.size { is_component_at(parts, at, supplier, code) }

  designs.passes_inward(state.designs, root, id => any at in 0..parts.size {
    is_assembly_at(parts, at, id)
  })
}

// Nor has it a stray one, which would be listed as missing though the total was complete.
pub proof fn has_no_stray_gap(bill: Bill, state: State, root: Str) {
  require is_bill_for(bill.parts, state, root), is_fully_declared(bill.parts, bill.parts.size - 1)
  claim every part in bill.parts {
    if part is :component(entry) { entry.current is not none }
  }

  parts = bill.parts
  designs.passes_inward(state.designs, root, id => any at in 0..parts.size {
    is_assembly_at(parts, at, id) and is_fully_declared(parts, at)
  })
}
