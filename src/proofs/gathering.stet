// The invariants of `bill_of`, and what follows from its claim.
part of bills

// The parts so far are as stored, each after all that it holds, and the two maps find them.
spec fn Builder.is_sound(self, state: State) -> Bool {
  are_as_stored(@parts, state, @scope)
    and (not state.makes_sense() or @scope.is_in(state))
    and (every at, part in @parts {
      match part {
        :component(entry) => @components.get((entry.supplier, entry.code)) == at
        :assembly(_, _, lines) => every line in lines { line.part < at }
      }
    })
    and (every key: (Text, Text) {
      if @components.get(key) is some(at) { is_component_at(@parts, at, key.0, key.1) }
    })
    and every id: Text {
      if @assemblies.get(id) is some(at) { is_assembly_at(@parts, at, id) }
    }
}

spec fn Step.id(self) -> Text {
  match self {
    :open(id) | :close(id, _) => id
  }
}

// Each step is for a stored assembly that the scope covers.
spec fn are_steps_for(steps: [Step], state: State, scope: Scope) -> Bool {
  (every step in steps { scope.covers(state, step.id()) }) and every step in steps {
    match step {
      :open(id) => not state.makes_sense() or state.designs.row(id) is not none
      :close(id, assembly) => state.designs.row(id) == assembly
    }
  }
}

// The steps above an assembly's `close` are all for what's inside it.
spec fn are_nested(steps: [Step], state: State) -> Bool {
  every at, step in steps {
    if step is :close(id, _) {
      every above in at + 1..steps.size { state.designs.is_inside(steps[above].id(), id) }
    }
  }
}

spec fn has_step_from(steps: [Step], from: Int, id: Str) -> Bool {
  any at in 0..steps.size { at >= from and steps[at].id() == id }
}

// Whatever an open assembly holds has been added, or will be before that assembly's `close`.
spec fn close_in_order(steps: [Step], added: Map<Text, Size>) -> Bool {
  every at, step in steps {
    if step is :close(_, assembly) {
      every line in assembly.assemblies {
        added.has(line.id) or has_step_from(steps, at + 1, line.id)
      }
    }
  }
}

// Each of the scope's own assemblies has been opened, or its step is still where it began.
spec fn all_get_opened(scope: Scope, opened: Set<Text>, steps: [Step]) -> Bool {
  every at, line in scope.lines {
    opened.has(line.id) or (steps.get(at) is some(:open(id)) and id == line.id)
  }
}

// An assembly that's been opened has been added, or its `close` is still to come.
spec fn all_get_added(opened: Set<Text>, steps: [Step], added: Map<Text, Size>) -> Bool {
  every id: Text {
    if opened.has(id) {
      added.has(id) or any step in steps { step is :close(closed, _) and closed == id }
    }
  }
}

// A bill leaves out no component, however deep it is.
pub proof fn has_every_component(bill: Bill, state: State, scope: Scope, supplier: Str, code: Str) {
  require is_bill_for(bill, state, scope), scope.uses_component(state, supplier, code)
  claim any at in 0..bill.parts.size { is_component_at(bill.parts, at, supplier, code) }

  parts = bill.parts
  prove every line in scope.lines {
    if state.designs.uses_component(line.id, supplier, code) {
      any at in 0..parts.size { is_component_at(parts, at, supplier, code) }
    }
  } by {
    designs.passes_inward(state.designs, line.id, id => any at in 0..parts.size {
      is_assembly_at(parts, at, id)
    })
  }
}

// Nor has it a stray one, which would be listed as missing though the total was complete.
pub proof fn has_no_stray_gap(bill: Bill, state: State, scope: Scope) {
  require is_bill_for(bill, state, scope), meaning.is_complete(bill)
  claim every part in bill.parts {
    if part is :component(entry) { entry.revision is not none }
  }

  parts = bill.parts
  prove every line in scope.lines {
    every part in parts {
      if part is :component(entry)
          and state.designs.uses_component(line.id, entry.supplier, entry.code) {
        entry.revision is not none
      }
    }
  } by {
    designs.passes_inward(state.designs, line.id, id => any at in 0..parts.size {
      is_assembly_at(parts, at, id) and is_fully_declared(parts, at)
    })
  }
}
