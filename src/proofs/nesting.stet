// Lemmas about which assemblies are inside which.
part of designs

pub proof fn holder_is_outside(designs: Designs, outer: Str, held: Str, inner: Str) {
  require designs.holds(outer, held), held == inner or designs.is_inside(inner, held)
  claim designs.is_inside(inner, outer)

  prove if held == inner { designs.is_inside(inner, outer) } by {
    reached_is_inside(designs, outer, inner, 1)
  }

  prove every depth: Depth {
    if designs.reaches(held, inner, depth.levels) { designs.is_inside(inner, outer) }
  } by {
    reached_is_inside(designs, outer, inner, depth.levels + 1)
  }
}

proof fn reached_is_inside(designs: Designs, outer: Str, inner: Str, levels: Int) {
  require designs.reaches(outer, inner, levels)
  claim designs.is_inside(inner, outer)
}

spec fn Designs.rank_of(self, id: Str) -> Int { @row(id)?.level.rank else 0 }

spec fn Designs.levels_descend(self) -> Bool {
  every outer: Text {
    every inner: Text {
      if @holds(outer, inner) { @rank_of(inner) <= @rank_of(outer) }
    }
  }
}

spec fn Designs.has_holders_in(self, inner: Str, level: Level, ids: Set<Text>) -> Bool {
  every outer: Text {
    if @holds(outer, inner) and @row(outer)?.level == level { ids.has(outer) }
  }
}

// If a set has the holders on this level of `id` and of all its own members, it has all on that
// level that `id` is inside.
proof fn search_misses_nothing(designs: Designs, id: Str, level: Level, seen: Set<Text>) {
  require designs.levels_descend(), designs.row(id)?.level == level
  require designs.has_holders_in(id, level, seen)
  require every each: Text {
    if seen.has(each) { designs.has_holders_in(each, level, seen) }
  }

  claim if designs.is_inside(id, id) { seen.has(id) }

  prove every depth: Depth {
    if designs.reaches(id, id, depth.levels) { seen.has(id) }
  } by {
    search_reaches(designs, id, level, seen, id, depth.levels)
  }
}

proof fn search_reaches(
  designs: Designs,
  id: Str,
  level: Level,
  seen: Set<Text>,
  outer: Str,
  levels: Int,
) {
  require designs.levels_descend(), designs.row(id)?.level == level
  require designs.has_holders_in(id, level, seen)
  require every each: Text {
    if seen.has(each) { designs.has_holders_in(each, level, seen) }
  }

  require designs.reaches(outer, id, levels)
  claim designs.rank_of(outer) > level.rank
    or (designs.rank_of(outer) == level.rank and seen.has(outer))
  decreases levels

  next = first_step(designs, outer, id, levels)
  if next != id { search_reaches(designs, id, level, seen, next, levels - 1) }
}

// Editing one assembly can only make a cycle that has that assembly in it.
proof fn new_cycle_passes_through_edit(before: Designs, after: Designs, edited: Str) {
  require every id: Text { id == edited or after.row(id) == before.row(id) }
  require not after.is_inside(edited, edited)
  claim every id: Text {
    if after.is_inside(id, id) { before.is_inside(id, id) }
  }

  prove every id: Text {
    every depth: Depth {
      if after.reaches(id, id, depth.levels) { before.is_inside(id, id) }
    }
  } by {
    new_way_passes_through_edit(before, after, edited, id, id, depth.levels)
    if after.is_inside(edited, id) and after.is_inside(id, edited) {
      inside_is_transitive(after, edited, id, edited)
    }
  }
}

proof fn new_way_passes_through_edit(
  before: Designs,
  after: Designs,
  edited: Str,
  outer: Str,
  inner: Str,
  levels: Int,
) {
  require every id: Text { id == edited or after.row(id) == before.row(id) }
  require after.reaches(outer, inner, levels)
  claim before.reaches(outer, inner, levels)
    or ((outer == edited or after.is_inside(edited, outer)) and after.is_inside(inner, edited))
  decreases levels

  next = first_step(after, outer, inner, levels)
  if next != inner {
    new_way_passes_through_edit(before, after, edited, next, inner, levels - 1)
    if next == edited or after.is_inside(edited, next) {
      holder_is_outside(after, outer, next, edited)
    }
  }
}

// The assembly that `outer` holds on its way to `inner`.
spec fn first_step(designs: Designs, outer: Str, inner: Str, levels: Int) -> Text {
  claim if designs.reaches(outer, inner, levels) {
    designs.holds(outer, result) and (result == inner or designs.reaches(result, inner, levels - 1))
  }

  assembly = designs.row(outer) else return inner
  line = assembly.assemblies.first_where(line => {
    line.id == inner or designs.reaches(line.id, inner, levels - 1)
  })

  line?.id else inner
}

pub proof fn inside_is_transitive(designs: Designs, outer: Str, middle: Str, inner: Str) {
  require designs.is_inside(middle, outer), designs.is_inside(inner, middle)
  claim designs.is_inside(inner, outer)

  prove every depth: Depth {
    if designs.reaches(outer, middle, depth.levels) { designs.is_inside(inner, outer) }
  } by {
    reach_is_transitive(designs, outer, middle, inner, depth.levels)
  }
}

proof fn reach_is_transitive(designs: Designs, outer: Str, middle: Str, inner: Str, levels: Int) {
  require designs.reaches(outer, middle, levels), designs.is_inside(inner, middle)
  claim designs.is_inside(inner, outer)
  decreases levels

  next = first_step(designs, outer, middle, levels)
  if next != middle {
    reach_is_transitive(designs, next, middle, inner, levels - 1)
  }

  holder_is_outside(designs, outer, next, inner)
}

// What an assembly holds is inside it, and inside all that it's inside.
pub proof fn held_are_inside(designs: Designs, id: Str) {
  claim every inner: Text {
    if designs.holds(id, inner) { designs.is_inside(inner, id) }
  } by {
    holder_is_outside(designs, id, inner, inner)
  }

  claim every inner: Text {
    every outer: Text {
      if designs.holds(id, inner) and designs.is_inside(id, outer) {
        designs.is_inside(inner, outer)
      }
    }
  } by {
    inside_is_transitive(designs, outer, id, inner)
  }
}

// What's true of `root`, and passes from each assembly to those that it holds, is true of all
// that's inside it.
pub proof fn passes_inward(designs: Designs, root: Str, is_true_of: fn(Str) -> Bool) {
  require is_true_of(root)
  require every outer: Text {
    every inner: Text {
      if is_true_of(outer) and designs.holds(outer, inner) { is_true_of(inner) }
    }
  }

  claim every id: Text {
    if designs.is_inside(id, root) { is_true_of(id) }
  }

  prove every id: Text {
    every depth: Depth {
      if designs.reaches(root, id, depth.levels) { is_true_of(id) }
    }
  } by {
    passes_down(designs, root, id, depth.levels, is_true_of)
  }
}

proof fn passes_down(
  designs: Designs,
  from: Str,
  to: Str,
  levels: Int,
  is_true_of: fn(Str) -> Bool,
) {
  require is_true_of(from), designs.reaches(from, to, levels)
  require every outer: Text {
    every inner: Text {
      if is_true_of(outer) and designs.holds(outer, inner) { is_true_of(inner) }
    }
  }

  claim is_true_of(to)
  decreases levels

  next = first_step(designs, from, to, levels)
  if next != to { passes_down(designs, next, to, levels - 1, is_true_of) }
}
