// Lemmas about which assemblies are inside which.
part of designs

pub proof fn holder_is_outside(designs: Designs, outer: Str, held: Str, inner: Str) {
  require designs.holds(outer, held), held == inner or designs.is_inside(inner, held)
  claim designs.is_inside(inner, outer)

  prove if held == inner { designs.is_inside(inner, outer) } by {
    reached_is_inside(designs, outer, inner, 1)
  }

  prove every depth: Depth {
    if designs.reaches(held, inner, depth.levels) { designs.is_inside(inner, outer) }
  } by {
    reached_is_inside(designs, outer, inner, depth.levels + 1)
  }
}

proof fn reached_is_inside(designs: Designs, outer: Str, inner: Str, levels: Int) {
  require designs.reaches(outer, inner, levels)
  claim designs.is_inside(inner, outer)

  depth = Depth { levels }
  prove designs.reaches(outer, inner, depth.levels)
}

spec fn Designs.has_holders_in(self, inner: Str, ids: Set<Text>) -> Bool {
  every outer: Text {
    if @holds(outer, inner) { ids.has(outer) }
  }
}

// If a set has the holders of `id` and of all its own members, it has all that `id` is inside.
proof fn search_misses_nothing(designs: Designs, id: Str, seen: Set<Text>) {
  require designs.has_holders_in(id, seen)
  require every each: Text {
    if seen.has(each) { designs.has_holders_in(each, seen) }
  }

  claim every outer: Text {
    if designs.is_inside(id, outer) { seen.has(outer) }
  }

  prove every depth: Depth {
    every outer: Text {
      if designs.reaches(outer, id, depth.levels) { seen.has(outer) }
    }
  } by {
    search_reaches(designs, id, seen, depth.levels)
  }
}

proof fn search_reaches(designs: Designs, id: Str, seen: Set<Text>, levels: Int) {
  require designs.has_holders_in(id, seen)
  require every each: Text {
    if seen.has(each) { designs.has_holders_in(each, seen) }
  }

  claim every outer: Text {
    if designs.reaches(outer, id, levels) { seen.has(outer) }
  }

  decreases levels

  if levels > 0 { search_reaches(designs, id, seen, levels - 1) }
}
