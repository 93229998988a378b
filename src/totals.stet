// The arithmetic of a total. It's all in whole numbers of any size, so nothing is rounded and
// nothing overflows.
import big { Integer }
import ./catalog { Entry }
import ./designs { Level, Quantity }
import ./materials { Material }
import ./meaning { Measure, in_all, in_component, in_lines, in_material, in_part }

// `part` is a position in the same Bill.
pub data Line { part: Size, quantity: Quantity }
pub type Part = component(Entry) | assembly(id: Text, level: Level, lines: List<Line>)

// The assemblies in `top`, and all that's inside them. Each part is listed once, after everything
// that it holds.
pub data Bill { parts: List<Part>, top: List<Line> }
  where (every line in top { parts.get(line.part) is some(:assembly(_, _, _)) })
    and every at, part in parts {
      if part is :assembly(_, _, lines) {
        every line in lines { line.part < at }
      }
    }

// Both are in picograms. A weight has six decimal places in grams, and a share has six as a
// fraction, so their product is a whole number of picograms.
pub data Mass { weight: Integer, recycled: Integer }

fn Mass.zero() -> Mass {
  Mass { weight: Integer.from_int(0), recycled: Integer.from_int(0) }
}

fn Mass.of(material: Material, count: Integer) -> Mass {
  micrograms = count.mul_int(material.grams.units)
  Mass {
    weight: micrograms.mul_int(1_000_000),
    recycled: micrograms.mul_int(material.recycled_percent.units),
  }
}

fn Mass.plus(self, other: Mass) -> Mass {
  Mass { weight: @weight.add(other.weight), recycled: @recycled.add(other.recycled) }
}

// `undeclared` is how many pieces have no declaration, and so aren't in the masses.
pub data Tally { overall: Mass, by_material: Map<Text, Mass>, undeclared: Integer }

// What the tally says of a measure. A material that it doesn't list has no mass, and it doesn't
// keep each component's pieces.
pub spec fn Tally.amount(self, measure: Measure) -> Int {
  match measure {
    :weight(none) => @overall.weight.value()
    :recycled(none) => @overall.recycled.value()
    :weight(some(name)) => if @by_material.get(name) is some(mass) {
      mass.weight.value()
    } else {
      0
    }
    :recycled(some(name)) => if @by_material.get(name) is some(mass) {
      mass.recycled.value()
    } else {
      0
    }
    :undeclared_pieces => @undeclared.value()
    :pieces_of(_, _) => 0
  }
}

fn Tally.add_material(edit self, material: Material, count: Integer) {
  claim every measure: Measure {
    @amount(measure) == (old self).amount(measure) + count.value() * in_material(material, measure)
  }

  mass = Mass.of(material, count)
  @overall = @overall.plus(mass)
  so_far = @by_material.get(material.material) else Mass.zero()
  @by_material[material.material] = so_far.plus(mass)
}

fn Tally.add_component(edit self, entry: Entry, count: Integer) {
  claim every measure: Measure {
    measure is :pieces_of(_, _)
      or @amount(measure)
        == (old self).amount(measure) + count.value() * in_component(entry, measure)
  }

  if entry.revision is some(revision) {
    for material in revision.declaration.materials { @add_material(material, count) }
  } else {
    @undeclared = @undeclared.add(count)
  }
}

// How much there is in a pile that has `counts[i]` of each part before `end`.
spec fn in_pile(
  parts: [Part],
  counts: [Integer],
  end: Int,
  level: Level?,
  measure: Measure,
) -> Int {
  if not (0 < end <= counts.size) { return 0 }
  in_pile(parts, counts, end - 1, level, measure)
    + counts[end - 1].value() * in_part(parts, end - 1, level, measure)
}

proof fn pile_after_edit(
  parts: [Part],
  a: [Integer],
  b: [Integer],
  at: Int,
  end: Int,
  level: Level?,
  measure: Measure,
) {
  require a.size == b.size, 0 <= at < a.size, 0 <= end <= a.size
  require every i in 0..a.size { i == at or a[i].value() == b[i].value() }
  claim in_pile(parts, b, end, level, measure)
    == in_pile(parts, a, end, level, measure)
      + if at < end {
        (b[at].value() - a[at].value()) * in_part(parts, at, level, measure)
      } else {
        0
      }

  if end > 0 { pile_after_edit(parts, a, b, at, end - 1, level, measure) }
}

// Once a pile has no assemblies left, all of a component's pieces are at its one position.
proof fn pieces_in_pile(
  parts: [Part],
  counts: [Integer],
  at: Int,
  entry: Entry,
  end: Int,
  level: Level?,
) {
  require 0 <= end <= counts.size == parts.size,
    parts.get(at) is some(:component(its)) and its == entry
  require meaning.has_each_component_once(parts)
  require every i, part in parts { part is :component(_) or counts[i].value() == 0 }
  claim in_pile(parts, counts, end, level, :pieces_of(entry.supplier, entry.code))
    == if at < end { counts[at].value() } else { 0 }

  if end > 0 { pieces_in_pile(parts, counts, at, entry, end - 1, level) }
}

// Adds to the pile what these lines hold, for each copy of whatever has them, which is at `at`.
fn add_lines(
  bill: Bill,
  at: Size,
  lines: [Line],
  copies: Integer,
  level: Level?,
  edit counts: List<Integer>,
) {
  proved require at <= counts.size == bill.parts.size, every line in lines { line.part < at }
  claim counts.size == bill.parts.size
  claim every i in at..counts.size { counts[i].value() == (old counts)[i].value() }
  claim every measure: Measure {
    in_pile(bill.parts, counts, counts.size, level, measure)
      == in_pile(bill.parts, old counts, counts.size, level, measure)
        + copies.value() * in_lines(bill.parts, at, lines, level, measure)
  }

  spec parts = bill.parts
  keeps_pieces =
    level is none or (bill.parts.get(at) is some(:assembly(_, own, _)) and level == own)
  for done, line in lines {
    // Only the parts before this one are added to.
    invariant every i in at..counts.size { counts[i].value() == (old counts)[i].value() }

    // The pile has grown by just what the lines so far hold.
    invariant every measure: Measure {
      in_pile(parts, counts, parts.size, level, measure)
        == in_pile(parts, old counts, parts.size, level, measure)
          + copies.value() * in_lines(parts, at, lines[..done], level, measure)
    }

    if not keeps_pieces and bill.parts[line.part] is :component(_) { continue }

    spec before = counts
    counts[line.part] = counts[line.part].add(copies.mul_int(line.quantity))
    prove every measure: Measure {
      in_pile(parts, counts, parts.size, level, measure)
        == in_pile(parts, before, parts.size, level, measure)
          + copies.value() * (line.quantity * in_part(parts, line.part, level, measure))
    } by {
      pile_after_edit(parts, before, counts, line.part, parts.size, level, measure)
    }
  }
}

// Replaces the pile's copies of the assembly at `at` with what they hold.
fn unpack_one(bill: Bill, at: Size, lines: [Line], level: Level?, edit counts: List<Integer>) {
  proved require at < counts.size == bill.parts.size
  proved require bill.parts[at] is :assembly(_, _, held) and held == lines
  claim counts.size == bill.parts.size and counts[at].value() == 0
  claim every i in at + 1..counts.size { counts[i].value() == (old counts)[i].value() }
  claim every measure: Measure {
    in_pile(bill.parts, counts, counts.size, level, measure)
      == in_pile(bill.parts, old counts, counts.size, level, measure)
  }

  spec parts = bill.parts
  copies = replace(edit counts[at], Integer.from_int(0))
  prove every measure: Measure {
    in_pile(parts, counts, parts.size, level, measure)
      == in_pile(parts, old counts, parts.size, level, measure)
        - copies.value() * in_part(parts, at, level, measure)
  } by {
    pile_after_edit(parts, old counts, counts, at, parts.size, level, measure)
  }

  add_lines(bill, at, lines, copies, level, edit counts)
}

// Returns how many pieces of each part are left once every assembly has been unpacked. Each is
// unpacked once, for all of its copies, so the work doesn't grow with the number of ways to it.
fn unpack(bill: Bill, level: Level?) -> List<Integer> {
  claim result.size == bill.parts.size
  claim every i, part in bill.parts { part is :component(_) or result[i].value() == 0 }
  claim every measure: Measure {
    in_pile(bill.parts, result, result.size, level, measure) == in_all(bill, level, measure)
  }

  var counts = List.filled(bill.parts.size, Integer.from_int(0))
  prove every measure: Measure {
    in_pile(bill.parts, counts, counts.size, level, measure) == 0
  }

  add_lines(bill, bill.parts.size, bill.top, Integer.from_int(1), level, edit counts)
  for at, part in reverse bill.parts {
    // Unpacking an assembly leaves the pile with just as much in it.
    invariant every measure: Measure {
      in_pile(bill.parts, counts, counts.size, level, measure) == in_all(bill, level, measure)
    }

    if part is :assembly(_, _, lines) { unpack_one(bill, at, lines, level, edit counts) }
  }

  counts
}

// `counts` has the number of pieces of each of the bill's components, by position.
pub data Totals { tally: Tally, counts: List<Integer> }

// Adds up the pieces that count at one level or, with none, all of them.
pub fn add_up(bill: Bill, level: Level? = none) -> Totals {
  // Every figure is exact, overall and for each material, at any depth.
  claim every measure: Measure {
    measure is :pieces_of(_, _) or result.tally.amount(measure) == in_all(bill, level, measure)
  }

  // So is each component's count.
  claim result.counts.size == bill.parts.size
  claim every at, part in bill.parts {
    if part is :component(entry) and meaning.has_each_component_once(bill.parts) {
      result.counts[at].value() == in_all(bill, level, :pieces_of(entry.supplier, entry.code))
    }
  } by {
    if part is :component(entry) and meaning.has_each_component_once(bill.parts) {
      pieces_in_pile(bill.parts, result.counts, at, entry, bill.parts.size, level)
    }
  }

  counts = unpack(bill, level)
  var tally = Tally { overall: Mass.zero(), by_material: Map(), undeclared: Integer.from_int(0) }
  for at, part in bill.parts {
    invariant every measure: Measure {
      measure is :pieces_of(_, _)
        or tally.amount(measure) == in_pile(bill.parts, counts, at, level, measure)
    }

    // A component that's only at other levels mustn't have its materials listed at this one.
    if part is :component(entry) and not counts[at].is_zero() {
      tally.add_component(entry, counts[at])
    }
  }

  Totals { tally, counts }
}
