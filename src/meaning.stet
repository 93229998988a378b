// What a total means, written from the spec's words. Only claims use this, and it's never built.
import ./catalog { Entry }
import ./designs { Level }
import ./materials { Material }
import ./totals { Bill, Line, Part }

// Something that can be totaled. A mass is in picograms, of one material or, with none, of all.
pub type Measure =
  | weight(Text?)
  | recycled(Text?)
  | undeclared_pieces
  | pieces_of(supplier: Text, code: Text)

pub spec fn in_material(material: Material, measure: Measure) -> Int {
  micrograms = material.grams.units
  match measure {
    :weight(name) => if name is none or name == material.material {
      micrograms * 1_000_000
    } else {
      0
    }
    :recycled(name) => if name is none or name == material.material {
      micrograms * material.recycled_percent.units  // A percentage's unit is a millionth.
    } else {
      0
    }
    :undeclared_pieces | :pieces_of(_, _) => 0
  }
}

// This fixes the units, which the code and `in_material` both take from a Material's types.
pub proof fn a_gram_is_a_trillion_picograms() {
  spec half_recycled = Material { material: "pet", grams: 1, recycled_percent: 50 }
  claim in_material(half_recycled, :weight(none)) == 1_000_000_000_000
  claim in_material(half_recycled, :recycled(none)) == 500_000_000_000
}

pub spec fn in_component(entry: Entry, measure: Measure) -> Int {
  if measure is :pieces_of(supplier, code) {
    return if entry.supplier == supplier and entry.code == code { 1 } else { 0 }
  }

  match entry.revision {
    some(revision) => revision.declaration.materials.sum(material => in_material(material, measure))
    none => if measure is :undeclared_pieces { 1 } else { 0 }
  }
}

// How much there is in one of the part at `at`, at one level or, with none, at all of them.
pub spec fn in_part(parts: [Part], at: Int, level: Level?, measure: Measure) -> Int {
  decreases (at, 1, 0)

  if not (0 <= at < parts.size) { return 0 }
  match parts[at] {
    :component(entry) => in_component(entry, measure)
    :assembly(_, _, lines) => in_lines(parts, at, lines, level, measure)
  }
}

// A piece counts at the level of the assembly that directly lists it, which is the part at `at`.
// A line for another assembly is always followed, since that may list pieces at any level.
pub spec fn counts_toward(parts: [Part], at: Int, line: Line, level: Level?) -> Bool {
  level is none
    or parts.get(line.part) is some(:assembly(_, _, _))
    or (parts.get(at) is some(:assembly(_, lister, _)) and level == lister)
}

// Each line adds its part's amount, times its quantity. A Bill's lines all point before `at`.
pub spec fn in_lines(
  parts: [Part],
  at: Int,
  lines: [Line],
  level: Level?,
  measure: Measure,
) -> Int {
  decreases (at, 0, lines.size)

  line = lines.last() else return 0
  in_last = if line.part < at and counts_toward(parts, at, line, level) {
    line.quantity * in_part(parts, line.part, level, measure)
  } else {
    0
  }

  in_lines(parts, at, lines[..lines.size - 1], level, measure) + in_last
}

// How much there is in the whole bill, whose top lines come after all of its parts.
pub spec fn in_all(bill: Bill, level: Level?, measure: Measure) -> Int {
  in_lines(bill.parts, bill.parts.size, bill.top, level, measure)
}

pub spec fn has_each_component_once(parts: [Part]) -> Bool {
  every at, part in parts {
    if part is :component(entry) {
      every other in 0..at {
        not is_component_at(parts, other, entry.supplier, entry.code)
      }
    }
  }
}

pub spec fn is_component_at(parts: [Part], at: Int, supplier: Str, code: Str) -> Bool {
  parts.get(at) is some(:component(entry)) and entry.supplier == supplier and entry.code == code
}

// Whether every component inside the part at `at` has a declaration.
pub spec fn is_fully_declared(parts: [Part], at: Int) -> Bool {
  decreases at

  if not (0 <= at < parts.size) { return true }
  match parts[at] {
    :component(entry) => entry.revision is not none
    :assembly(_, _, lines) => every line in lines {
      line.part >= at or is_fully_declared(parts, line.part)
    }
  }
}

pub spec fn is_complete(bill: Bill) -> Bool {
  every line in bill.top { is_fully_declared(bill.parts, line.part) }
}

// No undeclared component can hide from the count of undeclared pieces, however deep it is.
pub proof fn gaps_are_counted(bill: Bill, at: Int) {
  require 0 <= at < bill.parts.size
  claim in_part(bill.parts, at, none, :undeclared_pieces) >= 0
  claim (in_part(bill.parts, at, none, :undeclared_pieces) == 0)
    == is_fully_declared(bill.parts, at)
  decreases (at, 1, 0)

  if bill.parts[at] is :assembly(_, _, lines) { gaps_in_lines_are_counted(bill, at, lines) }
}

pub proof fn gaps_in_lines_are_counted(bill: Bill, at: Int, lines: [Line]) {
  require 0 <= at <= bill.parts.size, every line in lines { line.part < at }
  claim in_lines(bill.parts, at, lines, none, :undeclared_pieces) >= 0
  claim (in_lines(bill.parts, at, lines, none, :undeclared_pieces) == 0)
    == every line in lines { is_fully_declared(bill.parts, line.part) }
  decreases (at, 0, lines.size)

  if lines.last() is some(line) {
    // It holds for the last line's part, which is deeper, and for the lines before it.
    gaps_are_counted(bill, line.part)
    gaps_in_lines_are_counted(bill, at, lines[..lines.size - 1])
  }
}

pub proof fn gap_is_a_component(parts: [Part], at: Int) {
  require every part in parts {
    if part is :component(entry) { entry.revision is not none }
  }

  claim every i in 0..=at { is_fully_declared(parts, i) }
  decreases at

  if at > 0 { gap_is_a_component(parts, at - 1) }
}

// Nothing is ever more than wholly recycled, or less than not at all.
pub proof fn recycled_is_within_weight(parts: [Part], at: Int, level: Level?, name: Text?) {
  claim 0 <= in_part(parts, at, level, :recycled(name)) <= in_part(parts, at, level, :weight(name))
  decreases (at, 1, 0)

  if 0 <= at < parts.size and parts[at] is :assembly(_, _, lines) {
    recycled_in_lines_is_within_weight(parts, at, lines, level, name)
  }
}

pub proof fn recycled_in_lines_is_within_weight(
  parts: [Part],
  at: Int,
  lines: [Line],
  level: Level?,
  name: Text?,
) {
  require at >= 0
  claim 0
    <= in_lines(parts, at, lines, level, :recycled(name))
    <= in_lines(parts, at, lines, level, :weight(name))
  decreases (at, 0, lines.size)

  if lines.last() is some(line) {
    // This is the same induction as for gaps.
    if line.part < at { recycled_is_within_weight(parts, line.part, level, name) }
    recycled_in_lines_is_within_weight(parts, at, lines[..lines.size - 1], level, name)
  }
}

// Rule 3 of NOTES.md: no piece is left out of the levels or counted at two. So whatever is
// measured, such as one material's weight, the levels add up to the whole.
pub proof fn levels_add_up(bill: Bill, measure: Measure) {
  claim in_all(bill, none, measure)
    == in_all(bill, :pack, measure) + in_all(bill, :case, measure) + in_all(bill, :pallet, measure)

  levels_of_lines_add_up(bill.parts, bill.parts.size, bill.top, measure)
}

proof fn levels_of_lines_add_up(parts: [Part], at: Int, lines: [Line], measure: Measure) {
  require 0 <= at <= parts.size
  require parts.get(at) is some(:assembly(_, _, _))
    or every line in lines { parts.get(line.part) is some(:assembly(_, _, _)) }
  claim in_lines(parts, at, lines, none, measure)
    == in_lines(parts, at, lines, :pack, measure)
      + in_lines(parts, at, lines, :case, measure)
      + in_lines(parts, at, lines, :pallet, measure)
  decreases (at, lines.size)

  if lines.last() is some(line) {
    if line.part < at and parts[line.part] is :assembly(_, _, inner) {
      levels_of_lines_add_up(parts, line.part, inner, measure)
    }

    levels_of_lines_add_up(parts, at, lines[..lines.size - 1], measure)
  }
}
