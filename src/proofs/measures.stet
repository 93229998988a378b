// Lemmas about what a total means.
part of meaning

// This fixes the units, which the code and `in_material` both take from a Material's types.
pub proof fn a_gram_is_a_trillion_picograms() {
  spec half_recycled = Material { material: "pet", grams: 1, recycled_percent: 50 }
  claim in_material(half_recycled, :weight(none)) == 1_000_000_000_000
  claim in_material(half_recycled, :recycled(none)) == 500_000_000_000
}

// No undeclared component can hide from the count of undeclared pieces, however deep it is.
pub proof fn gaps_are_counted(bill: Bill, at: Int) {
  require 0 <= at < bill.parts.size
  claim in_part(bill.parts, at, none, :undeclared_pieces) >= 0
  claim (in_part(bill.parts, at, none, :undeclared_pieces) == 0)
    == is_fully_declared(bill.parts, at)
  decreases (at, 1, 0)

  if bill.parts[at] is :assembly(_, _, lines) { gaps_in_lines_are_counted(bill, at, lines) }
}

pub proof fn gaps_in_lines_are_counted(bill: Bill, at: Int, lines: [Line]) {
  require 0 <= at <= bill.parts.size, every line in lines { line.part < at }
  claim in_lines(bill.parts, at, lines, none, :undeclared_pieces) >= 0
  claim (in_lines(bill.parts, at, lines, none, :undeclared_pieces) == 0)
    == every line in lines { is_fully_declared(bill.parts, line.part) }
  decreases (at, 0, lines.size)

  if lines.last() is some(line) {
    // It holds for the last line's part, which is deeper, and for the lines before it.
    gaps_are_counted(bill, line.part)
    gaps_in_lines_are_counted(bill, at, lines[..lines.size - 1])
  }
}

pub proof fn gap_is_a_component(parts: [Part], at: Int) {
  require every part in parts {
    if part is :component(entry) { entry.revision is not none }
  }

  claim every i in 0..=at { is_fully_declared(parts, i) }
  decreases at

  if at > 0 { gap_is_a_component(parts, at - 1) }
}

// Nothing is ever more than wholly recycled, or less than not at all.
pub proof fn recycled_is_within_weight(parts: [Part], at: Int, level: Level?, name: Text?) {
  claim 0 <= in_part(parts, at, level, :recycled(name)) <= in_part(parts, at, level, :weight(name))
  decreases (at, 1, 0)

  if 0 <= at < parts.size and parts[at] is :assembly(_, _, lines) {
    recycled_in_lines_is_within_weight(parts, at, lines, level, name)
  }
}

pub proof fn recycled_in_lines_is_within_weight(
  parts: [Part],
  at: Int,
  lines: [Line],
  level: Level?,
  name: Text?,
) {
  require at >= 0
  claim 0
    <= in_lines(parts, at, lines, level, :recycled(name))
    <= in_lines(parts, at, lines, level, :weight(name))
  decreases (at, 0, lines.size)

  if lines.last() is some(line) {
    // This is the same induction as for gaps.
    if line.part < at { recycled_is_within_weight(parts, line.part, level, name) }
    recycled_in_lines_is_within_weight(parts, at, lines[..lines.size - 1], level, name)
  }
}

// Rule 3 of NOTES.md: no piece is left out of the levels or counted at two. So whatever is
// measured, such as one material's weight, the levels add up to the whole.
pub proof fn levels_add_up(bill: Bill, measure: Measure) {
  claim in_all(bill, none, measure)
    == in_all(bill, :pack, measure) + in_all(bill, :case, measure) + in_all(bill, :pallet, measure)

  levels_of_lines_add_up(bill.parts, bill.parts.size, bill.top, measure)
}

proof fn levels_of_lines_add_up(parts: [Part], at: Int, lines: [Line], measure: Measure) {
  require 0 <= at <= parts.size
  require parts.get(at) is some(:assembly(_, _, _))
    or every line in lines { parts.get(line.part) is some(:assembly(_, _, _)) }
  claim in_lines(parts, at, lines, none, measure)
    == in_lines(parts, at, lines, :pack, measure)
      + in_lines(parts, at, lines, :case, measure)
      + in_lines(parts, at, lines, :pallet, measure)
  decreases (at, lines.size)

  if lines.last() is some(line) {
    if line.part < at and parts[line.part] is :assembly(_, _, inner) {
      levels_of_lines_add_up(parts, line.part, inner, measure)
    }

    levels_of_lines_add_up(parts, at, lines[..lines.size - 1], measure)
  }
}
