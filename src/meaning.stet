// What a total means, written from the spec's words. Only claims use this, and it's never built.
part proofs/measures

import ./catalog { Entry }
import ./designs { Level }
import ./materials { Material }
import ./totals { Bill, Line, Part }

// Something that can be totaled. A mass is in picograms, of one material or, with none, of all.
pub type Measure =
  | weight(Text?)
  | recycled(Text?)
  | undeclared_pieces
  | pieces_of(supplier: Text, code: Text)

pub spec fn in_material(material: Material, measure: Measure) -> Int {
  micrograms = material.grams.units
  match measure {
    :weight(name) => if name is none or name == material.material {
      micrograms * 1_000_000
    } else {
      0
    }
    :recycled(name) => if name is none or name == material.material {
      micrograms * material.recycled_percent.units  // A percentage's unit is a millionth.
    } else {
      0
    }
    :undeclared_pieces | :pieces_of(_, _) => 0
  }
}

pub spec fn in_component(entry: Entry, measure: Measure) -> Int {
  if measure is :pieces_of(supplier, code) {
    return if entry.supplier == supplier and entry.code == code { 1 } else { 0 }
  }

  match entry.revision {
    some(revision) => revision.declaration.materials.sum(material => in_material(material, measure))
    none => if measure is :undeclared_pieces { 1 } else { 0 }
  }
}

// How much there is in one of the part at `at`, at one level or, with none, at all of them.
pub spec fn in_part(parts: [Part], at: Int, level: Level?, measure: Measure) -> Int {
  decreases (at, 1, 0)

  if not (0 <= at < parts.size) { return 0 }
  match parts[at] {
    :component(entry) => in_component(entry, measure)
    :assembly(_, _, lines) => in_lines(parts, at, lines, level, measure)
  }
}

// A piece counts at the level of the assembly that directly lists it, which is the part at `at`.
// A line for another assembly is always followed, since that may list pieces at any level.
pub spec fn counts_toward(parts: [Part], at: Int, line: Line, level: Level?) -> Bool {
  level is none
    or parts.get(line.part) is some(:assembly(_, _, _))
    or (parts.get(at) is some(:assembly(_, lister, _)) and level == lister)
}

// Each line adds its part's amount, times its quantity. A Bill's lines all point before `at`.
pub spec fn in_lines(
  parts: [Part],
  at: Int,
  lines: [Line],
  level: Level?,
  measure: Measure,
) -> Int {
  decreases (at, 0, lines.size)

  line = lines.last() else return 0
  in_last = if line.part < at and counts_toward(parts, at, line, level) {
    line.quantity * in_part(parts, line.part, level, measure)
  } else {
    0
  }

  in_lines(parts, at, lines[..lines.size - 1], level, measure) + in_last
}

// How much there is in the whole bill, whose top lines come after all of its parts.
pub spec fn in_all(bill: Bill, level: Level?, measure: Measure) -> Int {
  in_lines(bill.parts, bill.parts.size, bill.top, level, measure)
}

pub spec fn has_each_component_once(parts: [Part]) -> Bool {
  every at, part in parts {
    if part is :component(entry) {
      every other in 0..at {
        not is_component_at(parts, other, entry.supplier, entry.code)
      }
    }
  }
}

pub spec fn is_component_at(parts: [Part], at: Int, supplier: Str, code: Str) -> Bool {
  parts.get(at) is some(:component(entry)) and entry.supplier == supplier and entry.code == code
}

// Whether every component inside the part at `at` has a declaration.
pub spec fn is_fully_declared(parts: [Part], at: Int) -> Bool {
  decreases at

  if not (0 <= at < parts.size) { return true }
  match parts[at] {
    :component(entry) => entry.revision is not none
    :assembly(_, _, lines) => every line in lines {
      line.part >= at or is_fully_declared(parts, line.part)
    }
  }
}

pub spec fn is_complete(bill: Bill) -> Bool {
  every line in bill.top { is_fully_declared(bill.parts, line.part) }
}
