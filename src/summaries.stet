// A bill's totals as they're shown and as a filed report keeps them, and how they're made.
part proofs/missing

import format { Flat }
import json { Json }
import server/http
import ./bills { Scope }
import ./designs { Level }
import ./figures { Figures, figures_of }
import ./catalog { Entry }
import ./meaning { in_all }
import ./state { State }
import ./totals { Bill, Tally, Totals }

// A route that makes a summary needs these. They're enough for a design that uses a supplier's
// whole quota, with no two materials alike, whose reply is over 100 MB.
pub const limits = http.Options { memory: 1 << 30 }

pub data MaterialFigures { material: Text, figures: Flat<Figures> }
pub data Breakdown { overall: Flat<Figures>, materials: List<MaterialFigures> }
pub data LevelBreakdown { level: Level, breakdown: Flat<Breakdown> }

// Only a report has `levels`.
pub data Total is Json { breakdown: Flat<Breakdown>, levels: List<LevelBreakdown>? }

// How many pieces of a component there are. `revision` is the declaration that was used, and is
// none if there isn't one yet.
pub data ComponentCount { supplier: Text, code: Text, name: Text, count: Text, revision: Int? }
pub ComponentCount is Json { writes_null = true }

// An incomplete summary has no `total`, so a client that ignores `complete` still can't take part
// of the weight for all of it. A filed report's is stored, so these types are saved as well as
// sent.
pub data Summary {
  complete: Bool,
  total: Total?,
  declared_so_far: Total?,
  missing: List<ComponentCount>,
  components: List<ComponentCount>,
}

pub Summary is Json { writes_null = true }

// Whether these are the exact figures of one material at a level or, with none, of all.
spec fn are_figures_of(figures: Flat<Figures>, bill: Bill, level: Level?, material: Text?) -> Bool {
  figures.value.show(
    in_all(bill, level, :weight(material)),
    in_all(bill, level, :recycled(material)),
  )
}

// Whether every figure is exact, and each material that weighs anything is listed once.
spec fn Breakdown.is_of(self, bill: Bill, level: Level?) -> Bool {
  are_figures_of(@overall, bill, level, none)
    and (every each in @materials { are_figures_of(each.figures, bill, level, each.material) })
    and @materials.all_distinct(each => each.material)
    and every name: Text {
      in_all(bill, level, :weight(name)) == 0 or any each in @materials { each.material == name }
    }
}

spec fn are_levels_of(levels: [LevelBreakdown], bill: Bill) -> Bool {
  levels.size == 3
    and levels[0].level is :pack
    and levels[1].level is :case
    and levels[2].level is :pallet
    and every each in levels { each.breakdown.value.is_of(bill, each.level) }
}

spec fn Total.is_of(self, bill: Bill, by_level: Bool) -> Bool {
  @breakdown.value.is_of(bill, none)
    and (@levels is not none) == by_level
    and if @levels is some(levels) { are_levels_of(levels, bill) }
}

spec fn ComponentCount.is_of(self, entry: Entry, bill: Bill) -> Bool {
  @supplier == entry.supplier
    and @code == entry.code
    and @name == entry.name
    and @revision == entry.revision?.number
    and @count == signed_decimal(in_all(bill, none, :pieces_of(entry.supplier, entry.code)))
}

// Whether the list has each of the components once, and nothing else.
spec fn are_counts_of(counts: [ComponentCount], bill: Bill) -> Bool {
  (every counted in counts {
    any part in bill.parts { part is :component(entry) and counted.is_of(entry, bill) }
  })
    and (every part in bill.parts {
      if part is :component(entry) {
        any counted in counts { counted.is_of(entry, bill) }
      }
    })
    and counts.all_distinct(counted => (counted.supplier, counted.code))
}

// There's a total just when everything inside has been declared. Otherwise the figures are there
// under the other name.
pub spec fn Summary.is_of(self, bill: Bill, by_level: Bool) -> Bool {
  (shown, absent) = if @complete { (@total, @declared_so_far) } else { (@declared_so_far, @total) }
  @complete == meaning.is_complete(bill)
    and shown is some(total)
    and total.is_of(bill, by_level)
    and absent is none
    and are_counts_of(@components, bill)
    and @missing == @components.filter(counted => counted.revision is none)
}

fn breakdown_of(bill: Bill, level: Level?, tally: Tally) -> Breakdown {
  proved require every measure: meaning.Measure {
    measure is :pieces_of(_, _) or tally.amount(measure) == in_all(bill, level, measure)
  }

  claim result.is_of(bill, level)

  prove every name: Text? {
    0 <= tally.amount(:recycled(name)) <= tally.amount(:weight(name))
  } by {
    meaning.recycled_in_lines_is_within_weight(bill.parts, bill.parts.size, bill.top, level, name)
  }

  Breakdown { overall: Flat(figures_of(tally.overall)), materials: material_figures(tally) }
}

fn material_figures(tally: Tally) -> List<MaterialFigures> {
  claim every each in result {
    tally.by_material.get(each.material) is some(mass) and each.figures.value == figures_of(mass)
  }

  claim every name: Text {
    if tally.by_material.has(name) {
      any each in result { each.material == name }
    }
  }

  claim result.all_distinct(each => each.material)

  var materials = tally.by_material.map((material, mass) => {
    MaterialFigures { material, figures: Flat(figures_of(mass)) }
  })

  prove every name: Text {
    if tally.by_material.has(name) {
      any each in materials { each.material == name }
    }
  }

  materials.sort_by(each => each.material[..])
  materials
}

fn component_counts(bill: Bill, totals: Totals) -> List<ComponentCount> {
  proved require meaning.has_each_component_once(bill.parts), totals.counts.size == bill.parts.size
  proved require every at, part in bill.parts {
    if part is :component(entry) {
      totals.counts[at].value() == in_all(bill, none, :pieces_of(entry.supplier, entry.code))
    }
  }

  claim are_counts_of(result, bill)

  var counts = List<ComponentCount>()
  for at, part in bill.parts {
    invariant every counted in counts {
      any i in 0..at {
        bill.parts[i] is :component(entry) and counted.is_of(entry, bill)
      }
    }

    invariant every i in 0..at {
      if bill.parts[i] is :component(entry) {
        any counted in counts { counted.is_of(entry, bill) }
      }
    }

    invariant counts.all_distinct(counted => (counted.supplier, counted.code))

    :component(entry) = part else continue
    counts.push(ComponentCount {
      supplier: entry.supplier,
      code: entry.code,
      name: entry.name,
      count: totals.counts[at].decimal(),
      revision: entry.revision?.number,
    })
  }

  counts.sort_by(each => (each.supplier[..], each.code[..]))
  counts
}

fn levels_of(bill: Bill) -> List<LevelBreakdown> {
  claim are_levels_of(result, bill)

  Level.all.map(level => {
    breakdown = breakdown_of(bill, level, totals.add_up(bill, level).tally)
    LevelBreakdown { level, breakdown: Flat(breakdown) }
  })
}

pub fn summary_of(bill: Bill, by_level: Bool) -> Summary {
  proved require meaning.has_each_component_once(bill.parts)
  claim result.is_of(bill, by_level)

  proof meaning.gaps_in_lines_are_counted(bill, bill.parts.size, bill.top)
  sums = totals.add_up(bill)
  components = component_counts(bill, sums)
  missing = components.filter(each => each.revision is none)
  levels = if by_level { some(levels_of(bill)) } else { none }
  total = Total { breakdown: Flat(breakdown_of(bill, none, sums.tally)), levels }
  if sums.tally.undeclared.is_zero() {
    Summary { complete: true, total, declared_so_far: none, missing, components }
  } else {
    Summary { complete: false, total: none, declared_so_far: total, missing, components }
  }
}
