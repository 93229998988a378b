// The arithmetic of a total. It's all in whole numbers of any size, so nothing is rounded and
// nothing overflows.
import big { Integer }
import ./catalog { Entry }
import ./designs { Quantity }
import ./materials { Material }

// `part` is a position in the same Bill.
pub data Line { part: Size, quantity: Quantity }
pub type Part = component(Entry) | assembly(List<Line>)

// An assembly and all that's inside it. Each part is listed once, after everything that it holds,
// so the last is the assembly itself.
pub data Bill { parts: List<Part> }
  where parts.size > 0 and every at, part in parts {
    if part is :assembly(lines) {
      every line in lines { line.part < at }
    }
  }

// Both are in picograms. A weight has six decimal places in grams, and a share has six as a
// fraction, so their product is a whole number of picograms.
pub data Mass { weight: Integer, recycled: Integer }

fn Mass.zero() -> Mass {
  Mass { weight: Integer.from_int(0), recycled: Integer.from_int(0) }
}

fn Mass.of(material: Material, count: Integer) -> Mass {
  micrograms = count.mul_int(material.grams.units)
  Mass {
    weight: micrograms.mul_int(1_000_000),
    recycled: micrograms.mul_int(material.recycled_percent.units),
  }
}

fn Mass.plus(self, other: Mass) -> Mass {
  Mass { weight: @weight.add(other.weight), recycled: @recycled.add(other.recycled) }
}

// `undeclared` is how many pieces have no declaration, and so aren't in the masses.
pub data Tally { overall: Mass, by_material: Map<Text, Mass>, undeclared: Integer }

fn Tally.add_material(edit self, material: Material, count: Integer) {
  mass = Mass.of(material, count)
  @overall = @overall.plus(mass)
  so_far = @by_material.get(material.material) else Mass.zero()
  @by_material[material.material] = so_far.plus(mass)
}

fn Tally.add_component(edit self, entry: Entry, count: Integer) {
  if entry.current is some(revision) {
    for material in revision.declaration.materials { @add_material(material, count) }
  } else {
    @undeclared = @undeclared.add(count)
  }
}

// Returns how many pieces of each part are left once every assembly has been unpacked. Each is
// unpacked once, for all of its copies, so the work doesn't grow with the number of ways to it.
fn unpack(bill: Bill) -> List<Integer> {
  var counts = List.filled(bill.parts.size, Integer.from_int(0))
  counts[counts.size - 1] = Integer.from_int(1)
  for at, part in reverse bill.parts {
    :assembly(lines) = part else continue
    copies = replace(edit counts[at], Integer.from_int(0))
    for line in lines {
      counts[line.part] = counts[line.part].add(copies.mul_int(line.quantity))
    }
  }

  counts
}

// `counts` has the number of pieces of each of the bill's components, by position.
pub data Totals { tally: Tally, counts: List<Integer> }

pub fn add_up(bill: Bill) -> Totals {
  counts = unpack(bill)
  var tally = Tally { overall: Mass.zero(), by_material: Map(), undeclared: Integer.from_int(0) }
  for at, part in bill.parts {
    if part is :component(entry) { tally.add_component(entry, counts[at]) }
  }

  Totals { tally, counts }
}
