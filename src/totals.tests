import ./catalog { Declaration, Revision }
import ./materials { Grams, Percent }

fn component(revision: Revision?) -> Part {
  :component(Entry { supplier: "acme", code: "part", name: "A part", revision })
}

fn declared(material: Str, grams: Grams, recycled_percent: Percent) -> Part {
  materials: List<Material> = [Material { material, grams, recycled_percent }]
  declaration = Declaration { declared_at: Moment.epoch(), materials }
  component(Revision { number: 1, declaration })
}

fn holding(lines: [(Size, Quantity)]) -> Part {
  :assembly("pack", :pack, lines.map(((part, quantity)) => Line { part, quantity }))
}

fn one_of_last(parts: List<Part>) -> Bill {
  Bill { parts, top: [Line { part: parts.size - 1, quantity: 1 }] }
}

fn picograms(mass: Mass?) -> (Text, Text)? {
  mass.map(it => (it.weight.decimal(), it.recycled.decimal()))
}

test "quantities multiply, and a part that's reached in two ways counts for both" {
  parts: List<Part> = [
    declared("pet", 0.1, 50),
    declared("card", 0.000001, 0.0001),
    holding([(0, 3), (1, 1)]),
    holding([(2, 4), (1, 2), (2, 1)]),
  ]

  Totals { tally, counts } = add_up(one_of_last(parts))
  expect counts.map(count => count.decimal()) == ["15", "7", "0", "0"]
  expect picograms(tally.by_material.get("pet")) == ("1500000000000", "750000000000")
  expect picograms(tally.by_material.get("card")) == ("7000000", "7")
  expect picograms(tally.overall) == ("1500007000000", "750000000007")
  expect tally.undeclared.is_zero()
}

test "a bill's top lines add up, even if they repeat or one is inside another" {
  parts: List<Part> = [declared("pet", 1, 0), holding([(0, 6)]), holding([(1, 4)])]
  top: List<Line> = [
    Line { part: 1, quantity: 2 },
    Line { part: 2, quantity: 10 },
    Line { part: 1, quantity: 3 },
  ]
  expect add_up(Bill { parts, top }).counts[0].decimal() == "270"
}

test "undeclared pieces are counted, and add no material" {
  tally = add_up(one_of_last([component(none), holding([(0, 6)]), holding([(1, 4)])])).tally
  expect tally.undeclared.decimal() == "24" and tally.by_material.is_empty()
}

test "a thousand levels are exact, though there are 2^1000 ways through them" {
  var parts: List<Part> = [declared("pet", 1, 100)]
  for at in 0..1000 { parts.push(holding([(at, 999_999_999), (at, 1)])) }

  expected = "1" + "0".repeat(9 * 1000 + 12)
  expect picograms(add_up(one_of_last(parts)).tally.overall) == (expected, expected)
}
