fn shown(weight: Int, recycled: Int) -> (Text, Text, Text?) {
  it = figures_of(Mass { weight: Integer.from_int(weight), recycled: Integer.from_int(recycled) })
  (it.grams, it.recycled_grams, it.recycled_percent)
}

test "grams keep every digit" {
  expect shown(100_000_000_000_000, 0) == ("100", "0", "0.00")
  expect shown(1_000_000, 1) == ("0.000001", "0.000000000001", "0.00")
  expect shown(20_500_000_000_000, 20_500_000_000_000) == ("20.5", "20.5", "100.00")
}

test "a share is rounded once, and a half goes up" {
  expect shown(3, 1).2 == "33.33" and shown(3, 2).2 == "66.67"
  expect shown(100_000, 125).2 == "0.13" and shown(10_000_000, 12_499).2 == "0.12"
}

test "nothing has no share" { expect shown(0, 0).2 is none }

test "grams read back as the same number" (picograms: Size) {
  expect Picograms.read(grams_text(Integer.from_int(picograms))) == Picograms.units(picograms)
}

type Picograms = Decimal(12)
