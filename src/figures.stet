// How a mass is shown. Its numbers are sent as text, since many JSON readers would round a long
// one.
import big { Integer }
import json { Json }
import ./totals { Mass }

// The grams are exact. The percentage is rounded, and is none if nothing has been weighed.
pub data Figures { grams: Text, recycled_grams: Text, recycled_percent: Text? }
pub Figures is Json { writes_null = true }

// Whether a person who reads these figures learns this weight and recycled weight, in picograms.
pub spec fn Figures.show(self, weight: Int, recycled: Int) -> Bool {
  is_share_right = match @recycled_percent {
    some(text) => reading(text, 2) is some(points) and is_rounded_share(points, weight, recycled)
    none => weight == 0
  }

  reading(@grams, 12) == weight and reading(@recycled_grams, 12) == recycled and is_share_right
}

// Whether `points` hundredths of a percent is the nearest to the true share, with a half going up.
spec fn is_rounded_share(points: Int, weight: Int, recycled: Int) -> Bool {
  -weight < 2 * (points * weight - 10_000 * recycled) <= weight
}

// The number that `text` stands for, times 10^`places`. It's none unless the text is digits, with
// perhaps a point and 1 to `places` more.
spec fn reading(text: [u8], places: Int) -> Int? {
  point = text.find_where(c => c == '.') else text.size
  fraction = text[min(point + 1, text.size)..]
  if point == 0 or point == text.size - 1 or fraction.size > places { return none }

  digits = text[..point] + fraction + repeated_byte('0', places - fraction.size)
  if are_digits(digits) { value_of_digits(digits, 10) } else { none }
}

pub proof fn reading_examples() {
  claim reading("20.5", 2) == 2050 and reading("7", 2) == 700 and reading("0.07", 2) == 7
  claim reading("1.", 2) is none and reading(".5", 2) is none and reading("1.234", 2) is none
}

spec fn are_digits(text: [u8]) -> Bool {
  every c in text { '0' <= c <= '9' }
}

pub fn figures_of(mass: Mass) -> Figures {
  spec weight = mass.weight.value()
  spec recycled = mass.recycled.value()
  claim if weight >= 0 and recycled >= 0 { result.show(weight, recycled) }

  Figures {
    grams: grams_text(mass.weight),
    recycled_grams: grams_text(mass.recycled),
    recycled_percent: recycled_basis_points(mass).map(points => percent_text(points)),
  }
}

// Returns the recycled share in hundredths of a percent. This is the only place that rounds.
fn recycled_basis_points(mass: Mass) -> Integer? {
  spec weight = mass.weight.value()
  spec recycled = mass.recycled.value()
  claim (result is none) == (weight == 0)
  claim if result is some(points) and weight > 0 and recycled >= 0 {
    points.value() >= 0 and is_rounded_share(points.value(), weight, recycled)
  }

  // Rounding never takes a share over 100%.
  claim if result is some(points) and 0 <= recycled <= weight { points.value() <= 10_000 }

  mass.recycled.mul_int(10_000).div_rounded(mass.weight, :half_up)
}

fn grams_text(picograms: Integer) -> Text {
  claim if picograms.value() >= 0 { reading(result, 12) == picograms.value() }

  (whole, fraction) = split_digits(picograms, 12)
  with_point(whole, fraction.trim_end_chars("0"))
}

fn percent_text(points: Integer) -> Text {
  claim if points.value() >= 0 { reading(result, 2) == points.value() }

  (whole, fraction) = split_digits(points, 2)
  with_point(whole, fraction)
}

// Returns the digits of `number`, which isn't negative, with the last `places` of them apart.
fn split_digits(number: Integer, places: u8) -> (Text, Text) {
  claim if number.value() >= 0 {
    result.0.size > 0
      and result.1.size == places
      and are_digits(result.0)
      and are_digits(result.1)
      and value_of_digits(result.0 + result.1, 10) == number.value()
  }

  digits = number.decimal().pad_start(Int(places) + 1, '0')
  prove if number.value() >= 0 { value_of_digits(digits, 10) == number.value() } by {
    plain = decimal(number.value())
    leading_zeros_add_nothing(places + 1 - plain.char_count(), plain)
  }

  point = digits.size - places
  (digits[..point], digits[point..])
}

fn with_point(whole: Str, fraction: Str) -> Text {
  claim every places: u8 {
    if whole.size > 0 and fraction.size <= places and are_digits(whole) and are_digits(fraction) {
      reading(result, places)
        == value_of_digits(whole + fraction + repeated_byte('0', places - fraction.size), 10)
    }
  }

  if fraction.is_empty() { whole } else { "{whole}.{fraction}" }
}

proof fn leading_zeros_add_nothing(count: Int, digits: [u8]) {
  claim value_of_digits(repeated_byte('0', count) + digits, 10) == value_of_digits(digits, 10)
}
