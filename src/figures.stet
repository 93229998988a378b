// How a mass is shown. Its numbers are sent as text, since many JSON readers would round a long
// one.
import big { Integer }
import json { Json }
import unicode
import ./totals { Mass }

// The grams are exact. The percentage is rounded, and is none if nothing has been weighed.
pub data Figures { grams: Text, recycled_grams: Text, recycled_percent: Text? }
pub Figures is Json { writes_null = true }

pub fn figures_of(mass: Mass) -> Figures {
  Figures {
    grams: grams_text(mass.weight),
    recycled_grams: grams_text(mass.recycled),
    recycled_percent: recycled_basis_points(mass).map(points => with_point(points, 2)),
  }
}

// Returns the recycled share in hundredths of a percent. This is the only place that rounds.
fn recycled_basis_points(mass: Mass) -> Integer? {
  spec weight = mass.weight.value()
  claim (result is none) == (weight == 0)

  // It's within half a hundredth of the true share.
  claim if result is some(points) and weight > 0 {
    -weight <= 2 * (points.value() * weight - 10_000 * mass.recycled.value()) <= weight
  }

  mass.recycled.mul_int(10_000).div_rounded(mass.weight, :half_up)
}

fn grams_text(picograms: Integer) -> Text {
  text = with_point(picograms, 12)
  (significant, _) = unicode.split_suffix_where(text, c => c == '0')
  significant.trim_suffix(".")
}

// Writes `number`, which isn't negative, with its last `places` digits after a decimal point.
fn with_point(number: Integer, places: u8) -> Text {
  digits = number.decimal().pad_start(Int(places) + 1, '0')
  point = digits.size - places
  "{digits[..point]}.{digits[point..]}"
}
