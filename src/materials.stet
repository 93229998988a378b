// What a supplier says a component is made of.
import error
import json { Json }
import ./spelling { spelling_of }

pub type ExactGrams = Decimal(6)
pub type ExactPercent = Decimal(4)

// A weight can't be zero, or a component could be declared and still add nothing to a total.
pub type Grams = ExactGrams where 0 < it <= 10_000_000
pub type Percent = ExactPercent where 0 <= it <= 100

pub data Material is Json { material: Text, grams: Grams, recycled_percent: Percent }
pub type Materials = List<Material> where 1 <= it.size <= 50, "must list 1 to 50 materials"

const max_name_bytes = 100

spec fn respelled(each: Material) -> Material {
  Material {
    material: spelling_of(each.material),
    grams: each.grams,
    recycled_percent: each.recycled_percent,
  }
}

// Returns the materials as they're stored: sorted by name, and with each name in one spelling, so
// that one supplier's "PET" and another's "pet" are totaled together.
pub fn normalize(sent: Materials) -> Materials {
  // Only the names' spelling and the order change. No figure is dropped, repeated or altered.
  claim if succeeds { is_permutation(result, sent.map(each => respelled(each))) }

  // So a component counts once for each material.
  claim if succeeds { result.all_distinct(each => each.material) }

  var materials = List<Material>()
  for at, each in sent {
    invariant materials == sent[..at].map(earlier => respelled(earlier))

    name = spelling_of(each.material)
    if not (1 <= name.size <= max_name_bytes) {
      fail error.with_field(error.bad_request("must be 1 to 100 bytes"), "materials[{at}].material")
    }

    if materials.any(earlier => earlier.material == name) {
      fail error.with_field(error.bad_request("is listed twice"), "materials[{at}].material")
    }

    materials.push(Material { ..each, material: name })
  }

  materials.sort_by(each => each.material[..])
  materials
}
