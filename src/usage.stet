// Counts the uses of material names. It keeps only the names on one page, since there can be
// 500,000 for each supplier.
import json { Json }

pub data Usage is Json { material: Text, components: Int, suppliers: List<Text> }

// The first `room` names that come after `after`, in byte order, among those counted so far.
pub type Census { after: Text?, room: Size, pub readonly found: List<Usage> = [] }

pub fn Census.new(after: Text?, room: Size) -> Census { Census { after, room } }

// Counts one of this supplier's components as listing the material.
pub fn Census.count(edit self, material: Str, supplier: Str) {
  if @after is some(after) and material <= after { return }

  // A name that's pushed off the end never comes back, so those that stay miss no count.
  at = @found.partition_point(usage => usage.material < material)
  if at < @found.size and @found[at].material == material {
    @found[at].components += 1
    add_in_order(edit @found[at].suppliers, supplier)
  } else if at < @room {
    @found.insert(at, Usage { material, components: 1, suppliers: [supplier] })
    @found.truncate(@room)
  }
}

fn add_in_order(edit suppliers: List<Text>, supplier: Str) {
  at = suppliers.partition_point(other => other < supplier)
  if at == suppliers.size or suppliers[at] != supplier { suppliers.insert(at, supplier) }
}
