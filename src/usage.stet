// Counts the uses of material names. It keeps only the names on one page, since there can be
// 500,000 for each supplier.
import json { Json }

pub data Usage is Json { material: Text, components: Int, suppliers: List<Text> }

// One line of a component's latest declaration.
pub data Listing { material: Text, supplier: Text }

// Whether they're in byte order, with none there twice.
spec fn ascend(names: [Text]) -> Bool {
  every i in 0..names.size {
    every j in 0..i { names[j] < names[i] }
  }
}

// Whether the material is listed, just this often and by just these suppliers.
pub spec fn Usage.is_of(self, listings: [Listing]) -> Bool {
  @components > 0
    and @components == listings.count(each => each.material == @material)
    and ascend(@suppliers)
    and every supplier: Text {
      @suppliers.has(supplier) == listings.has(Listing { material: @material, supplier })
    }
}

pub spec fn follows(name: Str, after: Text?) -> Bool {
  if after is some(last) { last < name }
}

// Whether these are the first `room` names that follow `after`, in byte order and each once. One is
// left out only if there's no more room, and it comes after all of them.
pub spec fn are_first(found: [Usage], listings: [Listing], after: Text?, room: Int) -> Bool {
  found.size <= room
    and (every i in 0..found.size {
      every j in 0..i { found[j].material < found[i].material }
    })
    and (every usage in found { follows(usage.material, after) and usage.is_of(listings) })
    and every each in listings {
      if follows(each.material, after) {
        (any usage in found { usage.material == each.material })
          or (found.size == room and every usage in found { usage.material < each.material })
      }
    }
}

// Keeps the first `room` names that follow `after`, among those that it has counted.
pub type Census {
  pub readonly after: Text?,
  pub readonly room: Size,
  pub readonly found: List<Usage> = [],
  pub readonly counted: ProofOnly<List<Listing>> = proof_only([]),
}
  claim are_first(@found, @counted, @after, @room)

pub fn Census.new(after: Text?, room: Size) -> Census { Census { after, room } }

// Counts one of this supplier's components as listing the material.
pub fn Census.count(edit self, material: Str, supplier: Str) {
  claim @counted == old @counted + [Listing { material, supplier }]
  claim @after == old @after and @room == old @room

  @counted = proof_only(@counted + [Listing { material, supplier }])
  if @after is some(after) and material <= after { return }

  // A name that's pushed off the end never comes back, so those that stay miss no count.
  at = @found.partition_point(usage => usage.material < material)
  if at < @found.size and @found[at].material == material {
    @found[at].components += 1
    add_in_order(edit @found[at].suppliers, supplier)
  } else if at < @room {
    @found.insert(at, Usage { material, components: 1, suppliers: [supplier] })
    @found.truncate(@room)
  }
}

fn add_in_order(edit suppliers: List<Text>, supplier: Str) {
  proved require ascend(suppliers)
  claim ascend(suppliers)
  claim every name: Text {
    suppliers.has(name) == (name == supplier or (old suppliers).has(name))
  }

  at = suppliers.partition_point(other => other < supplier)
  if at == suppliers.size or suppliers[at] != supplier { suppliers.insert(at, supplier) }
}

// The listings decide the answer, so nothing else can show in it.
pub proof fn has_one_answer(a: [Usage], b: [Usage], listings: [Listing], after: Text?, room: Int) {
  require are_first(a, listings, after, room), are_first(b, listings, after, room)
  claim identical(a, b)

  prove every i in 0..min(a.size, b.size) { identical(a[i], b[i]) } by {
    names_agree(a, b, listings, after, room, i + 1)
    same_members_sorted(a[i].suppliers, b[i].suppliers, (x, y) => x < y)
  }
}

proof fn names_agree(a: [Usage], b: [Usage], listings: [Listing], after: Text?, room: Int, n: Int) {
  require are_first(a, listings, after, room), are_first(b, listings, after, room)
  require 0 <= n <= min(a.size, b.size)
  claim every i in 0..n { a[i].material == b[i].material }

  if n > 0 {
    names_agree(a, b, listings, after, room, n - 1)
    is_listed(a[n - 1], listings)
    is_listed(b[n - 1], listings)
  }
}

proof fn is_listed(usage: Usage, listings: [Listing]) {
  require usage.is_of(listings)
  claim any each in listings { each.material == usage.material }
}
