// What the list of materials should have in it, and lemmas that show there's only one such list.
part of material_list

// One line of a component's latest declaration.
data DeclaredLine { material: Text, supplier: Text }

// Whether they're in byte order, with none there twice.
spec fn ascend(names: [Text]) -> Bool {
  every i in 0..names.size {
    every j in 0..i { names[j] < names[i] }
  }
}

// Whether the material is listed, just this often and by just these suppliers.
spec fn MaterialInUse.is_of(self, lines: [DeclaredLine]) -> Bool {
  @components > 0
    and @components == lines.count(each => each.material == @material)
    and ascend(@suppliers)
    and every supplier: Text {
      @suppliers.has(supplier) == lines.has(DeclaredLine { material: @material, supplier })
    }
}

spec fn follows(name: Str, after: Text?) -> Bool {
  if after is some(last) { last < name }
}

// Whether these are the first `room` names that follow `after`, in byte order and each once. One is
// left out only if there's no more room, and it comes after all of them.
spec fn are_first(found: [MaterialInUse], lines: [DeclaredLine], after: Text?, room: Int) -> Bool {
  found.size <= room
    and (every i in 0..found.size {
      every j in 0..i { found[j].material < found[i].material }
    })
    and (every item in found { follows(item.material, after) and item.is_of(lines) })
    and every each in lines {
      if follows(each.material, after) {
        (any item in found { item.material == each.material })
          or (found.size == room and every item in found { item.material < each.material })
      }
    }
}

// Whether these are just the components that the caller may see, in order and each once.
spec fn are_entries_for(catalog: Catalog, caller: SignedIn<Text>, entries: [Entry]) -> Bool {
  (every entry in entries { catalog.has_entry(entry) })
    and entries.strictly_sorted((a, b) => (a.supplier, a.code) < (b.supplier, b.code))
    and every key: (Text, Text) {
      (any entry in entries { (entry.supplier, entry.code) == key })
        == (catalog.is_registered(key.0, key.1)
          and (caller.role == access.designer_role or key.0 == caller.id))
    }
}

spec fn lines_of(supplier: Text, materials: [Material]) -> [DeclaredLine] {
  materials.map(each => DeclaredLine { material: each.material, supplier })
}

// Every line of these components' latest declarations.
spec fn lines_in(entries: [Entry]) -> [DeclaredLine] {
  entries.flat_map(entry => {
    if entry.revision is some(it) { lines_of(entry.supplier, it.declaration.materials) } else { [] }
  })
}

pub spec fn are_first_in_use(
  catalog: Catalog,
  caller: SignedIn<Text>,
  found: [MaterialInUse],
  after: Text?,
  room: Int,
) -> Bool {
  any entries: [Entry] {
    are_entries_for(catalog, caller, entries) and are_first(found, lines_in(entries), after, room)
  }
}

// Whether the page has the names that follow `after`, as many as fit. It has a cursor just when
// there are more, and that leads on from its last name.
spec fn is_page_of(
  page: PageReply<MaterialInUse>,
  lines: [DeclaredLine],
  after: Text?,
  limit: Int,
) -> Bool {
  are_first(page.items, lines, after, limit)
    and (page.next is none) == (every each in lines {
      if follows(each.material, after) {
        any item in page.items { item.material == each.material }
      }
    })
    and if page.next is some(cursor) {
      page.items.last() is some(last) and name_in(cursor) == last.material
    }
}

// Where two catalogs agree, the supplier's list of materials is the same in both.
pub proof fn lists_agree(
  a: Catalog,
  b: Catalog,
  caller: SignedIn<Text>,
  in_a: [MaterialInUse],
  in_b: [MaterialInUse],
  after: Text?,
  room: Int,
) {
  require caller.role == access.supplier_role, a.agrees_with(b, caller.id)
  require are_first_in_use(a, caller, in_a, after, room),
    are_first_in_use(b, caller, in_b, after, room)
  claim identical(in_a, in_b)

  prove every of_a: [Entry] {
    every of_b: [Entry] {
      if are_entries_for(a, caller, of_a)
          and are_entries_for(b, caller, of_b)
          and are_first(in_a, lines_in(of_a), after, room)
          and are_first(in_b, lines_in(of_b), after, room) {
        identical(in_a, in_b)
      }
    }
  } by {
    entries_agree(a, b, caller, of_a, of_b)
    has_one_answer(in_a, in_b, lines_in(of_a), after, room)
  }
}

proof fn entries_agree(
  a: Catalog,
  b: Catalog,
  caller: SignedIn<Text>,
  in_a: [Entry],
  in_b: [Entry],
) {
  require caller.role == access.supplier_role, a.agrees_with(b, caller.id)
  require are_entries_for(a, caller, in_a), are_entries_for(b, caller, in_b)
  claim identical(in_a, in_b)

  same_members_sorted(in_a, in_b, (x, y) => (x.supplier, x.code) < (y.supplier, y.code))
}

// The lines decide the answer, so nothing else can show in it.
proof fn has_one_answer(
  a: [MaterialInUse],
  b: [MaterialInUse],
  lines: [DeclaredLine],
  after: Text?,
  room: Int,
) {
  require are_first(a, lines, after, room), are_first(b, lines, after, room)
  claim identical(a, b)

  prove every i in 0..min(a.size, b.size) { identical(a[i], b[i]) } by {
    names_agree(a, b, lines, after, room, i + 1)
    same_members_sorted(a[i].suppliers, b[i].suppliers, (x, y) => x < y)
  }
}

proof fn names_agree(
  a: [MaterialInUse],
  b: [MaterialInUse],
  lines: [DeclaredLine],
  after: Text?,
  room: Int,
  n: Int,
) {
  require are_first(a, lines, after, room), are_first(b, lines, after, room)
  require 0 <= n <= min(a.size, b.size)
  claim every i in 0..n { a[i].material == b[i].material }

  if n > 0 {
    names_agree(a, b, lines, after, room, n - 1)
    is_listed(a[n - 1], lines)
    is_listed(b[n - 1], lines)
  }
}

proof fn is_listed(item: MaterialInUse, lines: [DeclaredLine]) {
  require item.is_of(lines)
  claim any each in lines { each.material == item.material }
}
