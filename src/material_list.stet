// The list of the material names in use: its route, its cursors, and how a page of it is counted.
// For how a name is spelled, see spelling.stet.
part proofs/material_list

import codec
import json { Json }
import server/http { Request, Response, SignedIn }
import server/verbs { Verbs }
import ./access
import ./catalog { Catalog, Entry }
import ./materials { Material }
import ./paging { PageReply, Paging }
import ./state { database }

pub fn add_routes(edit router: http.Router<Text>) { router.read("GET /materials", list) }

// An item of the list.
pub data MaterialInUse is Json { material: Text, components: Int, suppliers: List<Text> }

// The handler leaves its reply to a function that privacy.stet proves, so put any new logic there.

fn list(caller: SignedIn<Text>, request: Request, paging: Paging) -> Response {
  database.read(request, state => list_reply(state.catalog, caller, paging))
}

pub fn list_reply(catalog: Catalog, caller: SignedIn<Text>, paging: Paging) -> Response {
  claim before http.json_of<PageReply<MaterialInUse>>(_, sent) {
    any entries: [Entry] {
      are_entries_for(catalog, caller, entries)
        and is_page_of(sent, lines_in(entries), name_in(paging.from), paging.limit)
    }
  }

  // One name more than the page holds shows whether there's another page.
  var items = materials_in_use(catalog, caller, name_in(paging.from), paging.limit + 1)
  has_more = items.size > paging.limit
  items.truncate(paging.limit)
  next = if has_more { some(cursor_after(items[paging.limit - 1].material)) } else { none }
  http.json_of(200, PageReply { items, next })
}

// A cursor has the last name of its page, in hex so that it can go in a URL as it is. The "m" tells
// it from another list's.
fn cursor_after(name: Str) -> Text {
  claim name_in(result) == name

  "m" + codec.hex(name)
}

// Returns none if it isn't one of this list's cursors.
fn name_in(cursor: Str) -> Text? {
  claim if cursor == "" { result is none }
  claim every name: Text {
    if cursor == "m" + codec.hex(name) { result == name }
  }

  bytes = try codec.from_hex(try cursor.strip_prefix("m"))
  bytes.into_text()
}

// Returns the first `room` material names after `after`, in the latest declarations of the
// components that the caller may see. It reads all of those, for each page.
fn materials_in_use(
  catalog: Catalog,
  caller: SignedIn<Text>,
  after: Text?,
  room: Size,
) -> List<MaterialInUse> {
  claim are_first_in_use(catalog, caller, result, after, room)

  var census = Census { after, room }
  spec var entries: [Entry] = []
  keys = catalog.keys_for(caller)
  for done, (supplier, code) in keys {
    invariant entries.size == done and census.counted == lines_in(entries)
    invariant every i, entry in entries {
      (entry.supplier, entry.code) == keys[i] and catalog.has_entry(entry)
    }

    revision = catalog.latest_for(caller, supplier, code)
    spec before = census.counted
    spec entries += [Entry { supplier, code, name: catalog.name_of(supplier, code), revision }]
    latest = revision else continue
    for at, each in latest.declaration.materials {
      invariant census.counted == before + lines_of(supplier, latest.declaration.materials[..at])

      census.count(each.material, supplier)
    }
  }

  // The walk gave just the components that the caller may see, in order.
  prove entries.strictly_sorted((a, b) => (a.supplier, a.code) < (b.supplier, b.code))

  // So these entries are the ones that the claim asks for.
  prove are_entries_for(catalog, caller, entries)
  census.found
}

// Keeps the first `room` names that follow `after`, among those that it has counted. It keeps no
// more, since there can be 500,000 for each supplier.
type Census {
  after: Text?,
  room: Size,
  found: List<MaterialInUse> = [],
  counted: ProofOnly<List<DeclaredLine>> = proof_only([]),
}
  claim are_first(@found, @counted, @after, @room)

// Counts one of this supplier's components as listing the material.
fn Census.count(edit self, material: Str, supplier: Str) {
  claim @counted == old @counted + [DeclaredLine { material, supplier }]
  claim @after == old @after and @room == old @room

  @counted = proof_only(@counted + [DeclaredLine { material, supplier }])
  if @after is some(after) and material <= after { return }

  // A name that's pushed off the end never comes back, so those that stay miss no count.
  at = @found.partition_point(item => item.material < material)
  if at < @found.size and @found[at].material == material {
    @found[at].components += 1
    add_in_order(edit @found[at].suppliers, supplier)
  } else if at < @room {
    @found.insert(at, MaterialInUse { material, components: 1, suppliers: [supplier] })
    @found.truncate(@room)
  }
}

fn add_in_order(edit suppliers: List<Text>, supplier: Str) {
  proved require ascend(suppliers)
  claim ascend(suppliers)
  claim every name: Text {
    suppliers.has(name) == (name == supplier or (old suppliers).has(name))
  }

  at = suppliers.partition_point(other => other < supplier)
  if at == suppliers.size or suppliers[at] != supplier { suppliers.insert(at, supplier) }
}
