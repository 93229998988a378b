// The route that lists the material names in use.
import codec
import server/http { Request, Response, SignedIn }
import server/verbs { Verbs }
import ./catalog { Catalog, Entry, listings_in }
import ./paging { PageReply, Paging }
import ./state { database }
import ./usage { Listing, Usage }

pub fn add_routes(edit router: http.Router<Text>) {
  // Each page reads every latest declaration. For 10,000 of the longest, that takes about 250 ms,
  // and past its limit a read has to wait behind other work.
  router.with(http.Options { cpu: 1s }, group => group.read("GET /materials", list))
}

// A cursor has the last name of its page, in hex so that it can go in a URL as it is. The "m" tells
// it from another list's.
fn cursor_after(name: Str) -> Text {
  claim name_in(result) == name

  "m" + codec.hex(name)
}

// Returns none if it isn't one of this list's cursors.
fn name_in(cursor: Str) -> Text? {
  claim if cursor == "" { result is none }
  claim every name: Text {
    if cursor == "m" + codec.hex(name) { result == name }
  }

  bytes = try codec.from_hex(try cursor.strip_prefix("m"))
  bytes.into_text()
}

// Whether the page has the names that follow `after`, as many as fit. It has a cursor just when
// there are more, and that leads on from its last name.
spec fn is_page_of(page: PageReply<Usage>, listings: [Listing], after: Text?, limit: Int) -> Bool {
  usage.are_first(page.items, listings, after, limit)
    and (page.next is none) == (every each in listings {
      if usage.follows(each.material, after) {
        any item in page.items { item.material == each.material }
      }
    })
    and if page.next is some(cursor) {
      page.items.last() is some(last) and name_in(cursor) == last.material
    }
}

// The handler leaves its reply to a function that privacy.stet proves, so put any new logic there.

fn list(caller: SignedIn<Text>, request: Request, paging: Paging) -> Response {
  database.read(request, state => list_reply(state.catalog, caller, paging))
}

pub fn list_reply(catalog: Catalog, caller: SignedIn<Text>, paging: Paging) -> Response {
  claim before http.json_of<PageReply<Usage>>(_, sent) {
    any entries: [Entry] {
      catalog.are_entries_for(caller, entries)
        and is_page_of(sent, listings_in(entries), name_in(paging.from), paging.limit)
    }
  }

  // One name more than the page holds shows whether there's another page.
  var items = catalog.materials_in_use(caller, name_in(paging.from), paging.limit + 1)
  has_more = items.size > paging.limit
  items.truncate(paging.limit)
  next = if has_more { some(cursor_after(items[paging.limit - 1].material)) } else { none }
  http.json_of(200, PageReply { items, next })
}
