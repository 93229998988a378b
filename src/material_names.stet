// The route that lists the material names in use.
import codec
import server/http { Request, Response, SignedIn }
import server/verbs { Verbs }
import ./catalog { Catalog }
import ./paging { PageReply, Paging }
import ./state { database }

pub fn add_routes(edit router: http.Router<Text>) {
  // Each page reads every latest declaration. For 10,000 of the longest, that takes about all of a
  // request's usual 250 ms, and past its limit a read has to wait behind other work.
  router.with(http.Options { cpu: 1s }, group => group.read("GET /materials", list))
}

// A cursor has the last name of its page, in hex so that it can go in a URL as it is. The "m" tells
// it from another list's.
fn cursor_after(name: Str) -> Text { "m" + codec.hex(name) }

// Returns none if it isn't one of this list's cursors.
fn name_in(cursor: Str) -> Text? {
  bytes = try codec.from_hex(try cursor.strip_prefix("m"))
  bytes.into_text()
}

// The handler leaves its reply to a function that privacy.stet proves, so put any new logic there.

fn list(caller: SignedIn<Text>, request: Request, paging: Paging) -> Response {
  database.read(request, state => list_reply(state.catalog, caller, paging))
}

pub fn list_reply(catalog: Catalog, caller: SignedIn<Text>, paging: Paging) -> Response {
  // One name more than the page holds shows whether there's another page.
  var items = catalog.materials_in_use(caller, name_in(paging.from), paging.limit + 1)
  has_more = items.size > paging.limit
  items.truncate(paging.limit)
  next = if has_more { some(cursor_after(items[paging.limit - 1].material)) } else { none }
  http.json_of(200, PageReply { items, next })
}
