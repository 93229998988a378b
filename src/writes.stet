// How a route saves a change, and what a repeat of its request gets. Only this module may call the
// store's write (package.stet).
//
// If a request has an Idempotency-Key, the store keeps its reply for a day, and answers a repeat
// with that in place of making the change again. But it may drop a long reply, and then the repeat
// gets 409 `already_done`. A supplier can put up with that, since it knows where to read what it
// wrote. A designer can't, since the reply may have a new id. So choose a way to write like this:
//
// - If suppliers can call the route, or its reply is always short, use `write_dropping_long_reply`.
// - If a designer's reply can be made from the request and an id, use `write_keeping_id`.
// - If it shows stored data too, which never changes afterward, use `write_remaking_long_reply`.
import error
import json { Json }
import server/http { Request, Response }
import server/saved_state
import ./access { Designer }
import ./state { State, database }

// This is the store's own limit once memory is half full. Below that it would keep up to 1 MiB for
// each key, which no quota counts, so one supplier's keys could crowd out everyone's declarations.
const max_kept_reply_bytes = 2000

// A repeat gets the first reply if that was short, and otherwise fails with 409 `already_done`.
pub inline fn write_dropping_long_reply(
  request: Request,
  caller: any saved_state.Author,
  change: saved_state.Edit<State, Response>,
) -> Response {
  database.write(request, caller, (state, tx) => {
    reply = change(edit state, edit tx)

    // Nothing in it is secret. That's just how a change tells the store not to keep its reply.
    if (reply.bytes()?.size else 0) > max_kept_reply_bytes { tx.mark_response_secret() }
    reply
  })
}

// What the store keeps in place of a reply. An older build kept the whole reply, which has an `id`
// too, and its request may be repeated after an upgrade. So this has to skip any other field.
data Receipt is Json { id: Text }

fn id_in(kept: Response) -> Text {
  body = kept.bytes()?.utf8() else panic("a kept reply is text")
  receipt = json.try_decode<Receipt>(body) else panic("a kept reply has an id")
  receipt.id
}

// `change` returns the id of what it saved, which is short enough that the store always keeps it.
// `reply` runs again for each repeat, so it may use only that id and the request.
pub inline fn write_keeping_id(
  request: Request,
  designer: Designer,
  change: saved_state.Edit<State, Text>,
  reply: fn(Str) -> Response,
) -> Response {
  kept = database.write(request, designer, (state, tx) => {
    http.json_of(200, Receipt { id: change(edit state, edit tx) })
  })

  id = id_in(kept)
  if kept.is_repeat { reply(id).as_repeat() } else { reply(id) }
}

// Such a reply can be far longer than its request, so `change` makes it, and a server that has no
// memory for it saves nothing. If it wasn't kept, `remake` has to read back the very same reply.
pub inline fn write_remaking_long_reply(
  request: Request,
  designer: Designer,
  change: saved_state.Edit<State, Response>,
  remake: fn() -> Response fails error.Error,
) -> Response {
  write_dropping_long_reply(request, designer, change) catch error.Error(refusal) {
    if refusal.cause is not :already_done { fail refusal }
    remake().as_repeat()
  }
}
