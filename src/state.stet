// The stored data. Each change is checked against the rules, and synced to disk, before its
// response is sent.
import json { Json }
import server/http { Request, Response }
import server/saved_state { Tx }
import server/store
import ./access { Designer }
import ./catalog { Catalog }
import ./designs { Designs }
import ./ledger { Ledger }

pub type State {
  pub catalog: Catalog = Catalog(),
  pub designs: Designs = Designs(),
  pub ledger: Ledger = Ledger(),
}

pub State is store.Tables

pub const database = saved_state.Database<State>.new()

const max_kept_reply_bytes = 2000

// Makes a write, and is the only way for a route that suppliers can call. The store keeps a reply
// for a day, in case its request is repeated, and no quota counts that. So a long one isn't kept,
// and its repeat fails with 409 `already_done`.
pub inline fn write_as(
  request: Request,
  caller: any saved_state.Author,
  change: saved_state.Edit<State, Response>,
) -> Response {
  database.write(request, caller, (state, tx) => {
    reply = change(edit state, edit tx)
    if (reply.bytes()?.size else 0) > max_kept_reply_bytes { tx.mark_response_secret() }
    reply
  })
}

data Receipt is Json { id: Text }

// Makes a designer's write, whose `change` returns the id of what it saved. The store drops a long
// reply when it's short of room, so it's given just that id to keep. `reply` runs again for each
// repeat, so it may use only the id and the request.
pub inline fn write_with_receipt(
  request: Request,
  designer: Designer,
  change: saved_state.Edit<State, Text>,
  reply: fn(Str) -> Response,
) -> Response {
  kept = database.write(request, designer, (state, tx) => {
    http.json_of(200, Receipt { id: change(edit state, edit tx) })
  })

  body = kept.bytes()?.utf8() else panic("a kept reply is text")
  receipt = json.try_decode<Receipt>(body) else panic("a kept reply has an id")
  if kept.is_repeat { reply(receipt.id).as_repeat() } else { reply(receipt.id) }
}

pub spec fn State.makes_sense(self) -> Bool {
  @designs.make_sense(@catalog) and @ledger.makes_sense(@designs, @catalog)
}

pub proof fn new_state_makes_sense() { claim State {}.makes_sense() }

pub State is saved_state.Stored {
  fn rules(before: State, after: State, edit tx: Tx) {
    (was, now) = (before.catalog, after.catalog)
    own_components = catalog.only_own_components(was, now, tx)
    kept_own_components =
      tx.keeps_rule("a supplier changes only its own components", own_components)
    proved require kept_own_components

    kept_components =
      tx.keeps_rule("a component is never removed", catalog.components_stay(was, now))
    proved require kept_components

    own_declarations = catalog.only_own_declarations(was, now, tx)
    kept_own_declarations =
      tx.keeps_rule("only its supplier declares a component", own_declarations)
    proved require kept_own_declarations

    history_is_fixed = catalog.history_is_fixed(was, now)
    kept_history = tx.keeps_rule("a declaration is never changed or removed", history_is_fixed)
    proved require kept_history

    filed_are_fixed = ledger.filed_are_fixed(before.ledger, after.ledger)
    kept_filed = tx.keeps_rule("what was filed is never changed or removed", filed_are_fixed)
    proved require kept_filed

    filed_are_complete = ledger.filed_are_complete(before.ledger, after.ledger)
    kept_complete =
      tx.keeps_rule("a report is filed along with its complete totals", filed_are_complete)
    proved require kept_complete

    catalog.check_quotas(was, now, edit tx)
    designs.check_rules(before.designs, after.designs, after.catalog, edit tx)
    ledger.check_rules(before.ledger, after.ledger, before.designs, after.designs, now, edit tx)

    // The `if` leaves out the tests that break a rule on purpose. No route may skip a proof.
    if not tx.skips_proof {
      proved require if before.makes_sense() { after.makes_sense() }
    }
  }
}
