// Proves that no reply to a supplier depends on anyone else's rows. Each function here makes one
// request in two catalogs, which agree only on the caller's own rows. Nothing calls them.
import error
import server/http { Response, SignedIn }
import server/saved_state { Tx }
import ./access
import ./catalog { Catalog }
import ./components
import ./declarations
import ./material_list { MaterialInUse, are_first_in_use }
import ./materials { Materials }
import ./names { ComponentId, Title }
import ./paging { Paging }

// Before you list another route, add its proof below.
pub const covered_routes: List<Text> = [
  "GET /components",
  "GET /components/:supplier/:code",
  "GET /components/:supplier/:code/revisions",
  "GET /materials",
  "PUT /components/:supplier/:code",
  "PUT /components/:supplier/:code/declaration",
]

// A refusal can give a secret away too, so those are compared as well.
type Outcome = replied(Response) | refused(error.Error)

fn outcome(reply: fn() -> Response fails error.Error) -> Outcome {
  :replied(reply() catch refusal { return :refused(refusal) })
}

spec fn differ_only_in_secrets(a: Catalog, b: Catalog, id: Str, role: Int) -> Bool {
  role == access.supplier_role and a.agrees_with(b, id)
}

pub fn showing_is_private(
  a: Catalog,
  b: Catalog,
  caller: SignedIn<Text>,
  id: ComponentId,
) -> ProofOnly<Bool> fails nothing {
  claim if differ_only_in_secrets(a, b, caller.id, caller.role) { result }

  in_a = outcome(() => components.show_reply(a, caller, id))
  in_b = outcome(() => components.show_reply(b, caller, id))
  proof_only(identical(in_a, in_b))
}

pub fn listing_is_private(
  a: Catalog,
  b: Catalog,
  caller: SignedIn<Text>,
  id: ComponentId,
  paging: Paging,
) -> ProofOnly<Bool> fails nothing {
  claim if differ_only_in_secrets(a, b, caller.id, caller.role)
      and a.pages_as(b, caller, id, paging) {
    result
  }

  in_a = outcome(() => components.list_reply(a, caller, paging))
  in_b = outcome(() => components.list_reply(b, caller, paging))
  proof_only(identical(in_a, in_b))
}

pub fn history_is_private(
  a: Catalog,
  b: Catalog,
  caller: SignedIn<Text>,
  id: ComponentId,
  paging: Paging,
) -> ProofOnly<Bool> fails nothing {
  claim if differ_only_in_secrets(a, b, caller.id, caller.role)
      and a.pages_as(b, caller, id, paging) {
    result
  }

  in_a = outcome(() => declarations.revisions_reply(a, caller, id, paging))
  in_b = outcome(() => declarations.revisions_reply(b, caller, id, paging))
  proof_only(identical(in_a, in_b))
}

pub fn material_list_is_private(
  a: Catalog,
  b: Catalog,
  caller: SignedIn<Text>,
  paging: Paging,
) -> ProofOnly<Bool> fails nothing {
  claim if differ_only_in_secrets(a, b, caller.id, caller.role) { result }

  // Whichever page is asked for, both catalogs find the same names for it.
  prove every of_a: [MaterialInUse] {
    every of_b: [MaterialInUse] {
      every after: Text? {
        if differ_only_in_secrets(a, b, caller.id, caller.role)
            and are_first_in_use(a, caller, of_a, after, paging.limit + 1)
            and are_first_in_use(b, caller, of_b, after, paging.limit + 1) {
          identical(of_a, of_b)
        }
      }
    }
  } by {
    material_list.lists_agree(a, b, caller, of_a, of_b, after, paging.limit + 1)
  }

  in_a = outcome(() => material_list.list_reply(a, caller, paging))
  in_b = outcome(() => material_list.list_reply(b, caller, paging))
  proof_only(identical(in_a, in_b))
}

// After a write the catalogs have to agree still, or it could copy a secret for a later read. Who
// else is a supplier is a secret too, so that may differ.
pub fn registering_is_private(
  edit a: Catalog,
  edit b: Catalog,
  tx: Tx,
  caller: SignedIn<Text>,
  id: ComponentId,
  name: Title,
  is_known: (Bool, Bool),
) -> ProofOnly<Bool> fails nothing {
  claim if differ_only_in_secrets(old a, old b, tx.user_id, tx.role)
      and caller.id == tx.user_id
      and caller.role == tx.role {
    result and a.agrees_with(b, tx.user_id)
  }

  is_own = id.supplier == tx.user_id
  in_a =
    outcome(() => components.register_reply(edit a, tx, caller, id, name, is_own or is_known.0))
  in_b =
    outcome(() => components.register_reply(edit b, tx, caller, id, name, is_own or is_known.1))
  proof_only(identical(in_a, in_b))
}

pub fn declaring_is_private(
  edit a: Catalog,
  edit b: Catalog,
  tx: Tx,
  id: ComponentId,
  declared: Materials,
) -> ProofOnly<Bool> fails nothing {
  claim if differ_only_in_secrets(old a, old b, tx.user_id, tx.role) {
    result and a.agrees_with(b, tx.user_id)
  }

  in_a = outcome(() => declarations.declare_reply(edit a, tx, id, declared))
  in_b = outcome(() => declarations.declare_reply(edit b, tx, id, declared))
  proof_only(identical(in_a, in_b))
}
