// The routes for a component's declarations.
import json { Json }
import server/http { Request, Response, SignedIn }
import server/saved_state { Tx }
import server/verbs { Verbs }
import ./catalog { Catalog, Revision }
import ./materials { Material, Materials }
import ./names { Code, ComponentId }
import ./paging { PageReply, Paging }
import ./state { database }
import ./writes { write_dropping_long_reply }

pub fn add_routes(edit router: http.Router<Text>) {
  router.write("PUT /components/:supplier/:code/declaration", declare)
  router.read("GET /components/:supplier/:code/revisions", list_revisions)
}

pub data RevisionReply is Json { revision: Int, declared_at: Moment, materials: List<Material> }

pub spec fn RevisionReply.shows(self, revision: Revision) -> Bool {
  @revision == revision.number
    and @declared_at == revision.declaration.declared_at
    and @materials == revision.declaration.materials
}

pub fn revision_reply(revision: Revision) -> RevisionReply {
  RevisionReply {
    revision: revision.number,
    declared_at: revision.declaration.declared_at,
    materials: revision.declaration.materials,
  }
}

data NewDeclaration is Json { materials: Materials }

// Each handler leaves its reply to a function that privacy.stet proves, so put any new logic there.

fn declare(
  caller: SignedIn<Text>,
  request: Request,
  supplier: Code,
  code: Code,
  new: NewDeclaration,
) -> Response {
  declared = materials.normalize(new.materials)
  id = ComponentId { supplier, code }
  write_dropping_long_reply(
    request,
    caller,
    (state, tx) => declare_reply(edit state.catalog, tx, id, declared),
  )
}

pub fn declare_reply(
  edit catalog: Catalog,
  tx: Tx,
  id: ComponentId,
  declared: Materials,
) -> Response {
  claim if succeeds {
    any http.json_of<RevisionReply>(_, shown) returned _ {
      shown.materials == declared and any revision: Revision {
        shown.shows(revision) and catalog.is_latest(id.supplier, id.code, revision)
      }
    }
  }

  http.json_of(200, revision_reply(catalog.declare(tx, id, declared)))
}

fn list_revisions(
  caller: SignedIn<Text>,
  request: Request,
  supplier: Code,
  code: Code,
  paging: Paging,
) -> Response {
  id = ComponentId { supplier, code }
  database.read(request, state => revisions_reply(state.catalog, caller, id, paging))
}

pub fn revisions_reply(
  catalog: Catalog,
  caller: SignedIn<Text>,
  id: ComponentId,
  paging: Paging,
) -> Response {
  claim before http.json_of<PageReply<RevisionReply>>(_, sent) {
    every shown in sent.items {
      any revision: Revision {
        shown.shows(revision) and catalog.has_as_stored(id.supplier, id.code, revision)
      }
    }
  }

  page = catalog.revisions(caller, id, paging)
  items = page.items.map(revision => revision_reply(revision))
  http.json_of(200, PageReply { items, next: page.next })
}
