// The routes for a component's declarations.
import json { Json }
import server/http { Request, Response, SignedIn }
import server/verbs { Verbs }
import ./catalog { Revision }
import ./materials { Material, Materials }
import ./names { Code, ComponentId }
import ./paging { PageReply, Paging }
import ./state { database }

pub fn add_routes(edit router: http.Router<Text>) {
  router.write("PUT /components/:supplier/:code/declaration", declare)
  router.read("GET /components/:supplier/:code/revisions", list_revisions)
}

pub data RevisionReply is Json { revision: Int, declared_at: Moment, materials: List<Material> }

pub fn revision_reply(revision: Revision) -> RevisionReply {
  RevisionReply {
    revision: revision.number,
    declared_at: revision.declaration.declared_at,
    materials: revision.declaration.materials,
  }
}

data NewDeclaration is Json { materials: Materials }

fn declare(
  caller: SignedIn<Text>,
  request: Request,
  supplier: Code,
  code: Code,
  new: NewDeclaration,
) -> Response {
  declared = materials.normalize(new.materials)
  database.write(request, caller, (state, tx) => {
    revision = state.catalog.declare(tx, ComponentId { supplier, code }, declared)
    http.json_of(200, revision_reply(revision))
  })
}

fn list_revisions(
  caller: SignedIn<Text>,
  request: Request,
  supplier: Code,
  code: Code,
  paging: Paging,
) -> PageReply<RevisionReply> {
  database.read(request, state => {
    page = state.catalog.revisions(caller, ComponentId { supplier, code }, paging)
    PageReply { items: page.items.map(revision => revision_reply(revision)), next: page.next }
  })
}
