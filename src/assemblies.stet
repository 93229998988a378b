// The routes for packs, cases and pallets, which all designers share.
import error
import format
import json { Json }
import server/http { Created, Reply, Request, Response }
import server/verbs { Verbs }
import ./access { Designer }
import ./designs { Assembly }
import ./paging { PageReply, Paging }
import ./state { database }
import ./writes { write_dropping_long_reply, write_keeping_id }

pub fn add_routes(edit router: http.Router<Text>) {
  router.read("GET /assemblies", list)
  router.read("GET /assemblies/:id", show)

  // allow(mass-assignment): a designer chooses every field of an assembly
  router.write("POST /assemblies", create)

  // allow(mass-assignment): the same, and a change of level is refused
  router.write("PUT /assemblies/:id", update)
  router.write("DELETE /assemblies/:id", delete)
}

data AssemblyReply is Json { id: Text, assembly: format.Flat<Assembly> }

fn assembly_reply(id: Str, assembly: Assembly) -> AssemblyReply {
  AssemblyReply { id, assembly: format.Flat(assembly) }
}

fn list(designer: Designer, request: Request, paging: Paging) -> PageReply<AssemblyReply> {
  database.read(request, state => {
    page = state.designs.list(designer, paging)
    PageReply { items: page.items.map(((id, row)) => assembly_reply(id, row)), next: page.next }
  })
}

fn show(designer: Designer, request: Request, id: Str) -> AssemblyReply {
  database.read(request, state => assembly_reply(id, error.found(state.designs.find(designer, id))))
}

fn create(designer: Designer, request: Request, assembly: Assembly) -> Response {
  write_keeping_id(
    request,
    designer,
    (state, tx) => {
      id = tx.new_id()
      state.designs.add(tx, state.catalog, id, assembly)
      id
    },
    id => Created(assembly_reply(id, assembly)).respond(),
  )
}

fn update(designer: Designer, request: Request, id: Str, assembly: Assembly) -> Response {
  write_keeping_id(
    request,
    designer,
    (state, tx) => {
      state.designs.replace(tx, state.catalog, id, assembly)
      id
    },
    _ => http.json_of(200, assembly_reply(id, assembly)),
  )
}

fn delete(designer: Designer, request: Request, id: Str) -> Response {
  write_dropping_long_reply(request, designer, (state, tx) => {
    if state.ledger.ships(tx, id) {
      fail error.conflict("a draft report ships this assembly", code: "in_use")
    }

    state.designs.remove(id)
    http.empty(204)
  })
}
