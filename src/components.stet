// The routes for components, which suppliers and designers share.
import error
import json { Json }
import server/http { Request, Response, SignedIn }
import server/verbs { Verbs }
import ./access
import ./names { Code, ComponentId, Title }
import ./state { database }

pub fn add_routes(edit router: http.Router<Text>) {
  router.write("PUT /components/:supplier/:code", register)
}

data NewComponent is Json { name: Title }
data ComponentReply is Json { supplier: Text, code: Text, name: Text }

fn register(
  caller: SignedIn<Text>,
  request: Request,
  supplier: Code,
  code: Code,
  new: NewComponent,
) -> Response {
  // Nobody could ever declare a component whose supplier's name was mistyped.
  if not access.is_known_supplier(supplier) { fail error.not_found() }

  database.write(request, caller, (state, _) => {
    is_new = state.catalog.register(caller, ComponentId { supplier, code }, new.name)
    http.json_of(if is_new { 201 } else { 200 }, ComponentReply { supplier, code, name: new.name })
  })
}
