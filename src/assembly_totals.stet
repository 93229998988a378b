// The route for an assembly's totals.
import error
import format { Flat }
import json { Json }
import server/http { Request, Response }
import server/verbs { Verbs }
import ./access { Designer }
import ./bills { Scope }
import ./designs { Level }
import ./names { Code }
import ./state { State, database }
import ./summaries { Summary }
import ./totals { Bill }

pub fn add_routes(edit router: http.Router<Text>) {
  router.with(summaries.limits, group => group.read("GET /assemblies/:id/totals", show))
}

data AssemblyTotals is Json { id: Text, name: Text, level: Level, summary: Flat<Summary> }

fn totals_of_assembly(state: State, designer: Designer, id: Code) -> AssemblyTotals {
  claim fails == (state.designs.row(id) is none)
  claim if succeeds {
    any bill: Bill {
      bills.is_bill_for(bill, state, Scope.of_one(id)) and result.summary.value.is_of(bill, false)
    }
  }

  // These two are in terms of the stored rows alone. Every undeclared component is listed as
  // missing, and no other is. There's a total just when none is missing.
  claim if succeeds {
    every supplier: Text {
      every code: Text {
        (any counted in result.summary.value.missing {
          counted.supplier == supplier and counted.code == code
        })
          == (state.designs.uses_component(id, supplier, code)
            and not state.catalog.is_declared(supplier, code))
      }
    }
  }

  claim if succeeds {
    (result.summary.value.total is not none) == result.summary.value.missing.is_empty()
  }

  assembly = error.found(state.designs.find(designer, id))
  scope = Scope.of_one(id)
  bill = bills.bill_of(state, designer, scope)
  summary = summaries.summary_of(bill, by_level: false)
  proof summaries.missing_are_the_undeclared(summary, bill, false, state, scope)
  AssemblyTotals { id, name: assembly.name, level: assembly.level, summary: Flat(summary) }
}

// One read sees the data at one moment, so a total never mixes a design with part of a later edit.
// The JSON is written inside it too, since only there may work go past a request's CPU limit.
fn show(designer: Designer, request: Request, id: Code) -> Response {
  database.read(request, state => http.json_of(200, totals_of_assembly(state, designer, id)))
}
