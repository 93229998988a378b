// The route for an assembly's totals.
import error
import format { Flat }
import json { Json }
import server/http { Request, Response }
import server/verbs { Verbs }
import ./access { Designer }
import ./bills
import ./designs { Level }
import ./figures { Figures, figures_of }
import ./meaning
import ./state { database }
import ./totals { Bill, Tally, Totals }

pub fn add_routes(edit router: http.Router<Text>) {
  // This is enough for a design that uses a supplier's whole quota, with no two materials alike.
  // Its reply is over 100 MB, and copying that out of the read counts against `cpu`.
  router.with(http.Options { memory: 1 << 30, cpu: 1s }, group => {
    group.read("GET /assemblies/:id/totals", show)
  })
}

data MaterialFigures { material: Text, figures: Flat<Figures> }
data Breakdown { overall: Flat<Figures>, materials: List<MaterialFigures> }

// `revision` is the declaration that was used, and is none if there isn't one yet.
data Use { supplier: Text, code: Text, name: Text, count: Text, revision: Int? }
Use is Json { writes_null = true }

// An incomplete report has no `total`, so a client that ignores `complete` still can't take part of
// the weight for all of it.
data Report {
  complete: Bool,
  total: Breakdown?,
  declared_so_far: Breakdown?,
  missing: List<Use>,
  components: List<Use>,
}

Report is Json { writes_null = true }

data ReportReply is Json { id: Text, name: Text, level: Level, report: Flat<Report> }

fn breakdown_of(tally: Tally) -> Breakdown {
  var materials = tally.by_material.map((material, mass) => {
    MaterialFigures { material, figures: Flat(figures_of(mass)) }
  })

  materials.sort_by(each => each.material[..])
  Breakdown { overall: Flat(figures_of(tally.overall)), materials }
}

fn uses_in(bill: Bill, totals: Totals) -> List<Use> {
  var uses = List<Use>()
  for at, part in bill.parts {
    :component(entry) = part else continue
    uses.push(Use {
      supplier: entry.supplier,
      code: entry.code,
      name: entry.name,
      count: totals.counts[at].decimal(),
      revision: entry.current?.number,
    })
  }

  uses.sort_by(each => (each.supplier[..], each.code[..]))
  uses
}

fn report_on(bill: Bill) -> Report {
  // There's a total just when everything inside has been declared.
  claim result.complete == meaning.is_fully_declared(bill.parts, bill.parts.size - 1)
  claim (result.total is not none) == result.complete

  proof meaning.gaps_are_counted(bill, bill.parts.size - 1)
  sums = totals.add_up(bill)
  components = uses_in(bill, sums)
  missing = components.filter(each => each.revision is none)
  breakdown = breakdown_of(sums.tally)
  if sums.tally.undeclared.is_zero() {
    Report { complete: true, total: breakdown, declared_so_far: none, missing, components }
  } else {
    Report { complete: false, total: none, declared_so_far: breakdown, missing, components }
  }
}

// One read sees the data at one moment, so a total never mixes a design with part of a later edit.
// The JSON is written inside it too, since only there may work go past a request's CPU limit.
fn show(designer: Designer, request: Request, id: Str) -> Response {
  database.read(request, state => {
    assembly = error.found(state.designs.find(designer, id))
    report = report_on(bills.bill_of(state, designer, id))
    reply = ReportReply { id, name: assembly.name, level: assembly.level, report: Flat(report) }
    http.json_of(200, reply)
  })
}
