// Other writers wait for a change, and the server stops one that runs for long. So a change mustn't
// take more work as its rows come to be used more widely. In a test, CPU time is counted exactly.
import system { FakeDisk }
import tasks
import server/http
import server/saved_state
import server/saved_state_disk
import ./access
import ./designs { Assembly, AssemblyLine, ComponentLine, Level }
import ./names { Code, ComponentId }

with Fs, Disk, FileInfo, FileControl = FakeDisk.new()

const bottle = ComponentId { supplier: "acme", code: "bottle" }

fn bottle_and(level: Level, ids: List<Code>) -> Assembly {
  Assembly {
    name: "A",
    level,
    components: [ComponentLine { supplier: "acme", code: "bottle", quantity: 1 }],
    assemblies: ids.map(id => AssemblyLine { id, quantity: 1 }),
  }
}

// A "multipack" holds a "pack", and a "case" holds both. A "spare" pack is in nothing. Then 5,000
// assemblies of this level hold the bottle and each of those three that's of a lower level.
fn use_widely(edit state: State, tx: Tx, level: Level) {
  _ = state.catalog.register(tx, bottle, "Bottle")
  state.designs.add(tx, state.catalog, "spare", bottle_and(:pack, []))
  state.designs.add(tx, state.catalog, "pack", bottle_and(:pack, []))
  state.designs.add(tx, state.catalog, "multipack", bottle_and(:pack, ["pack"]))
  state.designs.add(tx, state.catalog, "case", bottle_and(:case, ["pack", "multipack"]))

  var held: List<Code> = ["pack", "multipack"]
  if level is :pallet { held.push("case") }
  for i in 0..5000 {
    state.designs.add(tx, state.catalog, "{i}", bottle_and(level, held))
  }
}

fn save_within(cpu: Duration, change: saved_state.Edit<State>) {
  was_saved = http.as_staff(access.designer_role, designer => {
    tasks.isolated(limits: tasks.Limits { cpu: :total(cpu) }, () => {
      database.change(designer, change)
      true
    }) catch _ {
      false
    }
  })

  expect was_saved
}

test "a designer's change is quick, however many higher levels use what it changes" {
  level = each(Level.case, :pallet)
  with saved_state.Store = saved_state_disk.open_in(database, "data") {
    save_within(1m, (it, tx) => use_widely(edit it, tx, level))

    edits: List<(Text, Level)> = [
      ("pack", :pack),
      ("multipack", :pack),
      ("case", :case),
      ("0", level),
    ]
    for (id, its_level) in edits {
      edited = bottle_and(its_level, if id == "multipack" { ["pack", "spare"] } else { ["spare"] })
      save_within(1ms, (it, tx) => it.designs.replace(tx, it.catalog, id, edited))
    }

    added = bottle_and(level, ["pack", "case", "0"])
    save_within(1ms, (it, tx) => it.designs.add(tx, it.catalog, "new", added))
    save_within(1ms, (it, _) => it.designs.remove("1"))
    save_within(1ms, (it, tx) => { _ = it.catalog.register(tx, bottle, "Flask") })
  }
}
