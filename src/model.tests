// Compares the server with a plain model, which lists an assembly's pieces one by one. The model
// calls none of the server's code.
import decimal
import json
import server/scenarios { Reply, kill, start }
import ./helpers {
  add_assembly, design, draft, put_component, put_declaration, signed_in, totals_of, with_server,
}

type Slot = Int where 0 <= it < 4
type Few = Int where 1 <= it <= 3
type Stuff = glass | paper | pet
type Thing = part(Slot) | assembly(Slot)
type Contents = List<(Thing, Few)> where 1 <= it.size <= 3

// These are every weight and share that NOTES.md allows, to the last place.
type Micrograms = Int where 1 <= it <= 10_000_000_000_000
type Millionths = Int where 0 <= it <= 1_000_000

data Layer { stuff: Stuff, micrograms: Micrograms, share: Millionths }
type Layers = List<Layer> where 1 <= it.size <= 3
type Shipments = List<(Slot, Few)> where 1 <= it.size <= 3

// `pins` has the revision that's pinned, for each part.
data Plan { shipments: Shipments, pins: [Few?; 4] }

type Action =
  | declare(Slot, Layers)
  | fill(Slot, Contents)
  | recreate(Slot)
  | crash
  | ship(Plan)
  | check
  | file

type Actions = List<Action> where it.size <= 20

const parts: List<Text> = ["acme/a", "acme/b", "bolt/a", "bolt/b"]
const level_order: List<Text> = ["pack", "case", "pallet"]

// What a designer can see of a draft. `totals` is their JSON, without the fingerprint.
data View { report: Text, totals: Text, fingerprint: Text }

fn view_of(path: Str) -> View {
  totals = totals_of(path)
  fingerprint = totals.text_at("fingerprint")
  expect fingerprint.percent_encode() == fingerprint
  report = signed_in("dana").get(path).body
  View { report, totals: totals.body.replace(fingerprint, ""), fingerprint }
}

fn View.reads_as(self, other: View) -> Bool { @report == other.report and @totals == other.totals }

// There are four assemblies, and `levels`, `ids`, `contents` and `names` have an item for each.
type Model {
  levels: List<Text>,
  ids: List<Text>,
  contents: List<Contents>,
  names: List<Text>,
  declared: Map<Int, List<Layer>> = Map(),
  revisions: Map<Int, Int> = Map(),
  history: Map<(Int, Int), List<Layer>> = Map(),
  draft: (Text, Plan)? = none,     // with its path
  checked: View? = none,           // what a designer last looked at, and will file with
  views: Set<View> = Set(),        // every way that a draft has read
  filed: Map<Text, Text> = Map(),  // how each one and its totals first read, by their paths
}

fn Model.pieces(self, thing: Thing) -> List<Int> {
  var pieces = List<Int>()
  match thing {
    :part(slot) => pieces.push(slot)
    :assembly(slot) => for (inner, quantity) in @contents[slot] {
      for _ in 0..quantity { pieces.append(@pieces(inner)) }
    }
  }

  pieces
}

// The pieces in an assembly that are directly listed by one of this level.
fn Model.pieces_at(self, slot: Slot, level: Str) -> List<Int> {
  var pieces = List<Int>()
  for (thing, quantity) in @contents[slot] {
    for _ in 0..quantity {
      match thing {
        :part(part) => if @levels[slot] == level { pieces.push(part) }
        :assembly(inner) => pieces.append(@pieces_at(inner, level))
      }
    }
  }

  pieces
}

// Returns the model as if each pinned revision were the latest, or none if one doesn't exist.
fn Model.pinned(self, plan: Plan) -> Model? {
  var pinned = copy self
  for part, pin in plan.pins {
    revision = pin else continue
    pinned.declared[part] = try @history.get((part, revision))
    pinned.revisions[part] = revision
  }

  pinned
}

fn Model.reaches(self, thing: Thing, target: Slot) -> Bool {
  thing is :assembly(slot)
    and (slot == target or @contents[slot].any(((inner, _)) => @reaches(inner, target)))
}

fn expect_figures(reply: Reply, path: Str, layers: [Layer]) {
  var weight = i128(0), recycled = i128(0)  // in picograms
  for layer in layers {
    weight += i128(layer.micrograms) * 1_000_000
    recycled += i128(layer.micrograms) * i128(layer.share)
  }

  expect reply.text_at("{path}.grams") == decimal.text(weight, 12).without_trailing_zeros()
  expect reply.text_at("{path}.recycled_grams")
    == decimal.text(recycled, 12).without_trailing_zeros()
  if weight > 0 {
    rounded = (20_000 * recycled + weight) / (2 * weight)
    expect reply.text_at("{path}.recycled_percent") == decimal.text(rounded, 2)
  } else {
    expect reply.json_at("{path}.recycled_percent") == "null"
  }
}

fn expect_uses(reply: Reply, path: Str, model: Model, pieces: [Int]) {
  used = Set.of(pieces).keys().sorted()
  expect reply.int_at("{path}.size") == used.size
  for at, part in used {
    use = "{path}.{at}"
    expect reply.text_at("{use}.supplier") + "/" + reply.text_at("{use}.code") == parts[part]
    expect reply.text_at("{use}.count") == "{pieces.count(piece => piece == part)}"
    expect reply.json_at("{use}.revision")
      == (model.revisions.get(part).map(n => "{n}") else "null")
  }
}

fn expect_summary(reply: Reply, model: Model, pieces: [Int]) {
  missing = pieces.filter(piece => not model.declared.has(piece))
  expect reply.json_at("complete") == "{missing.is_empty()}"
  expect_uses(reply, "missing", model, missing)
  expect_uses(reply, "components", model, pieces)

  (shown, absent) = if missing.is_empty() {
    ("total", "declared_so_far")
  } else {
    ("declared_so_far", "total")
  }

  expect reply.json_at(absent) == "null"
  expect_breakdown(reply, shown, model, pieces)
}

fn expect_breakdown(reply: Reply, shown: Str, model: Model, pieces: [Int]) {
  layers = pieces.flat_map(piece => model.declared.get(piece) else [])
  expect_figures(reply, shown, layers)

  present = Stuff.all.filter(stuff => layers.any(layer => layer.stuff == stuff))
  expect reply.int_at("{shown}.materials.size") == present.size
  for at, stuff in present {
    expect reply.text_at("{shown}.materials.{at}.material") == stuff.name
    expect_figures(reply, "{shown}.materials.{at}", layers.filter(layer => layer.stuff == stuff))
  }
}

// Lists each assembly once for every one of it that's shipped.
fn Plan.shipped(self) -> List<Slot> {
  @shipments.flat_map(((slot, quantity)) => List.filled(quantity, slot))
}

fn Plan.pieces(self, model: Model) -> List<Int> {
  @shipped().flat_map(slot => model.pieces(:assembly(slot)))
}

fn expect_report(reply: Reply, model: Model, plan: Plan) {
  pinned = model.pinned(plan) else panic("a draft's pins exist")
  expect_summary(reply, pinned, plan.pieces(model))

  shown = if reply.json_at("complete") == "true" { "total" } else { "declared_so_far" }
  expect reply.int_at("{shown}.levels.size") == 3
  for at, level in level_order {
    expect reply.text_at("{shown}.levels.{at}.level") == level
    pieces = plan.shipped().flat_map(slot => model.pieces_at(slot, level))
    expect_breakdown(reply, "{shown}.levels.{at}", pinned, pieces)
  }
}

fn expect_shipments(reply: Reply, model: Model, plan: Plan) {
  is_filed = reply.text_at("status") == "filed"
  expect reply.int_at("shipments.size") == plan.shipments.size
  for at, (slot, quantity) in plan.shipments {
    line = json.object().put("id", model.ids[slot]).put("quantity", Int(quantity))
    shown = if is_filed {
      line.put("name", model.names[slot]).put("level", model.levels[slot])
    } else {
      line
    }

    expect reply.json_at("shipments.{at}") == shown.finish()
  }
}

// Each action is done to both the server and the model, and its reply is checked.

// Replaces the draft, or adds one if there's none.
fn ship(edit model: Model, plan: Plan) {
  var pins = List<(Text, Int)>()
  for part, pin in plan.pins { pins.push((parts[part], pin else continue)) }
  shipments = plan.shipments.map(((slot, quantity)) => (copy model.ids[slot], Int(quantity)))
  body = draft(shipments, pins)
  dana = signed_in("dana")
  reply = if model.draft is some((path, _)) {
    dana.put(path, body)
  } else {
    dana.post("/reports", body)
  }

  if model.pinned(plan) is none {
    expect reply.text_at("error") == "unknown_revision"
  } else {
    model.draft = ("/reports/{reply.text_at("id")}", plan)
  }
}

fn file(edit model: Model) {
  (path, plan) = model.draft else return
  (now, checked) = (view_of(path), model.checked.take())
  query = checked.map(view => "?fingerprint={view.fingerprint}") else ""
  reply = signed_in("eli").post("{path}/file{query}", "")
  if plan.pieces(model).any(piece => not model.declared.has(piece)) {
    expect reply.text_at("error") == "incomplete"
    return
  }

  if checked is some(view) and not view.reads_as(now) {
    expect reply.text_at("error") == "changed" and view_of(path) == now
    return
  }

  expect reply.status() == 200
  expect_shipments(reply, model, plan)
  totals = totals_of(path)
  expect_report(totals, model, plan)
  model.filed[path] = reply.body
  model.filed["{path}/totals"] = totals.body
  model.draft = none
}

fn declare(edit model: Model, slot: Slot, drawn: Layers) {
  var layers = drawn.sorted_by(layer => Int(layer.stuff))
  layers.dedup_by(layer => Int(layer.stuff))
  rows = layers.map(it => {
    "{it.stuff.name} {decimal.text(it.micrograms, 6)} {decimal.text(it.share, 4)}"
  })

  if model.declared.get(slot) != layers { model.revisions.increment(slot) }
  model.declared[slot] = layers
  model.history[(slot, model.revisions.get(slot) else panic("it's declared"))] = layers
  supplier = signed_in(parts[slot].cut('/').0)
  reply = put_declaration(supplier, parts[slot], rows.map(row => row[..]))
  expect reply.status() == 200 and reply.int_at("revision") == model.revisions.get(slot)
}

fn rank(level: Str) -> Int { level_order.find(level) else panic("it's a level") }

fn fill(edit model: Model, slot: Slot, contents: Contents, name: Str) {
  level = model.levels[slot]
  lines = contents.map(((thing, quantity)) => match thing {
    :part(at) => (copy parts[at], Int(quantity))
    :assembly(at) => (copy model.ids[at], Int(quantity))
  })

  is_too_high =
    contents.any(((thing, _)) => thing is :assembly(at) and rank(model.levels[at]) > rank(level))
  is_cycle = contents.any(((thing, _)) => model.reaches(thing, slot))
  reply = signed_in("dana").put("/assemblies/{model.ids[slot]}", design(level, lines, name))
  expect reply.status() == if is_too_high { 422 } else if is_cycle { 409 } else { 200 }
  if reply.status() == 200 {
    model.contents[slot] = contents
    model.names[slot] = name
  }
}

// Deletes the assembly if it can, and adds another as it was at first.
fn recreate(edit model: Model, slot: Slot) {
  dana = signed_in("dana")
  is_held = model.contents.any(lines => lines.any(((thing, _)) => thing == :assembly(slot)))
    or (model.draft is some((_, plan)) and plan.shipped().has(slot))
  expect dana.delete("/assemblies/{model.ids[slot]}").status() == if is_held { 409 } else { 204 }
  if is_held { return }

  model.ids[slot] = add_assembly(dana, model.levels[slot], [(parts[slot], 1)])
  model.contents[slot] = [(:part(slot), 1)]
  model.names[slot] = "A {model.levels[slot]}"
}

fn carry_out(edit model: Model, action: Action, step: Int) {
  match action {
    :declare(slot, layers) => declare(edit model, slot, layers)
    :fill(slot, contents) => fill(edit model, slot, contents, "Design {step}")
    :recreate(slot) => recreate(edit model, slot)
    :ship(plan) => ship(edit model, plan)
    :check => model.checked = model.draft.map(((path, _)) => view_of(path))
    :file => file(edit model)
    :crash => {
      kill()
      start([])
    }
  }
}

// Registers the parts, and adds an assembly of each level that holds one of its own part.
fn set_up(levels: [Str]) -> Model {
  dana = signed_in("dana")
  for part in parts { _ = put_component(dana, part) }
  Model {
    levels: levels.map(level => "{level}"),
    ids: List.filled_by(4, slot => add_assembly(dana, levels[slot], [(parts[slot], 1)])),
    contents: [[(:part(0), 1)], [(:part(1), 1)], [(:part(2), 1)], [(:part(3), 1)]],
    names: levels.map(level => "A {level}"),
  }
}

// Compares the model with the server's every total and report.
fn expect_agreement(model: Model) {
  dana = signed_in("dana")
  for slot in 0..4 {
    totals = totals_of("/assemblies/{model.ids[slot]}")
    expect_summary(totals, model, model.pieces(:assembly(slot)))
  }

  if model.draft is some((path, plan)) {
    expect_shipments(dana.get(path), model, plan)
    expect_report(totals_of(path), model, plan)
  }

  for path, body in model.filed { expect dana.get(path).body == body }
}

// The draft has an earlier view's fingerprint just when it reads as that view did.
fn compare_fingerprints(edit model: Model) {
  (path, _) = model.draft else return
  now = view_of(path)
  expect model.views.all(view => (view.fingerprint == now.fingerprint) == view.reads_as(now))
  model.views.add(now)
}

fn run(levels: [Str], actions: [Action]) {
  var model = set_up(levels)
  for step, action in actions {
    carry_out(edit model, action, step)
    expect_agreement(model)
    compare_fingerprints(edit model)
  }
}

test "totals agree with counting every piece, in packs of packs" (actions: Actions) with scenarios {
  with_server(() => run(["pack", "pack", "pack", "pack"], actions))
}

test "totals agree with counting every piece, in cases and pallets" (actions: Actions)
    with scenarios {
  with_server(() => run(["pack", "case", "case", "pallet"], actions))
}

// Drawn actions seldom fill every level, or give each of its components a declaration.
test "totals agree with counting every piece, on a full pallet" with scenarios {
  least = Layer { stuff: :paper, micrograms: 1, share: 1 }
  most = Layer { stuff: :pet, micrograms: 10_000_000_000_000, share: 999_999 }
  half = Layer { stuff: :glass, micrograms: 20_500_001, share: 1250 }  // 0.125%
  actions: Actions = [
    :fill(0, [(:part(0), 3), (:part(1), 2)]),
    :fill(1, [(:assembly(0), 3), (:part(2), 1)]),
    :fill(2, [(:assembly(1), 2), (:assembly(0), 1)]),
    :fill(3, [(:assembly(2), 3), (:assembly(0), 2), (:part(3), 1)]),
    :declare(0, [least, most]),
    :declare(1, [half]),
    :declare(2, [most]),
    :crash,
    :declare(3, [least]),
    :declare(0, [half, least]),
    :recreate(2),
    :recreate(3),
  ]

  with_server(() => run(["pack", "case", "case", "pallet"], actions))
}

// Nor do they often pin an old revision, or get as far as filing.
test "reports agree with counting every piece, before and after they're filed" with scenarios {
  thin = Layer { stuff: :pet, micrograms: 1, share: 999_999 }
  thick = Layer { stuff: :glass, micrograms: 20_500_001, share: 1250 }
  actions: Actions = [
    :fill(0, [(:part(0), 3), (:part(1), 2)]),
    :fill(1, [(:assembly(0), 3), (:part(0), 1)]),
    :fill(2, [(:assembly(1), 2), (:part(2), 1)]),
    :fill(3, [(:assembly(2), 3), (:assembly(0), 2), (:part(0), 2)]),
    :declare(0, [thin]),
    :declare(0, [thick]),
    :ship(Plan { shipments: [(3, 2), (1, 1), (3, 1)], pins: [1, none, none, none] }),
    :file,
    :declare(1, [thin, thick]),
    :declare(2, [thick]),
    :recreate(3),
    :file,
    :ship(Plan { shipments: [(2, 3)], pins: [2, 1, none, none] }),
    :declare(1, [thin]),
    :recreate(3),
    :fill(1, [(:part(1), 1)]),
    :file,
    :crash,
  ]

  with_server(() => run(["pack", "case", "case", "pallet"], actions))
}

// Nor do they often file after a check. Each of these comes between the two.
test "a checked draft is filed just when it and its totals still read the same" with scenarios {
  thin = Layer { stuff: :pet, micrograms: 1, share: 0 }
  unpinned: [Few?; 4] = [none, none, none, none]
  meanwhile = each<Action>(
    :crash,
    :declare(0, [thin]),
    :declare(0, [Layer { ..thin, share: 1 }]),
    :declare(1, [thin]),
    :fill(0, [(:part(0), 2)]),  // only its name changes
    :fill(0, [(:part(0), 3)]),
    :fill(1, [(:part(0), 2)]),  // the same pieces, at another level
    :ship(Plan { shipments: [(1, 2)], pins: unpinned }),
    :ship(Plan { shipments: [(1, 1), (1, 1)], pins: unpinned }),  // the same totals
    :ship(Plan { shipments: [(1, 2)], pins: [1, none, none, none] }),
  )

  actions: Actions = [
    :declare(0, [thin]),
    :fill(0, [(:part(0), 2)]),
    :fill(1, [(:assembly(0), 1)]),
    :ship(Plan { shipments: [(1, 2)], pins: unpinned }),
    :check,
    meanwhile,
    :file,
    :file,
    :ship(Plan { shipments: [(1, 2)], pins: unpinned }),
  ]

  with_server(() => run(["pack", "case", "case", "pallet"], actions))
}
