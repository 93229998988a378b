// Compares the server with a plain model, which lists an assembly's pieces one by one. The model
// calls none of the server's code.
import server/scenarios { Reply, kill, start }
import ./helpers { add_assembly, design, put_component, put_declaration, signed_in, with_server }

type Slot = Int where 0 <= it < 4
type Few = Int where 1 <= it <= 3
type Stuff = pet | glass
type Weight = Int where 1 <= it <= 50
type Share = Int where 0 <= it <= 100
type Thing = part(Slot) | pack(Slot)
type Contents = List<(Thing, Few)> where 1 <= it.size <= 3

data Layer { stuff: Stuff, grams: Weight, percent: Share }
type Action = declare(Slot, Layer, Bool) | fill(Slot, Contents) | crash
type Actions = List<Action> where it.size <= 14

const parts: List<Text> = ["acme/a", "acme/b", "bolt/a", "bolt/b"]

type Model { declared: Map<Int, List<Layer>> = Map(), packs: List<Contents> }

fn Model.pieces(self, thing: Thing) -> List<Int> {
  var pieces = List<Int>()
  match thing {
    :part(slot) => pieces.push(slot)
    :pack(slot) => for (inner, quantity) in @packs[slot] {
      for _ in 0..quantity { pieces.append(@pieces(inner)) }
    }
  }

  pieces
}

fn Model.reaches(self, thing: Thing, target: Slot) -> Bool {
  thing is :pack(slot)
    and (slot == target or @packs[slot].any(((inner, _)) => @reaches(inner, target)))
}

type Hundredths = Decimal(2)

fn expect_figures(reply: Reply, path: Str, layers: [Layer]) {
  grams = layers.sum(layer => Int(layer.grams))
  centigrams = layers.sum(layer => layer.grams * layer.percent)
  expect reply.text_at("{path}.grams") == "{grams}"
  expect Hundredths.read(reply.text_at("{path}.recycled_grams")) == Hundredths.units(centigrams)
  if grams > 0 {
    rounded = Hundredths.units((200 * centigrams + grams) / (2 * grams))
    expect reply.text_at("{path}.recycled_percent") == "{rounded}"
  }
}

fn expect_report(reply: Reply, model: Model, slot: Slot) {
  pieces = model.pieces(:pack(slot))
  missing = Set.of(pieces.filter(piece => not model.declared.has(piece))).keys().sorted()
  expect reply.json_at("complete") == "{missing.is_empty()}"
  expect reply.int_at("missing.size") == missing.size
  for at, part in missing {
    expect reply.text_at("missing.{at}.count") == "{pieces.count(piece => piece == part)}"
  }

  (shown, absent) = if missing.is_empty() {
    ("total", "declared_so_far")
  } else {
    ("declared_so_far", "total")
  }

  expect reply.json_at(absent) == "null"
  layers = pieces.flat_map(piece => model.declared.get(piece) else [])
  expect_figures(reply, shown, layers)

  present = [Stuff.glass, :pet].filter(stuff => layers.any(layer => layer.stuff == stuff))
  expect reply.int_at("{shown}.materials.size") == present.size
  for at, stuff in present {
    expect reply.text_at("{shown}.materials.{at}.material") == stuff.name
    expect_figures(reply, "{shown}.materials.{at}", layers.filter(layer => layer.stuff == stuff))
  }
}

test "totals agree with counting every piece" (actions: Actions) with scenarios {
  with_server(() => {
    dana = signed_in("dana")
    for part in parts { _ = put_component(dana, part) }
    ids = parts.map(part => add_assembly(dana, "pack", [(part, 1)]))
    var model = Model {
      packs: [[(:part(0), 1)], [(:part(1), 1)], [(:part(2), 1)], [(:part(3), 1)]],
    }

    for action in actions {
      match action {
        :declare(slot, layer, has_both) => {
          var layers: List<Layer> = [layer]
          if has_both {
            layers.push(Layer {
              stuff: if layer.stuff is :pet { :glass } else { :pet },
              grams: 7,
              percent: 13,
            })
          }

          rows = layers.map(it => "{it.stuff.name} {it.grams} {it.percent}")
          supplier = signed_in(parts[slot].cut('/').0)
          expect put_declaration(supplier, parts[slot], rows.map(row => row[..])).status() == 200
          model.declared[slot] = layers
        }
        :fill(slot, contents) => {
          lines = contents.map(((thing, quantity)) => match thing {
            :part(at) => (copy parts[at], Int(quantity))
            :pack(at) => (copy ids[at], Int(quantity))
          })

          is_cycle = contents.any(((thing, _)) => model.reaches(thing, slot))
          status = dana.put("/assemblies/{ids[slot]}", design("pack", lines)).status()
          expect status == if is_cycle { 409 } else { 200 }
          if not is_cycle { model.packs[slot] = contents }
        }
        :crash => {
          kill()
          start([])
        }
      }

      for slot in 0..4 {
        expect_report(dana.get("/assemblies/{ids[slot]}/totals"), model, slot)
      }
    }
  })
}
