// What the scenes share. They run the real server on a simulated network, disk and clock.
import json
import server/scenarios { Reply, TestClient, as_user }
import ./main

fn token_of(name: Str) -> Text { "{name}-0123456789abcdef" }

pub fn token_list(names: [Str]) -> Text { names.map(name => "{name}:{token_of(name)}").join(",") }

// Dana and Eli are the designers. Avocet and Bittern are the access test's suppliers.
pub fn with_server(scene: fn()) {
  settings: List<Text> = [
    "SUPPLIER_TOKENS={token_list(["acme", "acme2", "bolt", "avocet", "bittern"])}",
    "DESIGNER_TOKENS={token_list(["dana", "eli"])}",
  ]

  scenarios.run(main.main, settings: settings, scene)
}

pub fn signed_in(name: Str) -> TestClient {
  as_user(name).with_header("authorization", "Bearer {token_of(name)}")
}

// `id` is a supplier and a code, as in "acme/bottle".
pub fn put_component(client: TestClient, id: Str, name: Str = "A part") -> Reply {
  client.put("/components/{id}", json.object().put("name", name).finish())
}

// Each row is a material, its grams and its recycled percentage, as in "PET film 20.5 30".
pub fn put_declaration(client: TestClient, id: Str, rows: [Str]) -> Reply {
  materials = rows.map(row => {
    (rest, some(percent)) = row.cut_last(' ') else panic("a row ends with a percentage")
    (name, some(grams)) = rest.cut_last(' ') else panic("a row has grams after its name")
    "\{\"material\":{json.quote(name)},\"grams\":{grams},\"recycled_percent\":{percent}}"
  })

  client.put("/components/{id}/declaration", "\{\"materials\":[{materials.join(",")}]}")
}

// Returns an assembly's JSON. Each line has a quantity, after a component's "supplier/code" or an
// assembly's id.
pub fn design(level: Str, lines: [(Text, Int)], name: Str? = none) -> Text {
  var components = List<Text>(), assemblies = List<Text>()
  for (id, quantity) in lines {
    line = json.object().put("quantity", quantity)
    if id.cut('/') is (supplier, some(code)) {
      components.push(line.put("supplier", supplier).put("code", code).finish())
    } else {
      assemblies.push(line.put("id", id).finish())
    }
  }

  lists = "\"components\":[{components.join(",")}],\"assemblies\":[{assemblies.join(",")}]"
  "\{\"name\":{json.quote(name else "A {level}")},\"level\":\"{level}\",{lists}}"
}

// Returns the new assembly's id.
pub fn add_assembly(client: TestClient, level: Str, lines: [(Text, Int)]) -> Text {
  client.post("/assemblies", design(level, lines)).text_at("id")
}

// `id`'s own supplier registers and declares it.
pub fn declare(id: Str, rows: [Str]) {
  supplier = signed_in(id.cut('/').0)
  _ = put_component(supplier, id)
  expect put_declaration(supplier, id, rows).status() == 200
}

pub fn figures_at(reply: Reply, path: Str) -> Text {
  ["grams", "recycled_grams", "recycled_percent"].map(f => reply.text_at("{path}.{f}")).join(" ")
}

// Returns the JSON of a draft for 2026. A pin has a revision, after a component's "supplier/code".
pub fn draft(shipments: [(Text, Int)], pins: [(Text, Int)] = []) -> Text {
  shipped = shipments.map(((id, n)) => json.object().put("id", id).put("quantity", n).finish())
  pinned = pins.map(((id, revision)) => {
    (supplier, some(code)) = id.cut('/') else panic("a pin has a supplier and a code")
    json.object().put("supplier", supplier).put("code", code).put("revision", revision).finish()
  })

  heading = `"name":"A year","first_day":"2026-01-01","last_day":"2026-12-31"`
  "\{{heading},\"shipments\":[{shipped.join(",")}],\"pins\":[{pinned.join(",")}]}"
}

// Returns the new report's path.
pub fn add_report(client: TestClient, body: Str) -> Text {
  "/reports/{client.post("/reports", body).text_at("id")}"
}

// `path` is an assembly's or a report's.
pub fn totals_of(path: Str) -> Reply { signed_in("dana").get("{path}/totals") }

// Returns a reply's status and the code of its error, as in "409 in_use".
pub fn refusal(reply: Reply) -> Text { "{reply.status()} {reply.text_at("error")}" }

// The same, with the field at fault, as in "422 unknown_assembly at shipments[0]".
pub fn refusal_at(reply: Reply) -> Text { "{refusal(reply)} at {reply.text_at("field")}" }

// Follows a list to its end, with each cursor put in the URL as it is.
pub fn pages_of(client: TestClient, path: Str, limit: Int) -> List<Reply> {
  var pages = List<Reply>(), cursor = ""
  loop {
    page = client.get("{path}?limit={limit}&from={cursor}")
    pages.push(page)
    if page.json_at("next") == "null" { return pages }
    cursor = page.text_at("next")
  }
}

pub fn fingerprint_now(report: Str) -> Text { totals_of(report).text_at("fingerprint") }

pub fn file_with(report: Str, fingerprint: Str) -> Reply {
  signed_in("dana").post("{report}/file?fingerprint={fingerprint}", "")
}
