// The goods that most tests of reports ship.
import ./helpers { add_assembly, add_report, declare, design, draft, put_component, signed_in }

pub data Goods { pack: Text, case: Text, pallet: Text }

// Everything is declared but the pallet's base.
pub fn set_up() -> Goods {
  dana = signed_in("dana")
  declare("acme/bottle", ["PET 20.5 30"])
  declare("bolt/cap", ["HDPE 2 0"])
  declare("bolt/film", ["LDPE 10 50"])
  declare("bolt/tray", ["board 95 80"])
  _ = put_component(signed_in("bolt"), "bolt/base")
  pack = add_assembly(dana, "pack", [("acme/bottle", 6), ("bolt/cap", 6), ("bolt/film", 1)])
  case = add_assembly(dana, "case", [(pack, 4), ("bolt/tray", 1)])
  pallet = add_assembly(dana, "pallet", [(case, 50), ("bolt/base", 1), ("bolt/film", 30)])
  Goods { pack, case, pallet }
}

pub fn Goods.year(self, pins: [(Text, Int)] = []) -> Text {
  draft([(@pallet, 10), (@case, 3), (@pack, 2), (@pack, 3)], pins)
}

// `pack` is an id, and `report` is a path.
pub data Pouch { pack: Text, report: Text }

// A pack of one film, and a draft that ships one such pack.
pub fn set_up_pouch() -> Pouch {
  dana = signed_in("dana")
  declare("bolt/film", ["LDPE 10 0"])
  pack = dana.post("/assemblies", design("pack", [("bolt/film", 1)], "Pouch")).text_at("id")
  Pouch { pack, report: add_report(dana, draft([(pack, 1)])) }
}
