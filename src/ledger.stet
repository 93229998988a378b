// The reports of what was shipped in a period. As with assemblies, the tables are private, a read
// takes a Designer, and a rule refuses anyone else's change.
import error
import json { Json }
import time { Date }
import server/saved_state { Tx }
import server/store
import ./access { Designer }
import ./catalog { Catalog }
import ./designs { AssemblyLine, Designs, Level, unknown_assembly }
import ./names { Code, ComponentId, Title }
import ./paging { Paging }
import ./summaries { Summary }

pub data Pin is Json { supplier: Code, code: Code, revision: Int }

pub fn Pin.id(self) -> ComponentId { ComponentId { supplier: @supplier, code: @code } }

pub type Shipments = List<AssemblyLine> where 1 <= it.size <= 2000, "must have 1 to 2,000 lines"

pub type Pins = List<Pin> where it.size <= 2000, "must have at most 2,000 lines"

// What a designer writes. Its days say which period it's for, and affect no figure.
pub data Draft {
  name: Title,
  first_day: Date,
  last_day: Date,
  shipments: Shipments,
  pins: Pins = [],
} where first_day <= last_day, "must not have its last_day before its first_day"

pub Draft is Json

// The name and level that a shipment's assembly had when its report was filed.
pub data ShipmentLabel { name: Title, level: Level }

// `labels` has one for each shipment, in order. It's empty if the build that filed it kept none.
pub data Filing { at: Moment, by: Text, labels: List<ShipmentLabel> = [] }

// `filing` is none while it's a draft.
pub data Report { contents: Draft, filing: Filing? = none }

// Finds a draft by the id of any assembly that it ships. A filed report holds nothing up.
pub data Shippers { of: store.Index<Text> }

spec fn Report.holds_up(self, assembly: Str) -> Bool {
  @filing is none and any line in @contents.shipments { line.id == assembly }
}

pub Shippers is store.Indexes<Text, Report> {
  fn add_keys(edit self, _id: Text, report: Report) {
    claim every key: Text { @of.has(key) == (old @of.has(key) or report.holds_up(key)) }

    if report.filing is not none { return }
    for line in report.contents.shipments { @of.add(line.id) }
  }
}

// A report has a row in `totals` once it's filed. Those are large and never go, so they're on disk.
pub type Ledger {
  reports: store.Table<Text, Report, store.InMemory, Shippers> = store.Table(),
  totals: store.Table<Text, Frozen<Summary>, store.OnDisk> = store.Table(),
}

pub Ledger is store.Tables

pub fn Ledger.new() -> Ledger { Ledger {} }

pub spec fn Ledger.row(self, id: Str) -> Report? { @reports.row(id) }

pub spec fn Ledger.totals_row(self, id: Str) -> Frozen<Summary>? { @totals.row(id) }

// Whether all that it ships and pins exists, and no component is pinned twice.
pub spec fn Draft.makes_sense(self, designs: Designs, catalog: Catalog) -> Bool {
  (every line in @shipments { designs.row(line.id) is not none })
    and every pin in @pins {
      catalog.revision_exists(pin.supplier, pin.code, pin.revision)
    }
    and @pins.all_distinct(pin => (pin.supplier, pin.code))
}

// Rule 6 of NOTES.md, for drafts.
pub spec fn Ledger.makes_sense(self, designs: Designs, catalog: Catalog) -> Bool {
  every id: Text {
    if @row(id) is some(report) and report.filing is none {
      report.contents.makes_sense(designs, catalog)
    }
  }
}

pub fn Ledger.find(self, _: Designer, id: Str) -> Report? { @reports.get(id) }

pub fn Ledger.filed_totals(self, _: Designer, id: Str) -> Frozen<Summary>? { @totals.get(id) }

// A page ends early once its items are large, so `to_item` should keep only what's to be shown.
pub fn Ledger.list<Item: Owned>(
  self,
  _: Designer,
  paging: Paging,
  to_item: fn(Str, Report) -> Item,
) -> store.Page<Item> {
  @reports.all().page<Item>(paging.from, paging.limit, (id, row) => to_item(id, row))
}

fn check_repeats(pins: [Pin]) {
  claim succeeds == pins.all_distinct(pin => (pin.supplier, pin.code))

  var pinned = Set<(Text, Text)>()
  for at, pin in pins {
    if not pinned.add(pin.id().key()) {
      fail error.with_field(error.bad_request("is pinned twice"), "pins[{at}]")
    }
  }
}

// Fails with an error that names the first line that the draft can't have.
fn Draft.check_lines(self, tx: Tx, designs: Designs, catalog: Catalog) {
  claim if succeeds { @makes_sense(designs, catalog) }
  claim if tx.role == access.designer_role and @makes_sense(designs, catalog) { succeeds }

  check_repeats(@pins)
  for at, line in @shipments {
    if not designs.has(tx, line.id) { fail unknown_assembly("shipments[{at}]") }
  }

  for at, pin in @pins {
    if not catalog.can_pin(tx, pin.id(), pin.revision) {
      unknown = error.new(422, "isn't a revision of a component", code: "unknown_revision")
      fail error.with_field(unknown, "pins[{at}]")
    }
  }
}

pub fn Ledger.add(edit self, tx: Tx, designs: Designs, catalog: Catalog, id: Str, draft: Draft) {
  claim if tx.role == access.designer_role { succeeds == draft.makes_sense(designs, catalog) }
  claim if succeeds {
    @row(id) == Report { contents: draft } and @reports.differs_only_at(old @reports, id)
  }

  draft.check_lines(tx, designs, catalog)
  @reports.insert(id, Report { contents: draft })
}

pub spec fn Ledger.is_draft(self, id: Str) -> Bool {
  @row(id) is some(report) and report.filing is none
}

// Fails if there's no such report, or it has been filed.
pub fn Ledger.find_draft(self, _: Designer, id: Str) -> Draft { @draft(id) }

fn Ledger.draft(self, id: Str) -> Draft {
  report = error.found(@reports.get(id))
  if report.filing is not none {
    fail error.conflict("this report has been filed", code: "already_filed")
  }

  report.contents
}

pub fn Ledger.replace(
  edit self,
  tx: Tx,
  designs: Designs,
  catalog: Catalog,
  id: Str,
  draft: Draft,
) {
  claim if tx.role == access.designer_role {
    succeeds == ((old self).is_draft(id) and draft.makes_sense(designs, catalog))
  }

  claim if succeeds {
    @row(id) == Report { contents: draft } and @reports.differs_only_at(old @reports, id)
  }

  _ = @draft(id)
  draft.check_lines(tx, designs, catalog)
  @reports.put(id, Report { contents: draft })
}

pub fn Ledger.remove(edit self, id: Str) {
  claim succeeds == (old self).is_draft(id)
  claim if succeeds {
    @row(id) is none and @reports.differs_only_at(old @reports, id)
  }

  _ = @draft(id)
  @reports.remove(id)
}

pub spec fn Draft.has_labels(self, labels: [ShipmentLabel], designs: Designs) -> Bool {
  labels.size == @shipments.size and every at, line in @shipments {
    designs.row(line.id) is some(assembly)
      and labels[at].name == assembly.name
      and labels[at].level == assembly.level
  }
}

fn Draft.labels(self, designer: Designer, designs: Designs) -> List<ShipmentLabel> {
  claim @has_labels(result, designs)

  @shipments.map(line => {
    assembly = designs.find(designer, line.id) else panic("all that a draft ships exists")
    ShipmentLabel { name: assembly.name, level: assembly.level }
  })
}

// This refuses nothing, since each caller has to prove that it may file the draft.
pub fn Ledger.file(
  edit self,
  tx: Tx,
  designer: Designer,
  designs: Designs,
  id: Str,
  take contents: Draft,
  totals: Frozen<Summary>,
) -> Report {
  proved require @is_draft(id), @row(id)?.contents == contents, totals.complete
  claim @row(id) == result
    and result.contents == (old self).row(id)?.contents
    and result.filing is some(filing)
    and filing.at == tx.now
    and filing.by == tx.user_id
    and result.contents.has_labels(filing.labels, designs)
    and @totals_row(id) == totals
    and @reports.differs_only_at(old @reports, id)
    and @totals.differs_only_at(old @totals, id)

  labels = contents.labels(designer, designs)
  report = Report { contents, filing: Filing { at: tx.now, by: tx.user_id, labels } }
  @reports.put(id, report)
  @totals.insert(id, totals)
  report
}

// Whether a draft ships the assembly itself.
pub fn Ledger.ships(self, _: Tx, assembly: Str) -> Bool {
  claim result == any id: Text { @row(id) is some(report) and report.holds_up(assembly) }

  @reports.count_by(it => it.of, assembly) > 0
}

// `State.rules` asks each of these about every change.

pub fn filed_are_fixed(before: Ledger, after: Ledger) -> Bool {
  after.reports.all_old_rows(before.reports, report => report.filing is none)
    and after.totals.all_old_rows(before.totals, _ => false)
}

pub fn filed_are_complete(before: Ledger, after: Ledger) -> Bool {
  after.reports.all_changes(
    before.reports,
    (id, _, now) => now?.filing is none or after.totals.has(id),
  )
    and after.totals.all_changes(before.totals, (id, _, now) => {
      now is some(totals) and totals.complete and after.reports.get(id)?.filing is not none
    })
}

pub fn check_rules(
  before: Ledger,
  after: Ledger,
  old_designs: Designs,
  designs: Designs,
  catalog: Catalog,
  edit tx: Tx,
) {
  reports = after.reports

  by_designer = reports.all_changes(before.reports, (_, _, _) => tx.role == access.designer_role)
  tx.guard_rule("only a designer changes a report", by_designer)

  lines_exist = reports.all_changes(before.reports, (_, _, now) => {
    Report { contents, filing } = now else return true
    filing is not none
      or (contents.shipments.all(line => designs.has(tx, line.id))
        and contents.pins.all(pin => catalog.can_pin(tx, pin.id(), pin.revision)))
  })

  tx.guard_rule("all that a draft ships or pins exists", lines_exist)

  shipped_stay = designs.all_removed(old_designs, id => not after.ships(tx, id))
  tx.guard_rule("an assembly that a draft ships stays", shipped_stay)
}
