// How a report is shown.
import format { Flat }
import json { Json }
import time { Date }
import ./designs { Level }
import ./ledger { Pins, Report }

pub type Status = draft | filed

// What the list shows of a report, and what its other replies begin with.
pub data Heading {
  id: Text,
  name: Text,
  first_day: Date,
  last_day: Date,
  status: Status,
  filed_at: Moment?,
  filed_by: Text?,
}

pub Heading is Json { writes_null = true }

pub fn heading_of(id: Str, report: Report) -> Heading {
  Heading {
    id,
    name: report.contents.name,
    first_day: report.contents.first_day,
    last_day: report.contents.last_day,
    status: if report.filing is none { :draft } else { :filed },
    filed_at: report.filing?.at,
    filed_by: report.filing?.by,
  }
}

// It has a `name` and a `level` only if they were kept when its report was filed.
pub data ShipmentReply { id: Text, quantity: Int, name: Text?, level: Level? }

pub data ReportReply is Json { heading: Flat<Heading>, shipments: List<ShipmentReply>, pins: Pins }

pub fn report_reply(id: Str, report: Report) -> ReportReply {
  shipments = List.filled_by(report.contents.shipments.size, at => {
    line = report.contents.shipments[at]
    label = report.filing?.labels.get(at)
    ShipmentReply { id: line.id, quantity: line.quantity, name: label?.name, level: label?.level }
  })

  ReportReply { heading: Flat(heading_of(id, report)), shipments, pins: report.contents.pins }
}
