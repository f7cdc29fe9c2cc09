// Writes the curb records for the mapping system: a row of CSV for each piece of each curb.
import csv
import ./network { Network }
import ./pieces { Piece }
import ./plan { Curb, Plan }

data Record {
  segment: Text,
  street: Text,
  side: Text,
  parity: Text?,
  from_ft: Int,
  to_ft: Int,
  status: Text,
  schedule: Text?,
  lines: Text,
}

Record is csv.Csv

pub fn to_csv(town: Network, sweeping: Plan) -> Text {
  var writer = csv.Writer.for_programs(',', line_ending: :lf)
  writer.write_header<Record>()
  for curb in sweeping.curbs {
    for piece in curb.pieces {
      writer.write_record(record(town, curb, piece)) catch _ { panic("every field fits a cell") }
    }
  }

  writer.take_text()
}

fn record(town: Network, curb: Curb, piece: Piece) -> Record {
  block = town.segments[curb.segment]
  sources = curb.covers.filter(cover => cover.start < piece.end and piece.start < cover.end)
  Record {
    segment: block.id,
    street: block.street,
    side: curb.side.name,
    parity: town.parity_on(curb.segment, curb.side).map(parity => "{parity.name}"),
    from_ft: piece.start,
    to_ft: piece.end,
    status: match piece.status {
      :unscheduled => "unscheduled"
      :scheduled(_) => "scheduled"
      :conflict => "conflict"
    },
    schedule: if piece.status is :scheduled(schedule) { schedule } else { none },
    lines: Set.of(sources.map(cover => "{cover.line}")).keys().join(" "),
  }
}
