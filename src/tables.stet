// Reads the street network and its landmarks from CSV.
import csv
import unicode
import ./names
import ./network { Network }
import ./segment { Addresses, Length, Segment }

pub data BadTable { line: Int, message: Text }

type Whole = Int where it >= 0

const segment_columns: List<Text> = [
  "segment", "street", "from_node", "to_node", "length_ft",
  "left_from", "left_to", "right_from", "right_to",
]

const landmark_columns: List<Text> = ["name", "segment", "offset_ft"]

pub fn read_network(text: Str) -> Network {
  var town = Network.new()
  for_each_row(text, segment_columns, row => {
    segment = read_segment(row)
    if town.find_segment(segment.id) is not none {
      fail problem(row, "segment {segment.id} is listed twice")
    }

    town.add_segment(segment)
  })

  town.follow_streets()
  town
}

pub fn read_landmarks(text: Str, edit town: Network) {
  for_each_row(text, landmark_columns, row => {
    name = read_name(row, "name")
    id = read_text(row, "segment")
    index = town.find_segment(id) else fail problem(row, "the network has no segment {id}")
    offset = read_number(row, "offset_ft")
    length = town.segments[index].length
    if offset > length {
      fail problem(row, "offset_ft is past the segment's end, at {length} ft")
    }

    town.add_landmark(name, town.point(index, offset))
  })
}

fn read_segment(row: csv.Reader) -> Segment {
  Segment {
    id: read_text(row, "segment"),
    street: read_name(row, "street"),
    start_node: read_text(row, "from_node"),
    end_node: read_text(row, "to_node"),
    length: Length.of(read_number(row, "length_ft")) else fail problem(row, "length_ft can't be 0"),
    left: read_addresses(row, "left_from", "left_to"),
    right: read_addresses(row, "right_from", "right_to"),
  }
}

// Mapping systems write a curb with no houses as two blanks, or as 0 to 0.
fn read_addresses(row: csv.Reader, from: Str, to: Str) -> Addresses? {
  if cell(row, from).is_empty() and cell(row, to).is_empty() { return none }
  range = Addresses { at_start: read_number(row, from), at_end: read_number(row, to) }
  if range.high() == 0 { none } else { range }
}

fn for_each_row(text: Str, columns: [Text], handle: fn(csv.Reader) fails BadTable) {
  {
    var reader = csv.named_reader(text, ',')
    reader.rename_columns(name => name.trim().lower_ascii())
    if columns.first_where(column => not reader.names.has(column)) is some(missing) {
      fail problem(reader, "there's no column named {missing}")
    }

    while reader.next() {
      if reader.row.any(value => not value.is_blank()) { handle(reader) }
    }
  } catch csv.ParseError(e) {
    fail BadTable { line: e.line, message: "{e.kind.message()}" }
  }
}

fn cell(row: csv.Reader, column: Str) -> Str {
  unicode.trim(row.get(column) else panic("the header was checked for every column"))
}

fn read_text(row: csv.Reader, column: Str) -> Text {
  text = cell(row, column)
  if text.is_empty() { fail problem(row, "{column} is blank") }
  text
}

fn read_name(row: csv.Reader, column: Str) -> Text {
  name = cell(row, column)
  if names.words(name).is_empty() { fail problem(row, "{column} is blank") }
  name
}

fn read_number(row: csv.Reader, column: Str) -> Whole {
  text = read_text(row, column)
  if not text.bytes.all(byte => byte.is_digit()) {
    fail problem(row, "{column} has to be a whole number, and not \"{text}\"")
  }

  text.to_int() else fail problem(row, "{column} is too large")
}

fn problem(row: csv.Reader, message: Str) -> BadTable { BadTable { line: row.line, message } }
