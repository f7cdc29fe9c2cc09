// Reads one line of the list, such as "Elm Street, odd side, from First to the bridge, Tuesdays".
import unicode
import ./names
import ./schedule { Doubt }
import ./segment { HouseNumber, Parity }

pub type Sides = both | only(Parity)

// A name may be a cross street's, a landmark's or "the end". Only the network can say which.
pub type Place = house(HouseNumber) | named(Text)

pub type Extent =
  | whole_street
  | numbers(low: HouseNumber, high: HouseNumber)
  | between(Place, Place)

// Where a line says to sweep, along its street.
pub data Stretch {
  extent: Extent,
  // The numbers at its ends, unless one has a "#". They may be cross streets' numbers.
  bare_numbers: List<HouseNumber> = [],
}

pub data Description {
  street: Text,
  sides: Sides,
  stretch: Stretch,
  // For "from A halfway to B", this is the stretch from A to B, and `stretch` starts at a place
  // named "A halfway". Only the network can say which is meant.
  halved: Stretch? = none,
  schedule: Text,
}

pub type Unreadable = missing_part | sides(Text) | extent(Text) | schedule(Text) | doubt(Doubt)

pub fn read(line: Str) -> Description {
  claim if succeeds { result.stretch.extent is not :between(:house(_), :house(_)) }

  parts = line.split(',').map(part => unicode.trim(part))
  if parts.size < 4 or parts[0].is_empty() { fail Unreadable.missing_part }
  when = parts[3..].filter(part => not part.is_empty()).join(", ")
  sides = read_sides(parts[1]) else fail Unreadable.sides(parts[1])
  stretch = read_stretch(parts[2]) else fail Unreadable.extent(parts[2])
  halved = read_halfway(parts[2])
  Description { street: parts[0], sides, stretch, halved, schedule: read_schedule(when) }
}

fn read_schedule(text: Str) -> Text {
  standard = schedule.standard_form(text) catch doubt { fail Unreadable.doubt(doubt) }
  standard else fail Unreadable.schedule(text)
}

fn read_sides(text: Str) -> Sides? {
  match names.words(text).join(" ") {
    "odd" | "odd side" => :only(:odd)
    "even" | "even side" => :only(:even)
    "both" | "both sides" => :both
    else => none
  }
}

fn read_stretch(text: Str) -> Stretch? {
  words = text.words().list()
  match text.lower_ascii().words().list() {
    ["whole" | "entire", "street" | "length"] => Stretch { extent: :whole_street }
    [number, "block"] | ["the", number, "block"] => Stretch {
      extent: try read_hundred_block(number),
    }
    ["between", ..] => read_ends(words[1..], "and")
    ["from", ..] => read_number_range(words[1..].join(" ")) else read_ends(words[1..], "to")
    else => read_number_range(text) else read_ends(words, "to")
  }
}

// Reads "from A halfway to B" as the stretch from A to B.
fn read_halfway(text: Str) -> Stretch? {
  words = text.words().list()
  ends = match (try words.first()).lower_ascii() {
    "between" => return none
    "from" => words[1..]
    else => words[..]
  }

  [from, to] = ends.split_where(word => word.equals_no_case_ascii("to")) else return none
  if not (try from.last()).equals_no_case_ascii("halfway") { return none }
  stretch_between(from[..from.size - 1].join(" "), to.join(" "))
}

fn read_house_number(text: Str) -> HouseNumber? {
  HouseNumber.of(try text.trim().trim_prefix("#").parse_digits(10))
}

fn read_hundred_block(text: Str) -> Extent? {
  low = try read_house_number(text)
  if low % 100 != 0 { return none }
  :numbers(low, high: try low.checked_add(99))
}

// Reads "101-149". It's none for "101-49", which may end at 149 or at 49.
fn read_number_range(text: Str) -> Stretch? {
  dashed = text.replace("–", "-")
  (from, some(to)) = dashed.cut('-') else return none
  if digit_count(to) < digit_count(from) { return none }
  if read_house_number(from) is none or read_house_number(to) is none { return none }
  stretch_between(from, to)
}

fn digit_count(text: Str) -> Int { text.bytes.count(byte => byte.is_digit()) }

// If the separator is there twice, there's no telling which one is part of a name.
fn read_ends(words: [Str], separator: Str) -> Stretch? {
  [from, to] = words.split_where(word => word.equals_no_case_ascii(separator)) else return none
  stretch_between(from.join(" "), to.join(" "))
}

fn stretch_between(from: Str, to: Str) -> Stretch? {
  is_marked = [from, to].any(end => end.contains("#") and read_house_number(end) is not none)
  Stretch {
    extent: extent_from(try read_place(from), try read_place(to)),
    bare_numbers: if is_marked { [] } else { [from, to].filter_map(read_house_number) },
  }
}

fn read_place(text: Str) -> Place? {
  if text.is_empty() { return none }
  if read_house_number(text) is some(number) { :house(number) } else { :named(text) }
}

fn extent_from(from: Place, to: Place) -> Extent {
  if from is :house(a) and to is :house(b) { return :numbers(low: min(a, b), high: max(a, b)) }
  :between(from, to)
}
