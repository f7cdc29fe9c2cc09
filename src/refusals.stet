// Why a line that was read can't be given any curb, and a check for each wording that can mean two
// things. Each check fails with one reason, and tracing.stet puts them in order.
import ./breaks
import ./description { Extent, Place }
import ./meaning
import ./network { Network, SegmentIndex, StreetIndex }
import ./parts { Numbers, clusters_of, parts_of, shared_number }
import ./paths { Span }
import ./places { End, Site }
import ./segment { HouseNumber, Parity }

pub type Untraced =
  | unknown_street(Text)
  | several_streets(Text, List<StreetIndex>)
  | unknown_place(StreetIndex, Place)
  | no_path(StreetIndex)
  | several_paths(List<Span>, List<Span>)
  | no_length
  | no_such_numbers(StreetIndex)
  | repeated_number(HouseNumber, SegmentIndex, SegmentIndex)
  | unknown_side(SegmentIndex, Parity)
  | end_of_parts(StreetIndex)
  | end_at_loop(StreetIndex, Text)
  | name_beyond_break(StreetIndex, Text)
  | numbered_streets(List<StreetIndex>)
  | parts_share_number(HouseNumber, SegmentIndex, SegmentIndex)
  | halfway_or_name(short: Text, long: Text)
  | either_half
  | halfway_with_house(also: Untraced?)

// "From Old Halfway to Oak" is ambiguous if it may start at Old, and also at Old Halfway or a
// street like it. `is_full_place` says whether the street has a place named Old Halfway.
pub fn refuse_halfway_or_name(
  town: Network,
  street: StreetIndex,
  full: Extent,
  halved: Extent,
  is_full_place: Bool,
) {
  claim if succeeds and is_full_place and full is :between(:named(_), _) {
    not meaning.starts_at_a_name(town, street, halved)
  }

  :between(:named(long), _) = full else return
  :between(:named(short), _) = halved else return
  if not is_full_place and lookalikes(town, street, long, []).is_empty() { return }
  if places.starts_at_a_name(town, street, halved) or may_be_a_loop(town, street, short) {
    fail Untraced.halfway_or_name(short, long)
  }
}

// Fails if there are numbers, and each may be a cross street's in place of a house's.
pub fn refuse_street_numbers(town: Network, street: StreetIndex, numbers: [HouseNumber]) {
  crossing = numbers.filter_map(number => town.cross_street_numbered(street, number))
  if not numbers.is_empty() and crossing.size == numbers.size {
    fail Untraced.numbered_streets(crossing)
  }
}

// Fails if two parts of the street share a house number, as two streets with one name would.
pub fn refuse_shared_numbers(town: Network, street: StreetIndex) {
  parts = parts_of(town, street)
  if parts.size == 1 { return }
  if shared_number(parts.map(part => Numbers.on(town, part))) is some(shared) {
    fail Untraced.parts_share_number(shared.number, shared.block, shared.other_block)
  }
}

// "The end" of a broken street may be at a break, or beyond it.
pub fn refuse_end_of_parts(town: Network, street: StreetIndex, from: Place, to: Place) {
  if (is_the_end(from) or is_the_end(to)) and clusters_of(town, street).count > 1 {
    fail Untraced.end_of_parts(street)
  }
}

fn is_the_end(place: Place) -> Bool {
  place is :named(name) and places.street_end_named(name) == :any_end
}

pub fn refuse_end_at_loop(town: Network, street: StreetIndex, place: Place) {
  if place is :named(name) and may_be_a_loop(town, street, name) {
    fail Untraced.end_at_loop(street, name)
  }
}

// A street may stop at a loop, but neither kind of end fits any point of one.
fn may_be_a_loop(town: Network, street: StreetIndex, name: Str) -> Bool {
  match places.street_end_named(name) {
    some(:any_end) => town.has_loop(street)
    some(:dead_end) => town.has_turning_circle(street)
    none => false
  }
}

pub fn refuse_lookalikes(town: Network, street: StreetIndex, end: End) {
  :named(name) = end.place else return
  others = lookalikes(town, street, name, end.sites)
  if not others.is_empty() {
    fail Untraced.several_streets(name, town.streets_named(name) + others)
  }
}

// The streets with a name like this that meet this street, away from all of these sites.
fn lookalikes(town: Network, street: StreetIndex, name: Str, sites: [Site]) -> List<StreetIndex> {
  town.streets_like(name).filter(other => {
    other != street and town.nodes_of(other).any(node => {
      town.streets_at(node).has(street) and not sites.has(Site { point: :node(node) })
    })
  })
}

pub fn refuse_name_beyond_break(town: Network, street: StreetIndex, end: End, other: End) {
  if end.place is :named(name) and breaks.is_split(town, street, end, other) {
    fail Untraced.name_beyond_break(street, name)
  }
}
