// Works out which curb a description means, or why there's no telling.
import ./breaks
import ./carrying { Heading }
import ./curb_spans { CurbSpan, on_sides }
import ./description { Description, Extent, Place, Sides, Stretch }
import ./halfway
import ./halves
import ./meaning
import ./names
import ./network { Network, SegmentIndex, StreetIndex }
import ./paths { Span }
import ./places { End, Site }
import ./ranges
import ./refusals { Untraced }
import ./road { Foot, Step }
import ./searching
import ./segment { HouseNumber, Parity, Segment, Side }

part proofs/harms

pub fn curbs_of(town: Network, line: Description) -> List<CurbSpan> {
  claim if succeeds { meaning.is_meant_by(town, line, result) }
  claim if succeeds { meaning.sweeps_something(result) }

  street = only_street(town, line.street)
  if line.halved is some(halved)
      and means_halfway(town, street, line.stretch.extent, halved.extent) {
    :between(:named(from), :named(to)) = halved.extent
      else fail Untraced.halfway_with_house(also: refusal_in_full(town, street, halved, line.sides))

    (start, goal) = ends_of(town, street, :named(from), :named(to))
    on_sides(town, halfway.only_half(town, street, start, goal), line.sides)
  } else {
    curbs_in_full(town, street, line.stretch, line.sides)
  }
}

fn curbs_in_full(
  town: Network,
  street: StreetIndex,
  stretch: Stretch,
  sides: Sides,
) -> List<CurbSpan> {
  claim if succeeds {
    meaning.is_meant_in_full(town, street, stretch.extent, sides, result)
  }

  claim if succeeds { meaning.sweeps_something(result) }

  refuse_street_numbers(town, street, stretch.bare_numbers)
  match stretch.extent {
    :whole_street => {
      refuse_shared_numbers(town, street)
      on_sides(town, whole_street(town, street), sides)
    }
    :between(from, to) => on_sides(town, only_path(town, street, from, to), sides)
    :numbers(low, high) => ranges.in_front_of_numbers(town, street, sides, low, high)
  }
}

// What would refuse a halfway line if it went all the way, other than unsettled sides.
fn refusal_in_full(town: Network, street: StreetIndex, halved: Stretch, sides: Sides) -> Untraced? {
  _ = curbs_in_full(town, street, halved, sides) catch problem {
    return if problem is :unknown_side(_, _) { none } else { problem }
  }

  none
}

fn only_street(town: Network, name: Str) -> StreetIndex {
  claim if succeeds { meaning.is_only_street(town, result, name) }

  streets = town.streets_named(name)
  street = streets.first() else fail Untraced.unknown_street(name)
  candidates = streets + town.streets_like(name)
  if candidates.size > 1 { fail Untraced.several_streets(name, candidates) }
  street
}

// Fails if there are numbers, and each may be a cross street's in place of a house's.
fn refuse_street_numbers(town: Network, street: StreetIndex, numbers: [HouseNumber]) {
  crossing = numbers.filter_map(number => town.cross_street_numbered(street, number))
  if not numbers.is_empty() and crossing.size == numbers.size {
    fail Untraced.numbered_streets(crossing)
  }
}

data PartRun { first: HouseNumber, last: HouseNumber, segment: SegmentIndex, part: Size }

// Fails if two parts of the street share a house number, as two streets with one name would.
fn refuse_shared_numbers(town: Network, street: StreetIndex) {
  parts = town.parts_of(street)
  for parity in Parity.all {
    runs = runs_in(town, parts, parity).sorted_by(run => run.first)

    // Any earlier run that reaches the next one overlaps this one too, and so is in the same part.
    var furthest = runs.first() else continue
    for run in runs {
      if run.first <= furthest.last and run.part != furthest.part {
        fail Untraced.parts_share_number(run.first, furthest.segment, run.segment)
      }

      if run.last > furthest.last { furthest = run }
    }
  }
}

// The first and last odd or even numbers on each curb.
fn runs_in(town: Network, parts: [List<SegmentIndex>], parity: Parity) -> List<PartRun> {
  var runs = List<PartRun>()
  for part, segments in parts {
    for segment in segments {
      for (first, last) in town.segments[segment].runs(parity) {
        runs.push(PartRun { first, last, segment, part })
      }
    }
  }

  runs
}

fn whole_street(town: Network, street: StreetIndex) -> List<Span> {
  claim meaning.is_whole(town, street, result)
  claim road.covers(result, Foot { segment: town.streets[street].segments[0], offset: 0 })

  town.streets[street].segments.map(segment => {
    Span { segment, start: 0, end: town.segments[segment].length }
  })
}

fn only_path(town: Network, street: StreetIndex, from: Place, to: Place) -> List<Span> {
  claim if succeeds { meaning.is_between(town, street, from, to, result) }
  claim if succeeds {
    any foot: Foot { road.covers(result, foot) }
  }

  (start, goal) = ends_of(town, street, from, to)
  searching.only_stretch(town, street, start.sites, goal.sites)
}

// "From Old Halfway to Oak" isn't a halfway line if the street has a place named Old Halfway. It
// fails if the line may start either there or at a place named Old.
fn means_halfway(town: Network, street: StreetIndex, full: Extent, halved: Extent) -> Bool {
  claim if succeeds { result != meaning.starts_at_a_name(town, street, full) }
  claim if succeeds { result or not meaning.starts_at_a_name(town, street, halved) }

  :between(:named(long), _) = full else return true
  is_place = not places.points_named(town, street, long).is_empty()
  if halved is :between(:named(short), _)
      and (is_place or not lookalikes(town, street, long, []).is_empty())
      and (not places.points_named(town, street, short).is_empty()
        or may_be_a_loop(town, street, short)) {
    fail Untraced.halfway_or_name(short, long)
  }

  not is_place
}

// Every site that each of the two places may be.
fn ends_of(town: Network, street: StreetIndex, from: Place, to: Place) -> (End, End) {
  claim if succeeds {
    result.0.place == from and meaning.are_sites(town, street, from, result.0.sites)
  }

  claim if succeeds {
    result.1.place == to and meaning.are_sites(town, street, to, result.1.sites)
  }

  if [from, to].any(is_the_end) and not town.is_unbroken(street) {
    fail Untraced.end_of_parts(street)
  }

  for place in [from, to] {
    if place is :named(name) and may_be_a_loop(town, street, name) {
      fail Untraced.end_at_loop(street, name)
    }
  }

  start = End { place: from, sites: places.sites_of(town, street, from) }
  goal = End { place: to, sites: places.sites_of(town, street, to) }
  refuse_doubtful_name(town, street, start)
  refuse_doubtful_name(town, street, goal)
  refuse_name_beyond_break(town, street, start, goal)
  refuse_name_beyond_break(town, street, goal, start)
  (start, goal)
}

fn is_the_end(place: Place) -> Bool {
  place is :named(name) and places.street_end_named(name) == :any_end
}

// A street may stop at a loop, but neither kind of end fits any point of one.
fn may_be_a_loop(town: Network, street: StreetIndex, name: Str) -> Bool {
  match places.street_end_named(name) {
    some(:any_end) => town.has_loop(street)
    some(:dead_end) => town.has_turning_circle(street)
    none => false
  }
}

fn refuse_doubtful_name(town: Network, street: StreetIndex, end: End) {
  :named(name) = end.place else return
  others = lookalikes(town, street, name, end.sites)
  if not others.is_empty() {
    fail Untraced.several_streets(name, town.streets_named(name) + others)
  }
}

fn refuse_name_beyond_break(town: Network, street: StreetIndex, end: End, other: End) {
  if end.place is :named(name) and breaks.is_split(town, street, end, other) {
    fail Untraced.name_beyond_break(street, name)
  }
}

// The streets with a name like this that meet this street, away from all of these sites.
fn lookalikes(town: Network, street: StreetIndex, name: Str, sites: [Site]) -> List<StreetIndex> {
  town.streets_like(name).filter(other => {
    other != street and town.nodes_of(other).any(node => {
      town.streets_at(node).has(street) and not sites.has(Site { point: :node(node) })
    })
  })
}
