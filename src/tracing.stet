// Works out which curb a description means, or why there's no telling. A line that has several
// faults is refused for the first that's found, so the order of the steps here decides its reason.
import ./carrying { Heading }
import ./curb_spans { CurbSpan, on_sides }
import ./description { Description, Extent, Place, Sides, Stretch }
import ./halfway
import ./halves
import ./meaning
import ./names
import ./network { Network, StreetIndex }
import ./paths { Span }
import ./places { End }
import ./ranges
import ./refusals { Untraced }
import ./road { Foot, Step }
import ./searching
import ./segment { Parity, Segment, Side }

part proofs/harms

pub fn curbs_of(town: Network, line: Description) -> List<CurbSpan> {
  claim if succeeds { meaning.is_meant_by(town, line, result) }
  claim if succeeds { meaning.sweeps_something(result) }

  street = only_street(town, line.street)
  if line.halved is some(halved) {
    // "From Old Halfway to Oak" isn't a halfway line if the street has a place named Old Halfway.
    is_full_place = places.starts_at_a_name(town, street, line.stretch.extent)
    refusals.refuse_halfway_or_name(town, street, line.stretch.extent, halved.extent, is_full_place)
    if not is_full_place { return curbs_in_half(town, street, halved, line.sides) }
  }

  curbs_in_full(town, street, line.stretch, line.sides)
}

fn only_street(town: Network, name: Str) -> StreetIndex {
  claim if succeeds { meaning.is_only_street(town, result, name) }

  streets = town.streets_named(name)
  street = streets.first() else fail Untraced.unknown_street(name)
  candidates = streets + town.streets_like(name)
  if candidates.size > 1 { fail Untraced.several_streets(name, candidates) }
  street
}

fn curbs_in_full(
  town: Network,
  street: StreetIndex,
  stretch: Stretch,
  sides: Sides,
) -> List<CurbSpan> {
  claim if succeeds {
    meaning.is_meant_in_full(town, street, stretch.extent, sides, result)
  }

  claim if succeeds { meaning.sweeps_something(result) }

  refusals.refuse_street_numbers(town, street, stretch.bare_numbers)
  match stretch.extent {
    :whole_street => {
      refusals.refuse_shared_numbers(town, street)
      on_sides(town, whole_street(town, street), sides)
    }
    :between(from, to) => on_sides(town, only_path(town, street, from, to), sides)
    :numbers(low, high) => ranges.in_front_of_numbers(town, street, sides, low, high)
  }
}

fn curbs_in_half(
  town: Network,
  street: StreetIndex,
  halved: Stretch,
  sides: Sides,
) -> List<CurbSpan> {
  claim if succeeds {
    halved.extent is :between(from, to)
      and meaning.is_meant_in_half(town, street, from, to, sides, result)
  }

  claim if succeeds { meaning.sweeps_something(result) }

  :between(:named(from), :named(to)) = halved.extent
    else fail Untraced.halfway_with_house(also: refusal_in_full(town, street, halved, sides))

  (start, goal) = ends_of(town, street, :named(from), :named(to))
  on_sides(town, halfway.only_half(town, street, start, goal), sides)
}

// What would refuse a halfway line if it went all the way, other than unsettled sides.
fn refusal_in_full(town: Network, street: StreetIndex, halved: Stretch, sides: Sides) -> Untraced? {
  _ = curbs_in_full(town, street, halved, sides) catch problem {
    return if problem is :unknown_side(_, _) { none } else { problem }
  }

  none
}

fn whole_street(town: Network, street: StreetIndex) -> List<Span> {
  claim meaning.is_whole(town, street, result)
  claim road.covers(result, Foot { segment: town.streets[street].segments[0], offset: 0 })

  town.streets[street].segments.map(segment => {
    Span { segment, start: 0, end: town.segments[segment].length }
  })
}

fn only_path(town: Network, street: StreetIndex, from: Place, to: Place) -> List<Span> {
  claim if succeeds { meaning.is_between(town, street, from, to, result) }
  claim if succeeds {
    any foot: Foot { road.covers(result, foot) }
  }

  (start, goal) = ends_of(town, street, from, to)
  searching.only_stretch(town, street, start.sites, goal.sites)
}

// Every site that each of the two places may be.
fn ends_of(town: Network, street: StreetIndex, from: Place, to: Place) -> (End, End) {
  claim if succeeds {
    result.0.place == from and meaning.are_sites(town, street, from, result.0.sites)
  }

  claim if succeeds {
    result.1.place == to and meaning.are_sites(town, street, to, result.1.sites)
  }

  refusals.refuse_end_of_parts(town, street, from, to)
  refusals.refuse_end_at_loop(town, street, from)
  refusals.refuse_end_at_loop(town, street, to)
  start = End { place: from, sites: places.sites_of(town, street, from) }
  goal = End { place: to, sites: places.sites_of(town, street, to) }
  refusals.refuse_lookalikes(town, street, start)
  refusals.refuse_lookalikes(town, street, goal)
  refusals.refuse_name_beyond_break(town, street, start, goal)
  refusals.refuse_name_beyond_break(town, street, goal, start)
  (start, goal)
}
