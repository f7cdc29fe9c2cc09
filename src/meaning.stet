// Says what a line of the list means on the ground, for the claims on tracing. None of it runs.
import ./curb_spans { CurbSpan }
import ./description { Description, Extent, Place, Sides }
import ./halves
import ./names
import ./network { Network, Point, end_count }
import ./paths { Span }
import ./places { Site }
import ./road { Foot, Road, Step }
import ./segment { HouseNumber, Side, is_parity_of }

// Whether these curbs are the one thing that the line can mean.
pub spec fn is_meant_by(town: Network, line: Description, curbs: [CurbSpan]) -> Bool {
  any street in 0..town.streets.size {
    is_only_street(town, street, line.street) and is_meant_on(town, street, line, curbs)
  }
}

pub spec fn is_meant_on(town: Network, street: Int, line: Description, curbs: [CurbSpan]) -> Bool {
  full = line.stretch.extent
  halved = line.halved else return is_meant_in_full(town, street, full, line.sides, curbs)
  if starts_at_a_name(town, street, full) {
    is_meant_in_full(town, street, full, line.sides, curbs)
      and not starts_at_a_name(town, street, halved.extent)
  } else {
    halved.extent is :between(from, to)
      and is_meant_in_half(town, street, from, to, line.sides, curbs)
  }
}

// Whether the extent starts with the name of some point on this street.
pub spec fn starts_at_a_name(town: Network, street: Int, extent: Extent) -> Bool {
  opaque
  extent is :between(:named(name), _) and any point: Point { is_named(town, street, name, point) }
}

pub spec fn is_meant_in_half(
  town: Network,
  street: Int,
  from: Place,
  to: Place,
  sides: Sides,
  curbs: [CurbSpan],
) -> Bool {
  opaque
  any half: List<Span> {
    is_halfway(town, street, from, to, half) and are_on_sides(town, half, sides, curbs)
  }
}

pub spec fn is_meant_in_full(
  town: Network,
  street: Int,
  extent: Extent,
  sides: Sides,
  curbs: [CurbSpan],
) -> Bool {
  opaque
  match extent {
    :whole_street => any stretch: List<Span> {
      is_whole(town, street, stretch) and are_on_sides(town, stretch, sides, curbs)
    }
    :between(from, to) => any stretch: List<Span> {
      is_between(town, street, from, to, stretch) and are_on_sides(town, stretch, sides, curbs)
    }
    :numbers(low, high) => are_in_front(town, street, sides, low, high, curbs)
      and has_each_number_once(town, street, sides, low, high)
  }
}

pub spec fn is_only_street(town: Network, street: Int, name: Str) -> Bool {
  town.goes_by(street, name)
    and every other in 0..town.streets.size { other == street or not town.goes_by(other, name) }
}

pub spec fn sweeps(curbs: [CurbSpan], foot: Foot, side: Side) -> Bool {
  any curb in curbs { curb.side == side and road.is_in(foot, curb.span) }
}

pub spec fn sweeps_something(curbs: [CurbSpan]) -> Bool {
  any foot: Foot { sweeps(curbs, foot, :left) or sweeps(curbs, foot, :right) }
}

pub spec fn is_on_street(town: Network, street: Int, foot: Foot) -> Bool {
  town.is_on(foot.segment, street)
    and town.segments.get(foot.segment) is some(block)
    and 0 <= foot.offset < block.length
}

pub spec fn is_whole(town: Network, street: Int, stretch: [Span]) -> Bool {
  every foot: Foot {
    road.covers(stretch, foot) == is_on_street(town, street, foot)
  }
}

pub spec fn is_wanted_side(town: Network, index: Int, sides: Sides, side: Side) -> Bool {
  match sides {
    :both => true
    :only(parity) => town.has_parity(index, side, parity)
  }
}

// Every foot of the stretch has a wanted side, and the curbs are just those sides.
pub spec fn are_on_sides(town: Network, stretch: [Span], sides: Sides, curbs: [CurbSpan]) -> Bool {
  every foot: Foot {
    road.covers(stretch, foot) == (sweeps(curbs, foot, :left) or sweeps(curbs, foot, :right))
      and every side: Side {
        sweeps(curbs, foot, side)
          == (road.covers(stretch, foot) and is_wanted_side(town, foot.segment, sides, side))
      }
  }
}

pub spec fn is_wanted_number(number: Int, sides: Sides, low: Int, high: Int) -> Bool {
  low <= number <= high and match sides {
    :both => true
    :only(parity) => is_parity_of(parity, number)
  }
}

pub spec fn is_in_front(
  town: Network,
  foot: Foot,
  side: Side,
  sides: Sides,
  low: Int,
  high: Int,
) -> Bool {
  town.segments.get(foot.segment) is some(block)
    and 0 <= foot.offset < block.length
    and block.addresses(side) is some(range)
    and is_wanted_number(range.house_at(block.length, foot.offset), sides, low, high)
}

// The curbs are just the feet of this street that are in front of a wanted number.
pub spec fn are_in_front(
  town: Network,
  street: Int,
  sides: Sides,
  low: Int,
  high: Int,
  curbs: [CurbSpan],
) -> Bool {
  every foot: Foot {
    every side: Side {
      sweeps(curbs, foot, side)
        == (town.is_on(foot.segment, street) and is_in_front(town, foot, side, sides, low, high))
    }
  }
}

pub data House { segment: Int, side: Side, number: HouseNumber }

pub spec fn House.is_on(self, town: Network, street: Int) -> Bool {
  town.is_on(@segment, street)
    and town.segments.get(@segment) is some(block)
    and block.addresses(@side) is some(range)
    and range.has(@number)
}

pub spec fn has_each_number_once(
  town: Network,
  street: Int,
  sides: Sides,
  low: Int,
  high: Int,
) -> Bool {
  every a: House {
    every b: House {
      if a.is_on(town, street)
          and b.is_on(town, street)
          and a.number == b.number
          and is_wanted_number(a.number, sides, low, high) {
        a == b
      }
    }
  }
}

// Whether a node of this street is an end, a dead end or a crossing that goes by this name.
pub spec fn is_named_node(town: Network, street: Int, name: Str, node: Str) -> Bool {
  require 0 <= street < town.streets.size

  (names.landmark_key_of(name) == "end"
      and end_count(town.segments_of(street), node) == 1
      and not town.is_jog_corner(street, node))
    or (names.landmark_key_of(name) == "dead end" and end_count(town.segments, node) == 1)
    or any other in 0..town.streets.size {
      other != street and town.goes_by(other, name) and end_count(town.segments_of(other), node) > 0
    }
}

// Whether a point is on this street, and goes by this name.
pub spec fn is_named(town: Network, street: Int, name: Str, point: Point) -> Bool {
  0 <= street < town.streets.size and match point {
    :node(node) => end_count(town.segments_of(street), node) > 0
      and (town.has_landmark(name, point) or is_named_node(town, street, name, node))
    :along(segment, _) => town.is_on(segment, street) and town.has_landmark(name, point)
  }
}

pub spec fn is_lot_of(town: Network, lot: Span, side: Side, number: HouseNumber) -> Bool {
  town.segments.get(lot.segment) is some(block)
    and block.addresses(side) is some(range)
    and range.frontage(block.length, number, number) is some(frontage)
    and frontage.start == lot.start
    and frontage.end == lot.end
}

pub spec fn is_house(town: Network, site: Site, side: Side, number: HouseNumber) -> Bool {
  site.lot is some(lot)
    and is_lot_of(town, lot, side, number)
    and (town.is_at(site.point, lot.segment, lot.start)
      or town.is_at(site.point, lot.segment, lot.end))
}

pub spec fn is_site(town: Network, street: Int, place: Place, site: Site) -> Bool {
  match place {
    :named(name) => site.lot is none and is_named(town, street, name, site.point)
    :house(number) => site.lot is some(lot)
      and town.is_on(lot.segment, street)
      and (is_house(town, site, :left, number) or is_house(town, site, :right, number))
  }
}

// They're every site that the place may be, and no others.
pub spec fn are_sites(town: Network, street: Int, place: Place, sites: [Site]) -> Bool {
  opaque
  every site: Site { sites.has(site) == is_site(town, street, place, site) }
}

// Everywhere on one street that each end of a line may be.
pub spec data Search { town: Network, street: Int, starts: List<Site>, goals: List<Site> }

pub spec fn Search.way(self) -> Road {
  Road { town: @town, street: @street, stops: (@starts + @goals).map(site => site.point) }
}

// One way to read "from here to there".
pub data Reading { start: Site, goal: Site, steps: List<Step> }

pub spec fn is_in_lot(site: Site, foot: Foot) -> Bool {
  site.lot is some(lot) and road.is_in(foot, lot)
}

pub spec fn Reading.covers(self, foot: Foot) -> Bool {
  road.covers(road.spans_of(@steps), foot) or is_in_lot(@start, foot) or is_in_lot(@goal, foot)
}

pub spec fn Reading.is_just(self, stretch: [Span]) -> Bool {
  every foot: Foot { @covers(foot) == road.covers(stretch, foot) }
}

// A reading that has no length doesn't count.
pub spec fn Search.allows(self, reading: Reading) -> Bool {
  @starts.has(reading.start)
    and @goals.has(reading.goal)
    and @way().is_path(reading.start.point, reading.goal.point, reading.steps)
    and any foot: Foot { reading.covers(foot) }
}

pub spec fn Search.has_answer(self, stretch: [Span]) -> Bool {
  opaque
  road.is_tidy(stretch) and any reading: Reading { @allows(reading) and reading.is_just(stretch) }
}

// Some reading is this stretch, and no reading is another.
pub spec fn Search.settles_on(self, stretch: [Span]) -> Bool {
  opaque
  @has_answer(stretch) and every reading: Reading {
    if @allows(reading) { reading.is_just(stretch) }
  }
}

pub spec fn Search.has_no_answer(self) -> Bool {
  opaque
  every reading: Reading { not @allows(reading) }
}

pub spec fn Search.has_two_answers(self) -> Bool {
  opaque
  any a: Reading {
    any b: Reading {
      @allows(a) and @allows(b) and any foot: Foot { a.covers(foot) != b.covers(foot) }
    }
  }
}

pub spec fn is_between(
  town: Network,
  street: Int,
  from: Place,
  to: Place,
  stretch: [Span],
) -> Bool {
  any starts: List<Site> {
    any goals: List<Site> {
      Search { town, street, starts, goals }.finds(from, to, stretch)
    }
  }
}

pub spec fn Search.finds(self, from: Place, to: Place, stretch: [Span]) -> Bool {
  are_sites(@town, @street, from, @starts)
    and are_sites(@town, @street, to, @goals)
    and @settles_on(stretch)
}

// Every reading drives just these legs, in this order.
pub spec fn Search.runs_along(self, legs: [Step]) -> Bool {
  opaque
  every reading: Reading {
    if @allows(reading) { road.legs_of(reading.steps) == legs }
  }
}

// There's one stretch between these two names, and one way to drive it.
pub spec fn is_course(town: Network, street: Int, from: Place, to: Place, legs: [Step]) -> Bool {
  opaque
  from is :named(_) and to is :named(_) and any starts: List<Site> {
    any goals: List<Site> {
      Search { town, street, starts, goals }.finds_course(from, to, legs)
    }
  }
}

pub spec fn Search.finds_course(self, from: Place, to: Place, legs: [Step]) -> Bool {
  @runs_along(legs) and any stretch: List<Span> { @finds(from, to, stretch) }
}

pub spec fn is_halfway(town: Network, street: Int, from: Place, to: Place, half: [Span]) -> Bool {
  any legs: List<Step> {
    is_course(town, street, from, to, legs)
      and (every leg in legs { halves.has_two_nodes(town, leg) })
      and every foot: Foot {
        road.covers(half, foot) == halves.is_in_half(town, legs, foot)
      }
  }
}
