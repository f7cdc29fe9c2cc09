// Finds where on a street a place may be: a house, a cross street, a landmark or an end.
import ./description { Extent, Place }
import ./meaning
import ./names
import ./network { Network, Point, SegmentIndex, StreetIndex }
import ./paths { Span }
import ./ranges
import ./refusals { Untraced }
import ./segment { HouseNumber, Side }

// Somewhere that a place may be. A house has one at each edge of its lot, and a path to either
// takes in the whole lot.
pub data Site { point: Point, lot: Span? = none }

// One end of a stretch, and every site on the street that it may be.
pub data End { place: Place, sites: List<Site> }

pub fn End.points(self) -> List<Point> { @sites.map(site => site.point) }

// "The end" is anywhere that a street stops, other than a jog's corner. "The dead end" is one that
// no other street meets.
pub type StreetEnd = any_end | dead_end

pub fn street_end_named(name: Str) -> StreetEnd? {
  claim (result == :any_end) == (names.landmark_key_of(name) == "end")
  claim (result == :dead_end) == (names.landmark_key_of(name) == "dead end")

  match names.landmark_key(name) {
    "end" => :any_end
    "dead end" => :dead_end
    else => none
  }
}

pub fn sites_of(town: Network, street: StreetIndex, place: Place) -> List<Site> {
  claim if succeeds { meaning.are_sites(town, street, place, result) }
  claim if fails { meaning.are_sites(town, street, place, []) }

  sites = match place {
    :house(number) => house_sites(town, street, number)
    :named(name) => points_named(town, street, name).map(point => Site { point })
  }

  if sites.is_empty() { fail Untraced.unknown_place(street, place) }
  sites
}

fn house_sites(town: Network, street: StreetIndex, number: HouseNumber) -> List<Site> {
  claim every site: Site {
    result.has(site) == meaning.is_site(town, street, :house(number), site)
  }

  var sites = List<Site>()
  for segment in town.streets[street].segments {
    add_lot(edit sites, town, segment, :left, number)
    add_lot(edit sites, town, segment, :right, number)
  }

  sites
}

fn add_lot(
  edit sites: List<Site>,
  town: Network,
  segment: SegmentIndex,
  side: Side,
  number: HouseNumber,
) {
  claim every site: Site {
    sites.has(site)
      == ((old sites).has(site)
        or (site.lot is some(lot)
          and lot.segment == segment
          and meaning.is_house(town, site, side, number)))
  }

  lot = ranges.frontage(town, segment, side, number, number) else return
  sites.push(Site { point: town.point(segment, lot.start), lot })
  sites.push(Site { point: town.point(segment, lot.end), lot })
}

// Whether the extent starts with a name that fits some point on the street.
pub fn starts_at_a_name(town: Network, street: StreetIndex, extent: Extent) -> Bool {
  claim result == meaning.starts_at_a_name(town, street, extent)

  extent is :between(:named(name), _) and not points_named(town, street, name).is_empty()
}

// Every point on the street that the name fits, whether as a cross street, an end or a landmark.
fn points_named(town: Network, street: StreetIndex, name: Str) -> List<Point> {
  claim every point: Point {
    result.has(point) == meaning.is_named(town, street, name, point)
  }

  crossing = town.streets_named(name).filter(other => other != street)
  kind = street_end_named(name)
  nodes = town.nodes_of(street)
  corners = town.jog_corners(street)
  var points = List<Point>()
  for node in nodes {
    invariant every point: Point {
      points.has(point)
        == (point is :node(done)
          and nodes.has(done)
          and not _rest.has(done)
          and meaning.is_named_node(town, street, name, done))
    }

    here = town.streets_at(node)
    is_end =
      kind == :any_end and here.count(other => other == street) == 1 and not corners.has(node)
    is_dead_end = kind == :dead_end and here.size == 1
    prove every other in 0..town.streets.size {
      here.has(other) == (network.end_count(town.segments_of(other), node) > 0)
    }

    prove (is_end or is_dead_end or here.any(other => crossing.has(other)))
      == meaning.is_named_node(town, street, name, node)
    if is_end or is_dead_end or here.any(other => crossing.has(other)) { points.push(:node(node)) }
  }

  points + town.landmarks_named(name).filter(point => match point {
    :node(node) => nodes.has(node)
    :along(segment, _) => town.streets[street].segments.has(segment)
  })
}
