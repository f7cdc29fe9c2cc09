// The town's segments and landmarks, and the places on them that have names.
import ./carrying
import ./groups { Groups }
import ./names
import ./pieces { Feet }
import ./segment { Parity, Run, Segment, Side }

// A position in the network's list of segments, or of streets.
pub type SegmentIndex = Size
pub type StreetIndex = Size

// A point has only one spelling, since `along` is never at either end of its segment.
pub type Point = node(Text) | along(segment: SegmentIndex, offset: Feet)

// A run of house numbers, and the curb that has them.
pub data CurbRun { segment: SegmentIndex, side: Side, run: Run }

// All the segments that share a name, whether or not they join up. Its jogs are other streets'.
pub data Street { name: Text, segments: List<SegmentIndex>, jogs: List<SegmentIndex> = [] }

pub type Network {
  pub readonly segments: List<Segment> = [],
  pub readonly streets: List<Street> = [],
  segment_by_id: Map<Text, SegmentIndex> = Map(),
  street_by_key: Map<Text, StreetIndex> = Map(),
  streets_by_short_key: Map<Text, List<StreetIndex>> = Map(),
  streets_by_loose_key: Map<Text, List<StreetIndex>> = Map(),
  streets_by_number: Map<Int, List<StreetIndex>> = Map(),
  // A street is listed at a node once for each of its segments' ends that's there.
  streets_by_node: Map<Text, List<StreetIndex>> = Map(),
  landmarks: Map<Text, List<Point>> = Map(),
  // Each segment's odd side. It's empty until `follow_streets` is called.
  odd_sides: List<Side?> = [],
  // The streets whose own blocks form a loop, and those with a loop that no other street meets.
  // They're filled by `follow_streets` too.
  with_loops: Set<StreetIndex> = Set(),
  with_turning_circles: Set<StreetIndex> = Set(),
}
  // A street has just the segments with its name, and at least one.
  claim every street in @streets { street.segments.size > 0 }
  claim every street in @streets {
    every index in street.segments {
      index < @segments.size and names.key_of(@segments[index].street) == names.key_of(street.name)
    }
  }
  claim every index, segment in @segments {
    @street_by_key.get(names.key_of(segment.street)) is some(street)
      and street < @streets.size
      and @streets[street].segments.has(index)
  }
  // The indexes by name agree with the streets.
  claim every index, street in @streets { @street_by_key.get(names.key_of(street.name)) == index }
  claim every key, index in @street_by_key {
    index < @streets.size and names.key_of(@streets[index].name) == key
  }
  claim every key, index in @street_by_key {
    if names.short_key(key) is some(short) {
      @streets_by_short_key.get(short) is some(listed) and listed.has(index)
    }
  }
  claim every short, listed in @streets_by_short_key {
    every index in listed {
      index < @streets.size and names.short_key(names.key_of(@streets[index].name)) == short
    }
  }
  // So does the index by node.
  claim every node: Text {
    listed_at(@streets_by_node, node).size == end_count(@segments, node)
  }
  claim every _, listed in @streets_by_node {
    every street in listed { street < @streets.size }
  }
  claim every node: Text {
    every index, street in @streets {
      listed_at(@streets_by_node, node).count(each => each == index)
        == end_count(street.segments.map(each => @segments[each]), node)
    }
  }
  // The odd sides are never out of date.
  claim @odd_sides.size == 0 or @odd_sides.size == @segments.size
  claim every index, odd in @odd_sides { is_settled_as(@segments, index, odd) }

spec fn is_settled_as(segments: [Segment], index: Int, odd: Side?) -> Bool {
  every side: Side { (odd == side) == carrying.is_odd_side(segments, index, side) }
}

spec fn listed_at(index: Map<Text, List<StreetIndex>>, node: Str) -> [StreetIndex] {
  index.get(node) else []
}

// How many ends of these segments are at a node.
pub spec fn end_count(segments: [Segment], node: Str) -> Int {
  segments.count(each => each.start_node == node) + segments.count(each => each.end_node == node)
}

pub spec fn Network.segments_of(self, street: Int) -> [Segment] {
  require 0 <= street < @streets.size

  @streets[street].segments.map(each => @segments[each])
}

pub fn Network.new() -> Network { Network {} }

pub fn Network.find_segment(self, id: Str) -> SegmentIndex? { @segment_by_id.get(id) }

pub fn Network.add_segment(edit self, segment: Segment) {
  require @find_segment(segment.id) is none
  claim @segments == old @segments + [segment]

  @odd_sides.clear()
  index = @segments.size
  key = names.key(segment.street)
  street = @street_by_key.get_or_insert(key, @streets.size)
  if street == @streets.size {
    @streets.push(Street { name: segment.street, segments: [] })
    if names.short_key(key) is some(short) {
      @streets_by_short_key.get_or_insert(short, []).push(street)
    }

    for loose in names.loose_keys(key) {
      @streets_by_loose_key.get_or_insert(loose, []).push(street)
    }

    for number in names.numbers_in(key) {
      @streets_by_number.get_or_insert(number, []).push(street)
    }
  }

  @segments.push(segment)
  @segment_by_id[segment.id] = index
  @streets[street].segments.push(index)
  @streets_by_node.get_or_insert(segment.start_node, []).push(street)
  @streets_by_node.get_or_insert(segment.end_node, []).push(street)
  spec before = old self
  prove every other, each in @streets {
    each.segments.map(i => @segments[i])
      == (if other < before.streets.size { before.segments_of(other) } else { [] })
        + if other == street { [segment] } else { [] }
  }

  prove every node: Text {
    listed_at(@streets_by_node, node)
      == listed_at(before.streets_by_node, node)
        + (if node == segment.start_node { [street] } else { [] })
        + (if node == segment.end_node { [street] } else { [] })
  }

  prove every node: Text {
    every other in 0..@streets.size {
      listed_at(@streets_by_node, node).count(each => each == other)
        == end_count(@streets[other].segments.map(i => @segments[i]), node)
    }
  } by {
    had = if other < before.streets.size { end_count(before.segments_of(other), node) } else { 0 }
    added = if other == street { end_count([segment], node) } else { 0 }
    prove listed_at(before.streets_by_node, node).count(each => each == other) == had
    prove listed_at(@streets_by_node, node).count(each => each == other) == had + added
    prove end_count(@streets[other].segments.map(i => @segments[i]), node) == had + added
  }
}

// Works out what depends on whole streets, so call it after the last segment is added.
pub fn Network.follow_streets(edit self) {
  var odd_sides = List<Side?>.filled(@segments.size, none)
  for done, street in @streets {
    invariant every earlier in @streets[..done] {
      every index in earlier.segments { is_settled_as(@segments, index, odd_sides[index]) }
    }

    sides = carrying.odd_sides(@segments, street.segments)
    for i, index in street.segments { odd_sides[index] = sides[i] }
  }

  @odd_sides = odd_sides
  for street in 0..@streets.size {
    blocks = @streets[street].segments
    if not Groups.of(@segments, blocks).has_loop { continue }
    @with_loops.add(street)
    unmet = blocks.filter(index => not @meets_another_street(index, street))
    if Groups.of(@segments, unmet).has_loop { @with_turning_circles.add(street) }
  }
}

fn Network.meets_another_street(self, index: SegmentIndex, street: StreetIndex) -> Bool {
  nodes = [@segments[index].start_node[..], @segments[index].end_node[..]]
  nodes.any(node => @streets_at(node).any(other => other != street))
}

pub fn Network.set_jogs(edit self, street: StreetIndex, take jogs: List<SegmentIndex>) {
  @streets[street].jogs = jogs
}

pub spec fn Network.has_parity(self, index: Int, side: Side, parity: Parity) -> Bool {
  carrying.is_odd_side(@segments, index, if parity is :odd { side } else { side.opposite() })
}

// A segment's odd or even side, by its own numbers or else its neighbors', if they settle it.
pub fn Network.side_with(self, index: SegmentIndex, parity: Parity) -> Side? {
  claim index < @segments.size
  claim every side: Side { (result == side) == @has_parity(index, side, parity) }
  claim if @segments[index].has_numbers() { result == @segments[index].side_with(parity) } by {
    carrying.numbers_settle_their_own_block(@segments, index)
  }

  odd = try @odd_sides[index]
  if parity is :odd { odd } else { odd.opposite() }
}

pub fn Network.parity_on(self, index: SegmentIndex, side: Side) -> Parity? {
  claim every parity: Parity { (result == parity) == @has_parity(index, side, parity) }

  Parity.all.first_where(parity => @side_with(index, parity) == side)
}

// Whether a point is this far along a segment.
pub spec fn Network.is_at(self, point: Point, index: Int, offset: Int) -> Bool {
  segment = @segments.get(index) else return false
  match point {
    :node(node) => (offset == 0 and node == segment.start_node)
      or (offset == segment.length and node == segment.end_node)
    :along(on, at) => on == index and at == offset and 0 < offset < segment.length
  }
}

pub fn Network.point(self, index: SegmentIndex, offset: Feet) -> Point {
  require index < @segments.size and offset <= @segments[index].length
  claim @is_at(result, index, offset)

  segment = @segments[index]
  if offset == 0 { return :node(segment.start_node) }
  if offset == segment.length { return :node(segment.end_node) }
  :along(segment: index, offset)
}

pub fn Network.add_landmark(edit self, name: Str, point: Point) {
  claim every other: Text {
    every each: Point {
      @has_landmark(other, each)
        == ((old self).has_landmark(other, each)
          or (each == point and names.landmark_key_of(other) == names.landmark_key_of(name)))
    }
  }

  _ = @landmarks.get_or_insert(names.landmark_key(name), []).push_unique(point)
}

pub spec fn Network.has_landmark(self, name: Str, point: Point) -> Bool {
  @landmarks.get(names.landmark_key_of(name)) is some(points) and points.has(point)
}

pub fn Network.landmarks_named(self, name: Str) -> List<Point> {
  claim every point: Point { result.has(point) == @has_landmark(name, point) }

  @landmarks.get(names.landmark_key(name)) else []
}

pub spec fn Network.is_on(self, index: Int, street: Int) -> Bool {
  0 <= street < @streets.size and any each in @streets[street].segments { each == index }
}

pub spec fn Network.is_jog_of(self, index: Int, street: Int) -> Bool {
  0 <= street < @streets.size and any jog in @streets[street].jogs { jog == index }
}

// Whether this is a street's full name, or its short one and no other street's full one.
pub spec fn Network.goes_by(self, street: Int, name: Str) -> Bool {
  key = names.key_of(name)
  0 <= street < @streets.size
    and (names.key_of(@streets[street].name) == key
      or (names.short_key(names.key_of(@streets[street].name)) == key
        and every other in @streets { names.key_of(other.name) != key }))
}

// The street with exactly this name, or else all that go by it for short.
pub fn Network.streets_named(self, name: Str) -> List<StreetIndex> {
  claim every street: StreetIndex { result.has(street) == @goes_by(street, name) }

  key = names.key(name)
  if @street_by_key.get(key) is some(street) { return [street] }
  @streets_by_short_key.get(key) else []
}

// Other streets that someone may mean by this name, unless it's a street's full one.
pub fn Network.streets_like(self, name: Str) -> List<StreetIndex> {
  key = names.key(name)
  if @street_by_key.has(key) { [] } else { @streets_by_loose_key.get(key) else [] }
}

// Another street that meets this one, and has this number in its name.
pub fn Network.cross_street_numbered(self, street: StreetIndex, number: Int) -> StreetIndex? {
  numbered = try @streets_by_number.get(number)
  for index in @streets[street].segments {
    for node in [@segments[index].start_node[..], @segments[index].end_node[..]] {
      for other in @streets_at(node) {
        if other != street and numbered.has(other) { return other }
      }
    }
  }

  none
}

pub fn Network.streets_at(self, node: Str) -> [StreetIndex] {
  claim result.size == end_count(@segments, node)
  claim every street in result { street < @streets.size }
  claim every street in 0..@streets.size {
    result.count(each => each == street) == end_count(@segments_of(street), node)
  }

  @streets_by_node.get(node) else panic("every segment's nodes are listed")
}

pub fn Network.nodes_of(self, street: StreetIndex) -> Set<Text> {
  claim every node: Text {
    result.has(node) == (end_count(@segments_of(street), node) > 0)
  }

  var nodes = Set<Text>()
  for index in @streets[street].segments {
    nodes.add(@segments[index].start_node)
    nodes.add(@segments[index].end_node)
  }

  nodes
}

pub spec fn Network.is_jog_corner(self, street: Int, node: Str) -> Bool {
  require 0 <= street < @streets.size

  any jog in @streets[street].jogs {
    @segments.get(jog) is some(block) and (block.start_node == node or block.end_node == node)
  }
}

pub fn Network.jog_corners(self, street: StreetIndex) -> Set<Text> {
  claim every node: Text { result.has(node) == @is_jog_corner(street, node) }

  var corners = Set<Text>()
  for jog in @streets[street].jogs {
    corners.add(@segments[jog].start_node)
    corners.add(@segments[jog].end_node)
  }

  corners
}

// Whether a street's own blocks form a loop, of one block or several.
pub fn Network.has_loop(self, street: StreetIndex) -> Bool { @with_loops.has(street) }

// Whether it has such a loop that no other street meets.
pub fn Network.has_turning_circle(self, street: StreetIndex) -> Bool {
  @with_turning_circles.has(street)
}
