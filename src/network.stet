// The town's segments and landmarks, and the places on them that have names.
import ./names
import ./pieces { Feet }
import ./segment { Segment }

// A position in the network's list of segments, or of streets.
pub type SegmentIndex = Size
pub type StreetIndex = Size

// A point has only one spelling, since `along` is never at either end of its segment.
pub type Point = node(Text) | along(segment: SegmentIndex, offset: Feet)

// All the segments that share a name, whether or not they join up.
pub data Street { name: Text, segments: List<SegmentIndex> }

pub type Network {
  pub readonly segments: List<Segment> = [],
  pub readonly streets: List<Street> = [],
  segment_by_id: Map<Text, SegmentIndex> = Map(),
  street_by_key: Map<Text, StreetIndex> = Map(),
  streets_by_short_key: Map<Text, List<StreetIndex>> = Map(),
  // A street is listed at a node once for each of its segments' ends that's there.
  streets_by_node: Map<Text, List<StreetIndex>> = Map(),
  landmarks: Map<Text, List<Point>> = Map(),
}

pub fn Network.new() -> Network { Network {} }

pub fn Network.find_segment(self, id: Str) -> SegmentIndex? { @segment_by_id.get(id) }

pub fn Network.add_segment(edit self, segment: Segment) {
  require @find_segment(segment.id) is none

  index = @segments.size
  street = @find_or_add_street(segment.street)
  @segments.push(segment)
  @segment_by_id[segment.id] = index
  @streets[street].segments.push(index)
  @streets_by_node.get_or_insert(segment.start_node, []).push(street)
  @streets_by_node.get_or_insert(segment.end_node, []).push(street)
}

fn Network.find_or_add_street(edit self, name: Str) -> StreetIndex {
  key = names.key(name)
  if @street_by_key.get(key) is some(known) { return known }

  street = @streets.size
  @streets.push(Street { name, segments: [] })
  @street_by_key[key] = street
  if names.short_key(key) is some(short) {
    @streets_by_short_key.get_or_insert(short, []).push(street)
  }

  street
}

pub fn Network.point(self, index: SegmentIndex, offset: Feet) -> Point {
  require index < @segments.size and offset <= @segments[index].length

  segment = @segments[index]
  if offset == 0 { return :node(segment.start_node) }
  if offset == segment.length { return :node(segment.end_node) }
  :along(segment: index, offset)
}

pub fn Network.add_landmark(edit self, name: Str, point: Point) {
  _ = @landmarks.get_or_insert(names.landmark_key(name), []).push_unique(point)
}

pub fn Network.landmarks_named(self, name: Str) -> List<Point> {
  @landmarks.get(names.landmark_key(name)) else []
}

// The street with exactly this name, or else all that go by it for short.
pub fn Network.streets_named(self, name: Str) -> List<StreetIndex> {
  key = names.key(name)
  if @street_by_key.get(key) is some(street) { return [street] }
  @streets_by_short_key.get(key) else []
}

pub fn Network.streets_at(self, node: Str) -> [StreetIndex] {
  @streets_by_node.get(node) else panic("every segment's nodes are listed")
}

pub fn Network.nodes_of(self, street: StreetIndex) -> Set<Text> {
  var nodes = Set<Text>()
  for index in @streets[street].segments {
    nodes.add(@segments[index].start_node)
    nodes.add(@segments[index].end_node)
  }

  nodes
}
