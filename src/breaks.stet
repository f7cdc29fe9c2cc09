// Tells when a name may mean a place beyond a break in its street, where no path would find it.
import ./network { Network, Point, StreetIndex }
import ./places { End }

// Whether an end fits a cross street or a landmark that can be reached from the other end, and one
// that can't. One at a dead end may go unreached, since a railway leaves a dead end on each side.
pub fn is_split(town: Network, street: StreetIndex, end: End, other: End) -> Bool {
  if end.sites.size < 2 { return false }
  features = features_of(town, street, end)
  if features.size < 2 { return false }
  part_by_node = town.joined_parts_by_node(street)
  var named_parts = Set<Size>(), must_be_reached = Set<List<Size>>()
  for points in features {
    parts = points.map(point => part_at(town, part_by_node, point))
    named_parts.extend(parts)
    if not is_dead_end(town, points) { must_be_reached.add(parts) }
  }

  // The other end's features are tried singly too, or in "from Oak to Oak" each would reach itself.
  (features_of(town, street, other) + [other.points()]).any(starts => {
    reached = Set.of(starts.map(point => part_at(town, part_by_node, point)))
    reached.any(part => named_parts.has(part))
      and not must_be_reached.all(parts => parts.any(part => reached.has(part)))
  })
}

// The corners of each cross street that this end names, and the one point of each landmark.
fn features_of(town: Network, street: StreetIndex, end: End) -> List<List<Point>> {
  :named(name) = end.place else return []
  points = end.points()
  var features = List<List<Point>>()
  for crossing in town.streets_named(name) {
    corners = points.filter(point => point is :node(node) and town.streets_at(node).has(crossing))
    if crossing != street and not corners.is_empty() { features.push(corners) }
  }

  on_street = Set.of(points)
  for point in town.landmarks_named(name) {
    if on_street.has(point) { features.push([point]) }
  }

  features
}

fn part_at(town: Network, part_by_node: Map<Text, Size>, point: Point) -> Size {
  part = match point {
    :node(node) => part_by_node.get(node)
    :along(segment, _) => part_by_node.get(town.segments[segment].start_node)
  }

  part else panic("an end's points are on its street")
}

fn is_dead_end(town: Network, points: [Point]) -> Bool {
  points is [:node(node)] and town.streets_at(node).size == 1
}
