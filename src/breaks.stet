// Tells when a name may mean a place beyond a break in its street, where no path would find it.
import ./groups { Groups }
import ./network { Network, Point, StreetIndex }
import ./parts { clusters_of }
import ./places { End }

// Whether an end fits a cross street or a landmark that can be reached from the other end, and one
// that can't. One at a dead end may go unreached, since a railway leaves a dead end on each side.
pub fn is_split(town: Network, street: StreetIndex, end: End, other: End) -> Bool {
  if end.sites.size < 2 { return false }
  features = features_of(town, street, end)
  if features.size < 2 { return false }
  clusters = clusters_of(town, street)
  var named = Set<Size>(), must_be_reached = Set<List<Size>>()
  for points in features {
    own = points.map(point => cluster_at(town, clusters, point))
    named.extend(own)
    if not is_dead_end(town, points) { must_be_reached.add(own) }
  }

  // The other end's features are tried singly too, or in "from Oak to Oak" each would reach itself.
  (features_of(town, street, other) + [other.points()]).any(starts => {
    reached = Set.of(starts.map(point => cluster_at(town, clusters, point)))
    reached.any(cluster => named.has(cluster))
      and not must_be_reached.all(own => own.any(cluster => reached.has(cluster)))
  })
}

// The corners of each cross street that this end names, and the one point of each landmark.
fn features_of(town: Network, street: StreetIndex, end: End) -> List<List<Point>> {
  :named(name) = end.place else return []
  points = end.points()
  var features = List<List<Point>>()
  for crossing in town.streets_named(name) {
    corners = points.filter(point => point is :node(node) and town.streets_at(node).has(crossing))
    if crossing != street and not corners.is_empty() { features.push(corners) }
  }

  on_street = Set.of(points)
  for point in town.landmarks_named(name) {
    if on_street.has(point) { features.push([point]) }
  }

  features
}

fn cluster_at(town: Network, clusters: Groups, point: Point) -> Size {
  cluster = match point {
    :node(node) => clusters.at(node)
    :along(segment, _) => clusters.at(town.segments[segment].start_node)
  }

  cluster else panic("an end's points are on its street")
}

fn is_dead_end(town: Network, points: [Point]) -> Bool {
  points is [:node(node)] and town.streets_at(node).size == 1
}
