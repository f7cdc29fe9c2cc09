// Looks for other stretches, where the first and last routes differ only in links that add no
// ground. There can be billions of such routes, with one between them that does add some.
//
// This file only proposes. chain.stet checks each answer.
part of paths

// For each vertex, itself if some route passes it. Otherwise it's in a pocket, such as a side
// branch, and this is the one vertex by which a route could get in or out.
fn StreetGraph.gates(self, trip: Trip) -> List<Size> {
  // A route passes a vertex just when no other vertex cuts it off from both of the trip's ends.
  root = @links.size
  var successors = @links.map(links => links.map(link => Int(link.to)))
  successors.push([trip.start, trip.goal])
  tree = Graph.of_lists(successors).dominators(root).tree

  // Any gate will do for a vertex that can't be reached at all.
  var gates = List.filled(@links.size, trip.start)
  for vertex in reverse tree.postorder([root]) {
    for child in tree.successors(vertex) {
      gates[child] = if vertex == root { child } else { gates[vertex] }
    }
  }

  gates
}

// The first route usually adds some, and is much quicker to find than one through a given leg.
fn StreetGraph.route_with_ground(self, trip: Trip) -> List<Link>? {
  claim if result is some(route) { @is_route(trip.start, trip.goal, route) }

  first = try @search(trip.start, trip.goal, is_reversed: false)
  if first.any(link => trip.gains_by(link.span)) { first } else { @route_beyond(trip, Set()) }
}

// A route that adds some ground besides these spans, if there is one.
fn StreetGraph.route_beyond(self, trip: Trip, known: Set<Span>) -> List<Link>? {
  claim if result is some(route) { @is_route(trip.start, trip.goal, route) }

  gates = @gates(trip)
  for from, links in @links {
    for Link { span, to } in links {
      if gates[from] != gates[to] and trip.gains_by(span) and not known.has(span) {
        return @route_through(trip, Leg { from, span, to })
      }
    }
  }

  none
}

// Joins the leg's two ends to the trip's two, by a flow of 2. Each vertex is split into a way in
// and a way out, with room for 1 between them, so that the route passes none twice.
fn StreetGraph.route_through(self, trip: Trip, leg: Leg) -> List<Link> {
  claim @is_route(trip.start, trip.goal, result)

  count = @links.size
  (source, sink) = (2 * count, 2 * count + 1)
  var edges = List<(Int, Int)>()
  for from, links in @links {
    for link in links { edges.push((count + from, link.to)) }
  }

  for vertex in 0..count { edges.push((vertex, count + vertex)) }
  for vertex in [leg.from, leg.to] { edges.push((source, vertex)) }
  for vertex in [trip.start, trip.goal] { edges.push((count + vertex, sink)) }
  pipes = graph.Network.from_edges(sink + 1, edges) else panic("a street has under 2^30 links")
  flow = pipes.max_flow(source, sink, List.filled(edges.size, u32(1)))

  var spans: List<Span> = [leg.span]
  for i, span in @spans() {
    if flow.edge_flows[i] > 0 { spans.push(span) }
  }

  @route_by(trip, spans)
}

// Vertices are in the same zone if they're joined by links that add no ground.
fn StreetGraph.zones(self, trip: Trip) -> List<Size> {
  var joined = graph.UnionFind.new()
  for from, links in @links {
    for link in links {
      if not trip.gains_by(link.span) { _ = joined.union(from, link.to) }
    }
  }

  joined.labels(@links.size)
}

// The chain that there would be, if this route's ground were the only ground that any route adds.
fn StreetGraph.chain_along(self, trip: Trip, route: [Link]) -> Chain {
  claim (result.legs.size > 0) == trip.gains_on(route)

  zones = @zones(trip)
  var legs = List<Leg>(), from = trip.start
  var stage_by_zone = Map.of_pairs([(zones[from], Size(0))])
  for Link { span, to } in route {
    if trip.gains_by(span) { legs.push(Leg { from, span, to }) }
    _ = stage_by_zone.get_or_insert(zones[to], legs.size)
    from = to
  }

  // Any stage will do for a zone that the route doesn't visit.
  Chain { legs, gates: @gates(trip), stages: zones.map(zone => stage_by_zone.get(zone) else 0) }
}

// A route that adds some ground, but not just these legs, whose chain didn't hold.
fn StreetGraph.rival_of(self, trip: Trip, legs: [Leg]) -> List<Link> {
  claim @is_route(trip.start, trip.goal, result)

  if @route_beyond(trip, Set.of(legs.map(leg => leg.span))) is some(detour) { return detour }

  // Then they visit a zone twice, so there's a shortcut past the leg into it or the leg out of it.
  zones = @zones(trip)
  var visits = Map.of_pairs([(zones[trip.start], 1)])
  for leg in legs { visits.increment(zones[leg.to]) }
  inward = legs.find_where(leg => visits.get(zones[leg.to]) != 1) else panic("a zone is repeated")
  for skipped in legs[inward..=inward + 1] {
    rest = @narrowed_to(@spans().filter(span => span != skipped.span))
    if rest.route_with_ground(trip) is some(shortcut) { return shortcut }
  }

  panic("a shortcut past one of the two legs takes the other")
}
