// Why every route adds either all of a chain's legs or no ground at all.
part of paths

spec fn label(labels: [Size], vertex: Int) -> Int {
  if 0 <= vertex < labels.size { labels[vertex] } else { -1 }
}

spec fn Trip.is_gain(self, span: Span) -> Bool {
  span.start < span.end and every lot in @lots {
    not (lot.segment == span.segment and lot.start <= span.start and span.end <= lot.end)
  }
}

spec fn Chain.is_leg(self, from: Int, span: Span, to: Int) -> Bool {
  stage = label(@stages, from)
  0 <= stage < @legs.size
    and @legs[stage].from == from
    and @legs[stage].span == span
    and @legs[stage].to == to
}

spec fn Chain.permits(self, trip: Trip, from: Int, link: Link) -> Bool {
  label(@gates, from) == label(@gates, link.to)
    or (label(@gates, from) == from
      and label(@gates, link.to) == link.to
      and @is_step(trip, from, link))
}

spec fn Chain.is_step(self, trip: Trip, from: Int, link: Link) -> Bool {
  if trip.is_gain(link.span) {
    @is_leg(from, link.span, link.to) or @is_leg(link.to, link.span, from)
  } else {
    label(@stages, from) == label(@stages, link.to)
  }
}

spec fn Chain.is_ordered(self, trip: Trip) -> Bool {
  last = label(@stages, trip.goal)
  label(@stages, trip.start) == 0 and (last == 0 or last == @legs.size) and every i, leg in @legs {
    label(@stages, leg.from) == i
      and label(@stages, leg.to) == if i + 1 < @legs.size { i + 1 } else { last }
  }
}

spec fn StreetGraph.is_bound_by(self, trip: Trip, chain: Chain) -> Bool {
  label(chain.gates, trip.start) == trip.start
    and label(chain.gates, trip.goal) == trip.goal
    and chain.is_ordered(trip)
    and every from, links in @links {
      every link in links { chain.permits(trip, from, link) }
    }
}

// Where a route came to the label that it has after `k` links, and where it's about to leave it.
spec fn arrival(labels: [Size], start: Int, route: [Link], k: Int) -> Int {
  spec here = label(labels, vertex_at(start, route, k))

  require 0 <= k <= route.size

  claim 0 <= result <= k and label(labels, vertex_at(start, route, result)) == here
  claim result == 0 or label(labels, vertex_at(start, route, result - 1)) != here

  if k == 0
      or label(labels, vertex_at(start, route, k - 1))
        != label(labels, vertex_at(start, route, k)) {
    return k
  }

  arrival(labels, start, route, k - 1)
}

spec fn departure(labels: [Size], start: Int, route: [Link], k: Int) -> Int {
  spec here = label(labels, vertex_at(start, route, k))

  require 0 <= k <= route.size
  decreases route.size - k

  claim k <= result <= route.size and label(labels, vertex_at(start, route, result)) == here
  claim result == route.size or label(labels, route[result].to) != here

  if k == route.size or label(labels, route[k].to) != label(labels, vertex_at(start, route, k)) {
    return k
  }

  departure(labels, start, route, k + 1)
}

// A route that went into a pocket would pass its gate twice.
proof fn avoids_pockets(graph: StreetGraph, trip: Trip, chain: Chain, route: [Link], k: Int) {
  require graph.is_bound_by(trip, chain), graph.is_route(trip.start, trip.goal, route)
  require 0 <= k <= route.size
  claim label(chain.gates, vertex_at(trip.start, route, k)) == vertex_at(trip.start, route, k)

  gate = label(chain.gates, vertex_at(trip.start, route, k))
  first = arrival(chain.gates, trip.start, route, k)
  last = departure(chain.gates, trip.start, route, k)
  prove every i, link in route { chain.permits(trip, vertex_at(trip.start, route, i), link) }
  prove vertex_at(trip.start, route, first) == gate
  prove vertex_at(trip.start, route, last) == gate
}

// The route changes stage only by the chain's legs, and passes no vertex twice.
spec fn Chain.guides(self, trip: Trip, route: [Link]) -> Bool {
  @is_ordered(trip)
    and vertex_at(trip.start, route, route.size) == trip.goal
    and (every k, link in route { @is_step(trip, vertex_at(trip.start, route, k), link) })
    and every j in 0..=route.size {
      every i in 0..j {
        vertex_at(trip.start, route, i) != vertex_at(trip.start, route, j)
      }
    }
}

proof fn route_is_guided(graph: StreetGraph, trip: Trip, chain: Chain, route: [Link]) {
  require graph.is_bound_by(trip, chain), graph.is_route(trip.start, trip.goal, route)
  claim chain.guides(trip, route)

  prove every k, link in route { chain.is_step(trip, vertex_at(trip.start, route, k), link) } by {
    avoids_pockets(graph, trip, chain, route, k)
    avoids_pockets(graph, trip, chain, route, k + 1)  // Nor is the link's far end in one.
  }
}

// Whether the route's link at `k` is the leg at `index`, taken either way.
spec fn Chain.is_taken_at(self, trip: Trip, route: [Link], index: Int, k: Int) -> Bool {
  0 <= k < route.size
    and 0 <= index < @legs.size
    and trip.is_gain(route[k].span)
    and route[k].span == @legs[index].span
    and ((vertex_at(trip.start, route, k) == @legs[index].from and route[k].to == @legs[index].to)
      or (vertex_at(trip.start, route, k) == @legs[index].to and route[k].to == @legs[index].from))
}

spec fn Chain.is_taken(self, trip: Trip, route: [Link], index: Int) -> Bool {
  any k in 0..route.size { @is_taken_at(trip, route, index, k) }
}

// A stage between two legs has no other way in or out, and a route can't use one leg for both.
proof fn takes_both_legs(trip: Trip, chain: Chain, route: [Link], k: Int) {
  spec stage = label(chain.stages, vertex_at(trip.start, route, k))

  require chain.guides(trip, route), 0 <= k <= route.size, 0 < stage < chain.legs.size

  claim chain.is_taken(trip, route, stage - 1), chain.is_taken(trip, route, stage)

  inward = arrival(chain.stages, trip.start, route, k) - 1
  outward = departure(chain.stages, trip.start, route, k)
  prove 0 <= inward < outward < route.size
  prove chain.is_taken_at(trip, route, stage - 1, inward)
    or chain.is_taken_at(trip, route, stage, inward)
  prove chain.is_taken_at(trip, route, stage - 1, outward)
    or chain.is_taken_at(trip, route, stage, outward)
  prove vertex_at(trip.start, route, inward) != vertex_at(trip.start, route, outward + 1)
}

proof fn takes_all_or_none(trip: Trip, chain: Chain, route: [Link], index: Int) {
  require chain.guides(trip, route), 0 <= index < chain.legs.size
  decreases index
  claim chain.is_taken(trip, route, index) == chain.is_taken(trip, route, 0)

  if index > 0 {
    takes_all_or_none(trip, chain, route, index - 1)
    prove every k in 0..route.size {
      if chain.is_taken_at(trip, route, index - 1, k) or chain.is_taken_at(trip, route, index, k) {
        chain.is_taken(trip, route, index - 1) and chain.is_taken(trip, route, index)
      }
    } by {
      takes_both_legs(
        trip,
        chain,
        route,
        if label(chain.stages, route[k].to) == index { k + 1 } else { k },
      )
    }
  }
}

spec fn Trip.gains_on(self, route: [Link]) -> Bool {
  any link in route { @is_gain(link.span) }
}

spec fn Trip.covers(self, route: [Link], foot: Foot) -> Bool {
  road.covers(route.map(link => link.span), foot) or road.covers(@lots, foot)
}

proof fn chain_settles_the_ground(trip: Trip, chain: Chain, route: [Link], foot: Foot) {
  require chain.guides(trip, route)
  claim trip.covers(route, foot)
    == (road.covers(trip.lots, foot)
      or (trip.gains_on(route) and any leg in chain.legs { road.is_in(foot, leg.span) }))

  prove every index in 0..chain.legs.size {
    chain.is_taken(trip, route, index) == chain.is_taken(trip, route, 0)
  } by {
    takes_all_or_none(trip, chain, route, index)
  }

  prove every k, link in route {
    if trip.is_gain(link.span) {
      chain.is_taken_at(trip, route, label(chain.stages, link.to), k)
        or chain.is_taken_at(trip, route, label(chain.stages, vertex_at(trip.start, route, k)), k)
    }
  }

  prove if trip.gains_on(route) { chain.is_taken(trip, route, 0) }
}

spec fn Trip.is_stretch(self, stretch: [Span], route: [Link]) -> Bool {
  is_stretch_of(stretch, route.map(link => link.span), @lots)
}

// Some route has this stretch.
spec fn StreetGraph.has_stretch(self, trip: Trip, stretch: [Span]) -> Bool {
  any route: List<Link> {
    @is_route(trip.start, trip.goal, route) and trip.is_stretch(stretch, route)
  }
}

// Every route that adds some ground, or every route that adds none, has one of these stretches.
spec fn StreetGraph.is_summed_up(self, trip: Trip, found: [List<Span>], is_gaining: Bool) -> Bool {
  every route: List<Link> {
    if @is_route(trip.start, trip.goal, route) and trip.gains_on(route) == is_gaining {
      any stretch in found { trip.is_stretch(stretch, route) }
    }
  }
}

spec fn StreetGraph.are_stretches(self, trip: Trip, found: [List<Span>]) -> Bool {
  (every stretch in found { @has_stretch(trip, stretch) })
    and (has_rivals(found)
      or (@is_summed_up(trip, found, true) and @is_summed_up(trip, found, false)))
}

proof fn one_route_stands_for_all(
  graph: StreetGraph,
  trip: Trip,
  chain: Chain,
  route: [Link],
  stretch: [Span],
) {
  require graph.is_bound_by(trip, chain), graph.is_route(trip.start, trip.goal, route)
  require trip.is_stretch(stretch, route)
  claim every other: List<Link> {
    if graph.is_route(trip.start, trip.goal, other)
        and trip.gains_on(other) == trip.gains_on(route) {
      trip.is_stretch(stretch, other)
    }
  } by {
    route_is_guided(graph, trip, chain, route)  // The one chain guides both routes,
    route_is_guided(graph, trip, chain, other)
    prove every foot: Foot { trip.covers(other, foot) == trip.covers(route, foot) } by {
      chain_settles_the_ground(trip, chain, route, foot)
      chain_settles_the_ground(trip, chain, other, foot)  // so it gives both the same ground.
    }
  }
}

// A route can't add ground if there are no legs, or reach another stage without adding some.
proof fn chain_settles_the_gain(graph: StreetGraph, trip: Trip, chain: Chain) {
  require graph.is_bound_by(trip, chain)
  claim every route: List<Link> {
    if graph.is_route(trip.start, trip.goal, route) {
      if trip.gains_on(route) { chain.legs.size > 0 } else { label(chain.stages, trip.goal) == 0 }
    }
  } by {
    route_is_guided(graph, trip, chain, route)
    prove trip.gains_on(route) or departure(chain.stages, trip.start, route, 0) == route.size
  }
}

proof fn routes_give_stretches(graph: StreetGraph, way: Road, trip: Trip, found: [List<Span>]) {
  spec from = graph.point_of(trip.start)
  spec to = graph.point_of(trip.goal)

  require graph.is_graph_of(way), trip.start < graph.links.size, trip.goal < graph.links.size
  require graph.are_stretches(trip, found)

  claim are_stretches_of(found, way, from, to, trip.lots)

  prove every stretch in found {
    every route: List<Link> {
      if graph.is_route(trip.start, trip.goal, route) and trip.is_stretch(stretch, route) {
        any steps: List<Step> {
          way.is_path(from, to, steps) and is_stretch_of(stretch, road.spans_of(steps), trip.lots)
        }
      }
    }
  } by {
    route_is_a_path(graph, way, trip.start, trip.goal, route)
  }

  if not has_rivals(found) {
    prove every steps: List<Step> {
      if way.is_path(from, to, steps) {
        any stretch in found { is_stretch_of(stretch, road.spans_of(steps), trip.lots) }
      }
    } by {
      path_is_a_route(graph, way, trip.start, trip.goal, steps)
    }
  }
}
