// Why a depth-first search finds the first route, and why a route that's first and last is alone.
part of paths

spec fn vertex_at(start: Int, route: [Link], k: Int) -> Int {
  if 0 < k <= route.size { route[k - 1].to } else { start }
}

spec fn StreetGraph.links_at(self, vertex: Int) -> [Link] {
  if 0 <= vertex < @links.size { @links[vertex] } else { [] }
}

// The link that a search tries after it has tried `count` others from this vertex.
spec fn StreetGraph.nth_link(self, vertex: Int, count: Int, is_reversed: Bool) -> Link {
  require 0 <= count < @links_at(vertex).size

  links = @links_at(vertex)
  links[if is_reversed { links.size - 1 - count } else { count }]
}

// Each link leaves from where the last arrived, and no vertex is passed twice.
spec fn StreetGraph.is_trail(self, start: Int, trail: [Link]) -> Bool {
  (every k, link in trail {
    @links_at(vertex_at(start, trail, k)).has(link) and link.to < @links.size
  })
    and every j in 0..=trail.size {
      every i in 0..j { vertex_at(start, trail, i) != vertex_at(start, trail, j) }
    }
}

spec fn StreetGraph.is_route(self, start: Int, goal: Int, route: [Link]) -> Bool {
  @is_trail(start, route) and vertex_at(start, route, route.size) == goal
}

// They're every route, or else two different ones.
spec fn StreetGraph.are_routes(self, start: Int, goal: Int, routes: [List<Link>]) -> Bool {
  (every route in routes { @is_route(start, goal, route) })
    and if routes.size > 1 {
      routes.size == 2 and routes[0] != routes[1]
    } else {
      every route: List<Link> {
        if @is_route(start, goal, route) { routes.has(route) }
      }
    }
}

// No route to the goal begins this way.
spec fn StreetGraph.is_ruled_out(self, start: Int, goal: Int, beginning: [Link]) -> Bool {
  opaque
  every route: List<Link> {
    not (@is_route(start, goal, route) and beginning.is_prefix_of(route))
  }
}

// At each vertex of the route, the links that come before its own are ruled out.
spec fn StreetGraph.is_first(
  self,
  start: Int,
  goal: Int,
  route: [Link],
  is_reversed: Bool,
) -> Bool {
  every k, link in route {
    vertex = vertex_at(start, route, k)
    every j in 0..@links_at(vertex).size {
      if @nth_link(vertex, j, is_reversed) == link {
        every i in 0..j {
          @is_ruled_out(start, goal, route[..k] + [@nth_link(vertex, i, is_reversed)])
        }
      }
    }
  }
}

// The trail goes on by the last link that was tried, and all that were tried lead to seen vertices.
spec fn StreetGraph.has_tried(
  self,
  start: Int,
  trail: [Link],
  tried: [Size],
  is_reversed: Bool,
  is_seen: [Bool],
) -> Bool {
  every k, count in tried {
    vertex = vertex_at(start, trail, k)
    count <= @links_at(vertex).size
      and (k >= trail.size or (count > 0 and trail[k] == @nth_link(vertex, count - 1, is_reversed)))
      and every i in 0..count { is_seen.get(@nth_link(vertex, i, is_reversed).to) == true }
  }
}

spec fn StreetGraph.has_ruled_out(
  self,
  start: Int,
  goal: Int,
  trail: [Link],
  tried: [Size],
  is_reversed: Bool,
) -> Bool {
  every k in 0..min(tried.size, trail.size + 1) {
    vertex = vertex_at(start, trail, k)
    every i in 0..min(
      if k < trail.size { tried[k] - 1 } else { tried[k] },
      @links_at(vertex).size,
    ) {
      @is_ruled_out(start, goal, trail[..k] + [@nth_link(vertex, i, is_reversed)])
    }
  }
}

spec fn is_on_trail(start: Int, trail: [Link], vertex: Int) -> Bool {
  vertex == start or any link in trail { link.to == vertex }
}

// A vertex that the search has backed out of isn't the goal, and leads only to seen ones.
spec fn StreetGraph.is_hemmed_in(
  self,
  start: Int,
  goal: Int,
  trail: [Link],
  is_seen: [Bool],
) -> Bool {
  every vertex in 0..is_seen.size {
    if is_seen[vertex] and not is_on_trail(start, trail, vertex) {
      vertex != goal and every link in @links_at(vertex) { is_seen.get(link.to) == true }
    }
  }
}

// A route can't go back to its trail, so once it's among the seen vertices it never leaves them.
proof fn seen_is_ruled_out(
  graph: StreetGraph,
  start: Int,
  goal: Int,
  trail: [Link],
  is_seen: [Bool],
  link: Link,
) {
  require graph.is_hemmed_in(start, goal, trail, is_seen), is_seen.get(link.to) == true
  claim graph.is_ruled_out(start, goal, trail + [link])

  prove every route: List<Link> {
    if graph.is_route(start, goal, route) { not (trail + [link]).is_prefix_of(route) }
  } by {
    stays_hemmed_in(graph, start, goal, trail, is_seen, route, trail.size)
  }
}

proof fn stays_hemmed_in(
  graph: StreetGraph,
  start: Int,
  goal: Int,
  trail: [Link],
  is_seen: [Bool],
  route: [Link],
  k: Int,
) {
  require graph.is_hemmed_in(start, goal, trail, is_seen), graph.is_trail(start, route)
  require trail.is_prefix_of(route), trail.size <= k < route.size, is_seen.get(route[k].to) == true
  decreases route.size - k
  claim vertex_at(start, route, route.size) != goal

  if k + 1 < route.size {
    stays_hemmed_in(graph, start, goal, trail, is_seen, route, k + 1)
  }
}

proof fn all_links_ruled_out(
  graph: StreetGraph,
  start: Int,
  goal: Int,
  trail: [Link],
  is_reversed: Bool,
) {
  spec vertex = vertex_at(start, trail, trail.size)

  require vertex != goal
  require every i in 0..graph.links_at(vertex).size {
    graph.is_ruled_out(start, goal, trail + [graph.nth_link(vertex, i, is_reversed)])
  }

  claim graph.is_ruled_out(start, goal, trail)

  prove every route: List<Link> {
    if graph.is_route(start, goal, route) { not trail.is_prefix_of(route) }
  } by {
    link = route[trail.size]
    links = graph.links_at(vertex)
    at = links.find(link) else 0
    prove graph.nth_link(vertex, if is_reversed { links.size - 1 - at } else { at }, is_reversed)
      == link
  }
}

proof fn goes_on(graph: StreetGraph, start: Int, goal: Int, route: [Link], k: Int) {
  require graph.is_route(start, goal, route), 0 <= k < route.size <= 1 << 48
  claim not graph.is_ruled_out(start, goal, route[..k] + [route[k]])
}

// Where another route first turned off, its link would be earlier in one order or the other.
proof fn first_and_last_is_alone(
  graph: StreetGraph,
  start: Int,
  goal: Int,
  first: [Link],
  route: [Link],
  k: Int,
) {
  require graph.is_route(start, goal, first), graph.is_route(start, goal, route)
  require graph.is_first(start, goal, first, false), graph.is_first(start, goal, first, true)
  require 0 <= k <= first.size, k <= route.size <= 1 << 48, first[..k] == route[..k]
  decreases first.size - k
  claim route == first

  if k < first.size {
    goes_on(graph, start, goal, route, k)
    first_and_last_is_alone(graph, start, goal, first, route, k + 1)
  }
}
