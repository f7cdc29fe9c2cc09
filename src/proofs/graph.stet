// Why a street's graph has a link for each of its legs, and its routes are the street's paths.
part of paths

spec fn StreetGraph.has_step(self, step: Step) -> Bool {
  @vertices.get(step.from) is some(from)
    and @vertices.get(step.to) is some(to)
    and @links_at(from).has(Link { span: step.span, to })
}

pub spec fn StreetGraph.is_graph_of(self, way: Road) -> Bool {
  opaque
  every step: Step { @has_step(step) == way.has_step(step) }
}

// They're all of the segment's cuts, in order.
spec fn are_cuts(town: Network, stops: [Point], segment: Int, cuts: [Feet]) -> Bool {
  cuts.size > 0
    and cuts[0] == 0
    and (every offset: Feet {
      cuts.has(offset) == road.is_cut(town, stops, segment, offset)
    })
    and every j in 0..cuts.size {
      every i in 0..j { cuts[i] < cuts[j] }
    }
}

proof fn next_leg(town: Network, stops: [Point], cuts: [Feet], i: Int, span: Span) {
  require are_cuts(town, stops, span.segment, cuts), 0 < i < cuts.size
  require span.start == cuts[i - 1], span.end == cuts[i]
  claim road.is_leg(town, stops, span)
  claim every other: Span {
    if other.segment == span.segment
        and span.start <= other.start < span.end
        and road.is_leg(town, stops, other) {
      other == span
    }
  }
}

spec fn StreetGraph.point_of(self, vertex: Int) -> Point {
  if 0 <= vertex < @points.size { @points[vertex] } else { :node("") }
}

spec fn StreetGraph.steps_of(self, start: Int, route: [Link]) -> [Step] {
  claim result.size == route.size
  claim every k, link in route {
    result[k] == Step {
      from: @point_of(vertex_at(start, route, k)),
      span: link.span,
      to: @point_of(link.to),
    }
  }

  range_list(0, route.size).map(k => {
    Step {
      from: @point_of(vertex_at(start, route, k)),
      span: route[k].span,
      to: @point_of(route[k].to),
    }
  })
}

proof fn route_is_a_path(graph: StreetGraph, way: Road, start: Size, goal: Size, route: [Link]) {
  spec steps = graph.steps_of(start, route)

  require graph.is_graph_of(way), start < graph.links.size, graph.is_route(start, goal, route)

  claim way.is_path(graph.point_of(start), graph.point_of(goal), steps)
  claim road.spans_of(steps) == route.map(link => link.span)

  prove every k in 0..=route.size {
    road.point_at(graph.point_of(start), steps, k) == graph.point_of(vertex_at(start, route, k))
      and 0 <= vertex_at(start, route, k) < graph.links.size
  }

  prove every k in 0..route.size { graph.has_step(steps[k]) }
}

spec fn StreetGraph.route_of(self, steps: [Step]) -> [Link] {
  steps.map(step => Link { span: step.span, to: @vertices.get(step.to) else 0 })
}

proof fn path_is_a_route(graph: StreetGraph, way: Road, start: Size, goal: Size, steps: [Step]) {
  spec route = graph.route_of(steps)

  require graph.is_graph_of(way), start < graph.links.size, goal < graph.links.size
  require way.is_path(graph.point_of(start), graph.point_of(goal), steps)

  claim graph.is_route(start, goal, route)
  claim road.spans_of(steps) == route.map(link => link.span)

  prove every k in 0..steps.size { graph.has_step(steps[k]) }
  prove every k in 0..=steps.size {
    graph.vertices.get(road.point_at(graph.point_of(start), steps, k)) is some(vertex)
      and vertex == vertex_at(start, route, k)
  }
}

// A leg leads to just one point, so routes with the same spans have the same links.
proof fn spans_settle_a_route(
  graph: StreetGraph,
  way: Road,
  start: Size,
  goal: Size,
  a: [Link],
  b: [Link],
) {
  require graph.is_graph_of(way), start < graph.links.size
  require graph.is_route(start, goal, a), graph.is_route(start, goal, b)
  require a.map(link => link.span) == b.map(link => link.span)
  claim a == b

  route_is_a_path(graph, way, start, goal, a)
  route_is_a_path(graph, way, start, goal, b)
  road.spans_settle_a_path(
    way,
    graph.point_of(start),
    graph.point_of(goal),
    graph.steps_of(start, a),
    graph.steps_of(start, b),
    a.size,
  )
  prove every k in 0..a.size {
    graph.steps_of(start, a)[k] == graph.steps_of(start, b)[k] and a[k] == b[k]
  }
}

proof fn routes_are_paths(
  graph: StreetGraph,
  way: Road,
  start: Size,
  goal: Size,
  routes: [List<Link>],
  found: [List<Span>],
) {
  spec from = graph.point_of(start)
  spec to = graph.point_of(goal)

  require graph.is_graph_of(way), start < graph.links.size, goal < graph.links.size
  require graph.are_routes(start, goal, routes), every route in routes { route.size <= 1 << 48 }
  require found.size == routes.size,
    every i, route in routes { found[i] == route.map(link => link.span) }

  claim are_paths_of(found, way, from, to)

  prove every i in 0..found.size {
    any steps: List<Step> {
      way.is_path(from, to, steps) and road.spans_of(steps) == found[i]
    }
  } by {
    route_is_a_path(graph, way, start, goal, routes[i])
  }

  if found.size > 1 {
    if found[0] == found[1] {
      spans_settle_a_route(graph, way, start, goal, routes[0], routes[1])
    }
  } else {
    prove every steps: List<Step> {
      if way.is_path(from, to, steps) { found.size == 1 and found[0] == road.spans_of(steps) }
    } by {
      path_is_a_route(graph, way, start, goal, steps)
    }
  }
}
