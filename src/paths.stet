// Finds the ways from one point to another along a single street and across its jogs.
import graph { Graph }
import ./network { Network, Point, SegmentIndex, StreetIndex }
import ./pieces { Feet }
import ./road { Foot, Road, Step }

part chain, detours, proofs/chain, proofs/graph, proofs/search

// Part of one segment.
pub data Span { segment: SegmentIndex, start: Feet, end: Feet } where start <= end

// A link across a jog has an empty span, since it covers no ground.
data Link { span: Span, to: Size }

// One street, with a vertex at each of its nodes and at each point where a path may stop.
pub type StreetGraph {
  pub readonly way: ProofOnly<Road>,
  vertices: Map<Point, Size> = Map(),
  links: List<List<Link>> = [],
  points: ProofOnly<List<Point>> = proof_only([]),
}
  claim @points.size == @links.size
  claim @points == @vertices.keys()
  claim every point, vertex in @vertices { vertex < @points.size and @points[vertex] == point }
  claim every vertex, point in @points { @vertices.get(point) == vertex }
  claim every links in @links {
    every link in links { link.to < @links.size }
  }
  claim every links in @links {
    every j in 0..links.size {
      every i in 0..j { links[i] != links[j] }
    }
  }

pub fn StreetGraph.new(town: Network, street: StreetIndex, stops: [Point]) -> StreetGraph {
  claim identical(result.way, Road { town, street, stops }), result.is_graph_of(result.way)

  var graph = StreetGraph { way: proof_only(Road { town, street, stops }) }
  segments = town.streets[street].segments
  for done, segment in segments {
    invariant every step: Step {
      graph.has_step(step)
        == (segments[..done].has(step.span.segment)
          and road.is_leg(town, stops, step.span)
          and step.is_along(town))
    }

    graph.add_segment(town, segment, stops)
  }

  spec own = graph
  jogs = town.streets[street].jogs
  for done, jog in jogs {
    invariant every step: Step {
      graph.has_step(step)
        == (own.has_step(step) or (jogs[..done].has(step.span.segment) and step.is_across(town)))
    }

    block = town.segments[jog]
    graph.add_leg(
      :node(block.start_node),
      Span { segment: jog, start: 0, end: 0 },
      :node(block.end_node),
    )
  }

  graph
}

fn StreetGraph.add_segment(edit self, town: Network, segment: SegmentIndex, stops: [Point]) {
  claim every step: Step {
    @has_step(step)
      == ((old self).has_step(step)
        or (step.span.segment == segment
          and road.is_leg(town, stops, step.span)
          and step.is_along(town)))
  }

  cuts = cuts_of(town, segment, stops)
  for i in 1..cuts.size {
    invariant every step: Step {
      @has_step(step)
        == ((old self).has_step(step)
          or (step.span.segment == segment
            and step.span.start < cuts[i - 1]
            and road.is_leg(town, stops, step.span)
            and step.is_along(town)))
    }

    span = Span { segment, start: cuts[i - 1], end: cuts[i] }
    proof next_leg(town, stops, cuts, i, span)
    from = town.point(segment, span.start)
    to = town.point(segment, span.end)

    @add_leg(from, span, to)
  }
}

fn cuts_of(town: Network, segment: SegmentIndex, stops: [Point]) -> List<Feet> {
  claim are_cuts(town, stops, segment, result)

  var cuts: List<Feet> = [0, town.segments[segment].length]
  for stop in stops {
    invariant every j in 0..cuts.size {
      every i in 0..j { cuts[i] != cuts[j] }
    }

    if stop is :along(on, offset) and on == segment { _ = cuts.push_unique(offset) }
  }

  cuts.sort()
  cuts
}

fn StreetGraph.add_leg(edit self, from: Point, span: Span, to: Point) {
  claim every step: Step {
    @has_step(step) == ((old self).has_step(step) or (step.span == span and step.joins(from, to)))
  }

  start = @add_vertex(from)
  end = @add_vertex(to)
  _ = @links[start].push_unique(Link { span, to: end })
  _ = @links[end].push_unique(Link { span, to: start })
}

fn StreetGraph.add_vertex(edit self, point: Point) -> Size {
  claim @vertices.get(point) == result
  claim every known, vertex in old @vertices { @vertices.get(known) == vertex }
  claim every step: Step { @has_step(step) == (old self).has_step(step) }

  vertex = @vertices.get_or_insert(point, @links.size)
  if vertex == @links.size {
    @links.push([])
    @points = proof_only(@points + [point])
  }

  vertex
}

// Each is a path. Either they're two different ones, or there's no other.
pub spec fn are_paths_of(found: [List<Span>], way: Road, from: Point, to: Point) -> Bool {
  opaque
  (every spans in found {
    any steps: List<Step> {
      way.is_path(from, to, steps) and road.spans_of(steps) == spans
    }
  })
    and if found.size > 1 {
      found.size == 2 and found[0] != found[1]
    } else {
      every steps: List<Step> {
        if way.is_path(from, to, steps) { found.size == 1 and found[0] == road.spans_of(steps) }
      }
    }
}

// Returns no path, the only path, or two different paths if there are two or more. A path never
// passes a point twice.
//
// A depth-first search finds the path that's first in the order of each vertex's links, and with
// that order reversed it finds the last. They're the same only if there's no other, so there's no
// need to list every path, and a divided road can have billions.
pub fn StreetGraph.paths(self, from: Point, to: Point) -> List<List<Span>> {
  proved require @is_graph_of(@way)
  claim are_paths_of(result, @way, from, to)

  (start, goal) = (@vertex_of(from), @vertex_of(to))
  routes = @routes(start, goal)
  found = routes.map(route => route.map(link => link.span))
  proof routes_are_paths(self, @way, start, goal, routes, found)
  found
}

pub spec fn is_stretch_of(stretch: [Span], path: [Span], lots: [Span]) -> Bool {
  opaque
  road.is_tidy(stretch) and every foot: Foot {
    road.covers(stretch, foot) == (road.covers(path, foot) or road.covers(lots, foot))
  }
}

pub spec fn has_rivals(found: [List<Span>]) -> Bool {
  found.size == 2 and found[0] != found[1] and found[0].size > 0 and found[1].size > 0
}

// Each is a path's stretch. Either they're two different ones with some length, or there's no
// other.
pub spec fn are_stretches_of(
  found: [List<Span>],
  way: Road,
  from: Point,
  to: Point,
  lots: [Span],
) -> Bool {
  opaque
  (every stretch in found {
    any steps: List<Step> {
      way.is_path(from, to, steps) and is_stretch_of(stretch, road.spans_of(steps), lots)
    }
  })
    and (has_rivals(found) or every steps: List<Step> {
      if way.is_path(from, to, steps) {
        any stretch in found { is_stretch_of(stretch, road.spans_of(steps), lots) }
      }
    })
}

// The ground that each path covers, together with these lots. If two paths cover different ground,
// and both have some length, it returns just two such stretches.
pub fn StreetGraph.stretches(self, from: Point, to: Point, lots: [Span]) -> List<List<Span>> {
  proved require @is_graph_of(@way)
  claim are_stretches_of(result, @way, from, to, lots)

  outermost = @paths(from, to).map(path => stretch_of(path, lots))
  if outermost.size < 2 or are_rivals(outermost) { return outermost }
  trip = Trip { start: @vertex_of(from), goal: @vertex_of(to), lots }
  found = @stretches_in_full(trip)
  proof routes_give_stretches(self, @way, trip, found)
  found
}

// A path that covers some ground, if there is one.
pub fn StreetGraph.path_with_ground(self, from: Point, to: Point) -> List<Step>? {
  proved require @is_graph_of(@way)
  claim if result is some(steps) { @way.is_path(from, to, steps) }

  trip = Trip { start: @vertex_of(from), goal: @vertex_of(to), lots: [] }
  route = try @route_with_ground(trip)
  points = @vertices.keys()
  steps = List.filled_by(route.size, k => Step {
    from: if k == 0 { from } else { points[route[k - 1].to] },
    span: route[k].span,
    to: points[route[k].to],
  })

  proof route_is_a_path(self, @way, trip.start, trip.goal, route)
  prove steps == @steps_of(trip.start, route)
  steps
}

fn stretch_of(path: [Span], lots: [Span]) -> List<Span> {
  claim is_stretch_of(result, path, lots)

  merged(path + lots)
}

fn are_rivals(stretches: [List<Span>]) -> Bool {
  claim result == has_rivals(stretches)

  stretches is [a, b] and a != b and not a.is_empty() and not b.is_empty()
}

fn StreetGraph.vertex_of(self, point: Point) -> Size {
  @vertices.get(point) else panic("a path starts and ends on its street")
}

fn StreetGraph.routes(self, start: Size, goal: Size) -> List<List<Link>> {
  require start < @links.size
  claim @are_routes(start, goal, result)

  first = @search(start, goal, is_reversed: false) else return []
  last = @search(start, goal, is_reversed: true) else panic("the first search found a path")
  if first != last { return [first, last] }
  prove every route: List<Link> {
    if @is_route(start, goal, route) { route == first }
  } by {
    first_and_last_is_alone(self, start, goal, first, route, 0)
  }

  [first]
}

fn StreetGraph.search(self, start: Size, goal: Size, is_reversed: Bool) -> List<Link>? {
  require start < @links.size
  claim match result {
    some(route) => @is_route(start, goal, route) and @is_first(start, goal, route, is_reversed)
    none => @is_ruled_out(start, goal, [])
  }

  var is_seen = List.filled(@links.size, false)

  // The links that led here, and how many have been tried from each vertex along them.
  var trail = List<Link>(), tried: List<Size> = [0]
  is_seen[start] = true
  loop {
    invariant is_seen.size == @links.size and tried.size == trail.size + 1
    invariant @is_trail(start, trail)
    invariant every k in 0..=trail.size { is_seen[vertex_at(start, trail, k)] }
    invariant @has_tried(start, trail, tried, is_reversed, is_seen)

    // This is why a vertex needn't be tried again when another way leads to it.
    invariant @is_hemmed_in(start, goal, trail, is_seen)
    invariant @has_ruled_out(start, goal, trail, tried, is_reversed)

    depth = trail.size
    vertex = trail.last()?.to else start
    if vertex == goal { return trail }
    links = @links[vertex]
    if tried[depth] == links.size {
      prove every i in 0..links.size { is_seen[links[i].to] } by {
        prove @nth_link(vertex, if is_reversed { links.size - 1 - i } else { i }, is_reversed)
          == links[i]
      }

      proof all_links_ruled_out(self, start, goal, trail, is_reversed)
      _ = tried.pop()
      _ = try trail.pop()
      continue
    }

    link = links[if is_reversed { links.size - 1 - tried[depth] } else { tried[depth] }]
    tried[depth] += 1
    if is_seen[link.to] {
      proof seen_is_ruled_out(self, start, goal, trail, is_seen, link)
      continue
    }

    is_seen[link.to] = true
    trail.push(link)
    tried.push(0)
  }
}

// Sorts spans, joins those that touch and drops those with no length, so that two lists are equal
// just when they cover the same ground.
pub fn merged(spans: [Span]) -> List<Span> {
  claim road.is_tidy(result)
  claim every foot: Foot { road.covers(result, foot) == road.covers(spans, foot) }

  sorted = spans.sorted_by(each => (each.segment, each.start))
  var joined = List<Span>()
  for done, span in sorted {
    invariant every foot: Foot {
      road.covers(joined, foot) == road.covers(sorted[..done], foot)
    }

    invariant if joined.last() is some(last) {
      every later in sorted[done..] {
        last.segment < later.segment
          or (last.segment == later.segment and last.start <= later.start)
      }
    }

    if span.start == span.end { continue }
    if joined.last() is some(last) and last.segment == span.segment and span.start <= last.end {
      joined[joined.size - 1].end = max(last.end, span.end)
    } else {
      joined.push(span)
    }
  }

  joined
}
