// Finds the ways from one point to another along a single street.
import ./network { Network, Point, SegmentIndex, StreetIndex }
import ./pieces { Feet }

part proofs/search

// Part of one segment.
pub data Span { segment: SegmentIndex, start: Feet, end: Feet }

data Link { span: Span, to: Size }

// One street, with a vertex at each of its nodes and at each point where a path may stop.
pub type StreetGraph { vertices: Map<Point, Size> = Map(), links: List<List<Link>> = [] }
  claim every _, vertex in @vertices { vertex < @links.size }
  claim every links in @links {
    every link in links { link.to < @links.size }
  }
  claim every links in @links {
    every j in 0..links.size {
      every i in 0..j { links[i] != links[j] }
    }
  }

pub fn StreetGraph.new(town: Network, street: StreetIndex, stops: [Point]) -> StreetGraph {
  var graph = StreetGraph {}
  for segment in town.streets[street].segments {
    var cuts: List<Feet> = [0, town.segments[segment].length]
    for stop in stops {
      if stop is :along(on, offset) and on == segment { _ = cuts.push_unique(offset) }
    }

    cuts.sort()
    for i in 1..cuts.size {
      span = Span { segment, start: cuts[i - 1], end: cuts[i] }
      from = graph.add_vertex(town.point(segment, span.start))
      to = graph.add_vertex(town.point(segment, span.end))
      _ = graph.links[from].push_unique(Link { span, to })
      _ = graph.links[to].push_unique(Link { span, to: from })
    }
  }

  graph
}

fn StreetGraph.add_vertex(edit self, point: Point) -> Size {
  vertex = @vertices.get_or_insert(point, @links.size)
  if vertex == @links.size { @links.push([]) }
  vertex
}

// Returns no path, the only path, or two different paths if there are two or more. A path never
// passes a point twice.
//
// A depth-first search finds the path that's first in the order of each vertex's links, and with
// that order reversed it finds the last. They're the same only if there's no other, so there's no
// need to list every path, and a divided road can have billions.
pub fn StreetGraph.paths(self, from: Point, to: Point) -> List<List<Span>> {
  start = @vertices.get(from) else panic("a path starts on its street")
  goal = @vertices.get(to) else panic("a path ends on its street")
  @routes(start, goal).map(route => route.map(link => link.span))
}

fn StreetGraph.routes(self, start: Size, goal: Size) -> List<List<Link>> {
  require start < @links.size
  claim every route in result { @is_route(start, goal, route) }
  claim result.size <= 2
  claim if result.size == 2 { result[0] != result[1] }
  claim if result.size < 2 {
    every route: List<Link> {
      if @is_route(start, goal, route) { result.has(route) }
    }
  }

  first = @search(start, goal, is_reversed: false) else return []
  last = @search(start, goal, is_reversed: true) else panic("the first search found a path")
  if first != last { return [first, last] }
  prove every route: List<Link> {
    if @is_route(start, goal, route) { route == first }
  } by {
    first_and_last_is_alone(self, start, goal, first, route, 0)
  }

  [first]
}

fn StreetGraph.search(self, start: Size, goal: Size, is_reversed: Bool) -> List<Link>? {
  require start < @links.size
  claim match result {
    some(route) => @is_route(start, goal, route) and @is_first(start, goal, route, is_reversed)
    none => @is_ruled_out(start, goal, [])
  }

  var is_seen = List.filled(@links.size, false)

  // The links that led here, and how many have been tried from each vertex along them.
  var trail = List<Link>(), tried: List<Size> = [0]
  is_seen[start] = true
  loop {
    invariant is_seen.size == @links.size and tried.size == trail.size + 1
    invariant @is_trail(start, trail)
    invariant every k in 0..=trail.size { is_seen[vertex_at(start, trail, k)] }
    invariant @has_tried(start, trail, tried, is_reversed, is_seen)
    invariant @is_hemmed_in(start, goal, trail, is_seen)
    invariant @has_ruled_out(start, goal, trail, tried, is_reversed)

    depth = trail.size
    vertex = trail.last()?.to else start
    if vertex == goal { return trail }
    links = @links[vertex]
    if tried[depth] == links.size {
      prove every i in 0..links.size { is_seen[links[i].to] } by {
        prove @nth_link(vertex, if is_reversed { links.size - 1 - i } else { i }, is_reversed)
          == links[i]
      }

      proof all_links_ruled_out(self, start, goal, trail, is_reversed)
      _ = tried.pop()
      _ = try trail.pop()
      continue
    }

    link = links[if is_reversed { links.size - 1 - tried[depth] } else { tried[depth] }]
    tried[depth] += 1
    if is_seen[link.to] {
      proof seen_is_ruled_out(self, start, goal, trail, is_seen, link)
      continue
    }

    is_seen[link.to] = true
    trail.push(link)
    tried.push(0)
  }
}

// Sorts spans, joins those that touch and drops those with no length, so that two lists are equal
// just when they cover the same ground.
pub fn merged(spans: [Span]) -> List<Span> {
  var joined = List<Span>()
  for span in spans.sorted_by(each => (each.segment, each.start)) {
    if span.start == span.end { continue }
    if joined.last() is some(last) and last.segment == span.segment and span.start <= last.end {
      joined[joined.size - 1].end = max(last.end, span.end)
    } else {
      joined.push(span)
    }
  }

  joined
}
