// Finds the ways from one point to another along a single street.
import ./network { Network, Point, SegmentIndex, StreetIndex }
import ./pieces { Feet }

// Part of one segment.
pub data Span { segment: SegmentIndex, start: Feet, end: Feet }

data Link { span: Span, to: Size }

// One street, with a vertex at each of its nodes and at each point where a path may stop.
pub type StreetGraph { vertices: Map<Point, Size> = Map(), links: List<List<Link>> = [] }

pub fn StreetGraph.new(town: Network, street: StreetIndex, stops: [Point]) -> StreetGraph {
  var graph = StreetGraph {}
  for segment in town.streets[street].segments {
    var cuts: List<Feet> = [0, town.segments[segment].length]
    for stop in stops {
      if stop is :along(on, offset) and on == segment { _ = cuts.push_unique(offset) }
    }

    cuts.sort()
    for i in 1..cuts.size {
      span = Span { segment, start: cuts[i - 1], end: cuts[i] }
      from = graph.add_vertex(town.point(segment, span.start))
      to = graph.add_vertex(town.point(segment, span.end))
      graph.links[from].push(Link { span, to })
      graph.links[to].push(Link { span, to: from })
    }
  }

  graph
}

fn StreetGraph.add_vertex(edit self, point: Point) -> Size {
  vertex = @vertices.get_or_insert(point, @links.size)
  if vertex == @links.size { @links.push([]) }
  vertex
}

// Returns no path, the only path, or two different paths if there are two or more. A path never
// passes a point twice.
//
// A depth-first search finds the path that's first in the order of each vertex's links, and with
// that order reversed it finds the last. They're the same only if there's no other, so there's no
// need to list every path, and a divided road can have billions.
pub fn StreetGraph.paths(self, from: Point, to: Point) -> List<List<Span>> {
  start = @vertices.get(from) else panic("a path starts on its street")
  goal = @vertices.get(to) else panic("a path ends on its street")
  first = @search(start, goal, is_reversed: false) else return []
  last = @search(start, goal, is_reversed: true) else panic("the first search found a path")
  if first == last { [first] } else { [first, last] }
}

data Visit { vertex: Size, tried: Size = 0, entered_by: Span? }

fn StreetGraph.search(self, start: Size, goal: Size, is_reversed: Bool) -> List<Span>? {
  var is_seen = List.filled(@links.size, false)
  var trail: List<Visit> = [Visit { vertex: start, entered_by: none }]
  is_seen[start] = true
  while trail.last() is some(visit) {
    if visit.vertex == goal { return trail.filter_map(step => step.entered_by) }
    links = @links[visit.vertex]
    if visit.tried == links.size {
      _ = trail.pop()
      continue
    }

    link = links[if is_reversed { links.size - 1 - visit.tried } else { visit.tried }]
    trail[trail.size - 1].tried += 1
    if not is_seen[link.to] {
      is_seen[link.to] = true
      trail.push(Visit { vertex: link.to, entered_by: link.span })
    }
  }

  none
}

// Sorts spans, joins those that touch and drops those with no length, so that two lists are equal
// just when they cover the same ground.
pub fn merged(spans: [Span]) -> List<Span> {
  var joined = List<Span>()
  for span in spans.sorted_by(each => (each.segment, each.start)) {
    if span.start == span.end { continue }
    if joined.last() is some(last) and last.segment == span.segment and span.start <= last.end {
      joined[joined.size - 1].end = max(last.end, span.end)
    } else {
      joined.push(span)
    }
  }

  joined
}
