// Settles whether routes that differ all cover the same ground, without listing them.
part of paths

// Two vertices to go between, and the lots that are covered whichever route is taken.
data Trip { start: Size, goal: Size, lots: List<Span> }

fn Trip.gains_by(self, span: Span) -> Bool {
  claim result == @is_gain(span)

  span.start < span.end and not @lots.any(lot => {
    lot.segment == span.segment and lot.start <= span.start and span.end <= lot.end
  })
}

data Leg { from: Size, span: Span, to: Size }

// Evidence that a route adds either all of these legs or no ground at all. A vertex's stage is the
// number of legs that come before it. The goal's is 0 if the legs lead back round to the start's.
data Chain { legs: List<Leg>, gates: List<Size>, stages: List<Size> }

fn Chain.is_in_order(self, trip: Trip) -> Bool {
  claim result == @is_ordered(trip)

  last = @stages[trip.goal]
  for i, leg in @legs {
    next = if i + 1 < @legs.size { i + 1 } else { last }
    if @stages[leg.from] != i or @stages[leg.to] != next { return false }
  }

  @stages[trip.start] == 0 and (last == 0 or last == @legs.size)
}

fn Chain.is_open(self, vertex: Size) -> Bool { @gates[vertex] == vertex }

fn Chain.has(self, from: Size, span: Span, to: Size) -> Bool {
  @legs.get(@stages[from]) == Leg { from, span, to }
}

// A pocket is left only by its gate, and outside the pockets only a leg adds ground or changes
// stage.
fn Chain.allows(self, trip: Trip, from: Size, link: Link) -> Bool {
  claim result == @permits(trip, from, link)

  Link { span, to } = link
  if @gates[from] == @gates[to] { return true }
  if not @is_open(from) or not @is_open(to) { return false }
  if not trip.gains_by(span) { return @stages[from] == @stages[to] }
  @has(from, span, to) or @has(to, span, from)
}

fn StreetGraph.obeys(self, trip: Trip, chain: Chain) -> Bool {
  claim result == @is_bound_by(trip, chain)

  for from, links in @links {
    if not links.all(link => chain.allows(trip, from, link)) { return false }
  }

  chain.is_open(trip.start) and chain.is_open(trip.goal) and chain.is_in_order(trip)
}

// Like `stretches`, for a trip that's known to have a route.
fn StreetGraph.stretches_in_full(self, trip: Trip) -> List<List<Span>> {
  claim @are_stretches(trip, result)

  route = @route_with_ground(trip)
  chain = @chain_along(trip, route else [])
  var found = List<List<Span>>()
  if route is some(links) { found.push(trip.stretch_along(links)) }
  if not @obeys(trip, chain) {
    found.push(trip.stretch_along(@rival_of(trip, chain.legs)))
    if not are_rivals(found) { panic("a chain holds unless there are two stretches") }
    return found
  }

  proof chain_settles_the_gain(self, trip, chain)
  if route is some(links) {
    proof one_route_stands_for_all(self, trip, chain, links, found[0])
  }

  if chain.stages[trip.goal] == 0 {
    groundless = @route_by(trip, @spans().filter(span => not trip.gains_by(span)))
    stretch = trip.stretch_along(groundless)
    proof one_route_stands_for_all(self, trip, chain, groundless, stretch)
    found.push(stretch)
  }

  found
}

fn Trip.stretch_along(self, route: [Link]) -> List<Span> {
  claim @is_stretch(result, route)

  stretch_of(route.map(link => link.span), @lots)
}

fn StreetGraph.spans(self) -> List<Span> { @links.flat_map(links => links.map(link => link.span)) }

// A route that keeps to these spans, which are known to have one.
fn StreetGraph.route_by(self, trip: Trip, spans: [Span]) -> List<Link> {
  claim @is_route(trip.start, trip.goal, result)
  claim every link in result { spans.has(link.span) }

  route = @narrowed_to(spans).search(trip.start, trip.goal, is_reversed: false)
  route else panic("these spans join the trip's ends")
}

fn StreetGraph.narrowed_to(self, spans: [Span]) -> StreetGraph {
  claim result.links.size == @links.size
  claim every vertex, links in result.links {
    every link in links { @links[vertex].has(link) and spans.has(link.span) }
  }

  kept = Set.of(spans)
  StreetGraph { ..self, links: @links.map(links => links_among(links, kept)) }
}

fn links_among(links: [Link], spans: Set<Span>) -> List<Link> {
  claim every link in result { links.has(link) and spans.has(link.span) }
  claim every j in 0..result.size {
    every i in 0..j { result[i] != result[j] }
  }

  var kept = List<Link>()
  for link in links {
    if spans.has(link.span) { _ = kept.push_unique(link) }
  }

  kept
}
