// Settles whether routes that differ all cover the same ground, without listing them.
part of paths

// Two vertices to go between, and the lots that are covered whichever route is taken.
data Trip { start: Size, goal: Size, lots: List<Span> }

fn Trip.gains_by(self, span: Span) -> Bool {
  span.start < span.end and not @lots.any(lot => {
    lot.segment == span.segment and lot.start <= span.start and span.end <= lot.end
  })
}

data Leg { from: Size, span: Span, to: Size }

// Evidence that a route adds either all of these legs or no ground at all. A vertex's stage is the
// number of legs that come before it. The goal's is 0 if the legs lead back round to the start's.
data Chain { legs: List<Leg>, gates: List<Size>, stages: List<Int?> }

fn Chain.is_in_order(self, trip: Trip) -> Bool {
  last = @stages[trip.goal]
  for i, leg in @legs {
    next = if i + 1 < @legs.size { i + 1 } else { last }
    if @stages[leg.from] != i or @stages[leg.to] != next { return false }
  }

  @stages[trip.start] == 0 and (last == 0 or last == @legs.size)
}

fn Chain.is_open(self, vertex: Size) -> Bool { @gates[vertex] == vertex }

fn Chain.has(self, from: Size, span: Span, to: Size) -> Bool {
  @stages[from] is some(stage) and @legs.get(stage) == Leg { from, span, to }
}

// A pocket is left only by its gate, and outside the pockets only a leg adds ground or changes
// stage.
fn Chain.allows(self, trip: Trip, from: Size, link: Link) -> Bool {
  Link { span, to } = link
  if @gates[from] == @gates[to] { return true }
  if not @is_open(from) or not @is_open(to) { return false }
  if not trip.gains_by(span) { return @stages[from] == @stages[to] }
  @has(from, span, to) or @has(to, span, from)
}

fn StreetGraph.obeys(self, trip: Trip, chain: Chain) -> Bool {
  for from, links in @links {
    if not links.all(link => chain.allows(trip, from, link)) { return false }
  }

  chain.is_open(trip.start) and chain.is_open(trip.goal) and chain.is_in_order(trip)
}

// Like `stretches`, for a trip that's known to have a route.
fn StreetGraph.stretches_in_full(self, trip: Trip) -> List<List<Span>> {
  route = @route_beyond(trip, Set())
  chain = @chain_along(trip, route else [])
  var found = List<List<Span>>()
  if route is some(links) { found.push(trip.stretch_of(links)) }
  if not @obeys(trip, chain) {
    found.push(trip.stretch_of(@rival_of(trip, chain.legs)))
    if not are_rivals(found) { panic("a chain holds unless there are two stretches") }
  } else if chain.stages[trip.goal] == 0 {
    found.push(trip.stretch_of(@route_by(trip, span => not trip.gains_by(span))))
  }

  found
}

fn Trip.stretch_of(self, route: [Link]) -> List<Span> {
  merged(route.map(link => link.span) + @lots)
}

// A route that keeps to some of the links, which are known to have one.
fn StreetGraph.route_by(self, trip: Trip, is_kept: fn(Span) -> Bool) -> List<Link> {
  route = @narrowed(is_kept).search(trip.start, trip.goal, is_reversed: false)
  route else panic("these links join the trip's ends")
}

fn StreetGraph.narrowed(self, is_kept: fn(Span) -> Bool) -> StreetGraph {
  StreetGraph { ..self, links: @links.map(links => links.filter(link => is_kept(link.span))) }
}
