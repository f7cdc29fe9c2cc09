// Tells whether every path over a stretch drives it the same way. "From Main to Main" on a crescent
// is one stretch, but either end may be its start.
import ./network { Network, Point, StreetIndex }
import ./road { Foot, Road, Step }

part proofs/direction

// The legs of one path from a start to a goal, in order. No other path covers different ground,
// unless it covers none.
pub data Course { legs: List<Step>, starts: Set<Point>, goals: Set<Point> } where legs.size > 0

fn Course.near(self) -> Point { @legs[0].from }
fn Course.far(self) -> Point { @legs[@legs.size - 1].to }

// Whether this is a path from a start to a goal, over just the course's ground.
pub spec fn Course.is_covered_by(self, way: Road, from: Point, to: Point, steps: [Step]) -> Bool {
  opaque
  @starts.has(from)
    and @goals.has(to)
    and way.is_path(from, to, steps)
    and way.has_legs(@legs)
    and every foot: Foot {
      road.covers(road.spans_of(road.legs_of(steps)), foot)
        == road.covers(road.spans_of(@legs), foot)
    }
}

// Every such path has the same legs, in the same order.
pub spec fn Course.is_one_way(self, way: Road) -> Bool {
  opaque
  every from: Point {
    every to: Point {
      every steps: List<Step> {
        if @is_covered_by(way, from, to, steps) { road.legs_of(steps) == @legs }
      }
    }
  }
}

// Whether another path takes these legs in the opposite order.
pub fn Course.is_reversible(self, town: Network, street: StreetIndex) -> Bool {
  claim result or every stops: List<Point> { @is_one_way(Road { town, street, stops }) }

  jogs = Jogs.of(town, street)
  stages = @stages(jogs)
  if not @keeps_order(jogs, stages) { panic("a shortcut would have been a second stretch") }
  is_ring = stages.get(@far()) == 0
  if is_ring and @has_way_back(jogs) { return true }
  if not is_ring and @has_swapped_ends(stages) { return true }
  prove every stops: List<Point> { @is_one_way(Road { town, street, stops }) } by {
    no_other_way(self, Road { town, street, stops }, jogs, stages)
  }

  false
}

fn Course.has_swapped_ends(self, stages: Map<Point, Size>) -> Bool {
  claim result == @are_ends_swapped(stages)

  @starts.any(start => stages.get(start) == @legs.size)
    and @goals.any(goal => stages.get(goal) == 0)
}

fn Course.has_way_back(self, jogs: Jogs) -> Bool {
  claim result or @has_no_way_back(jogs)

  @starts.any(start => {
    var passed = Set<Point>()
    @leads_back(jogs, start, edit passed)
  })
}

// The corners that are one jog away from each corner.
data Jogs { by_corner: Map<Point, Set<Point>> }

fn Jogs.of(town: Network, street: StreetIndex) -> Jogs {
  claim result.are_all_of(town, street)

  var jogs = Jogs { by_corner: Map() }
  indexes = town.streets[street].jogs
  for done, index in indexes {
    invariant every step: Step {
      if indexes[..done].has(step.span.segment) and step.is_across(town) {
        jogs.join(step.from, step.to)
      }
    }

    block = town.segments[index]
    jogs.add(:node(block.start_node), :node(block.end_node))
    jogs.add(:node(block.end_node), :node(block.start_node))
  }

  jogs
}

fn Jogs.add(edit self, from: Point, to: Point) { @by_corner.get_or_insert(from, Set()).add(to) }

fn Jogs.across_from(self, point: Point) -> List<Point> {
  corners = @by_corner.get(point) else return []
  corners.keys()
}

// Every point that jogs alone lead to from this one, avoiding those that are passed or barred.
fn Jogs.reach(self, from: Point, passed: Set<Point>, barred: [Point]) -> Set<Point> {
  claim @stay_within(result, from, passed, barred)

  var reached = Set<Point>(), waiting: List<Point> = [from]
  while waiting.pop() is some(point) {
    invariant every each: Point {
      if each == from or any known in reached { @join(known, each) } {
        reached.has(each) or passed.has(each) or barred.has(each) or waiting.has(each)
      }
    }

    if passed.has(point) or barred.has(point) { continue }
    if reached.add(point) { waiting.append(@across_from(point)) }
  }

  reached
}

// For each end of a leg, and each point that jogs alone join to it, the number of legs before it.
fn Course.stages(self, jogs: Jogs) -> Map<Point, Size> {
  var stages = Map<Point, Size>()
  for stage, end in @legs.map(leg => leg.from) + [@far()] {
    if stages.has(end) { continue }
    for point in jogs.reach(end, Set(), []) { stages[point] = stage }
  }

  stages
}

// Checks that no jog skips a leg, and that no start is partway along. A path then has to take the
// legs in order or in reverse.
fn Course.keeps_order(self, jogs: Jogs, stages: Map<Point, Size>) -> Bool {
  claim if result { @is_staged(stages) and jogs.keep(stages) }

  for i, leg in @legs {
    if stages.get(leg.from) != i { return false }
    if i + 1 < @legs.size and stages.get(leg.to) != i + 1 { return false }
  }

  last = stages.get(@far())
  (last == 0 or last == @legs.size)
    and @starts.all(start => stages.get(start) is none | some(0) or stages.get(start) == last)
    and jogs.by_corner.all((corner, others) => {
      others.all(other => stages.get(other) == stages.get(corner))
    })
}

// Whether jogs lead from here to the legs' far end, and from their near end to a goal, without
// passing a point twice.
//
// Where jogs close the legs into a ring, the first of those ways may block the second. So this
// tries each in turn, and gives one up as soon as either is cut off.
fn Course.leads_back(self, jogs: Jogs, point: Point, edit passed: Set<Point>) -> Bool {
  require not passed.has(@far())
  claim result or every each: Point { passed.has(each) == (old passed).has(each) }
  claim result or @is_cut_off(jogs, point, old passed)

  if passed.has(point) or not @may_lead_back(jogs, point, passed) { return false }
  if point == @far() { return true }
  passed.add(point)
  onward = jogs.across_from(point)
  spec so_far = passed
  for next in onward {
    invariant every each: Point { passed.has(each) == so_far.has(each) }

    proof cut_off_alike(self, jogs, next, passed, so_far)
    if @leads_back(jogs, next, edit passed) { return true }
  }

  proof every_way_on_is_cut_off(self, jogs, point, old passed, so_far, onward)
  _ = passed.swap_remove(point)
  false
}

// Whether each of the two ways is still open, taken alone.
fn Course.may_lead_back(self, jogs: Jogs, point: Point, passed: Set<Point>) -> Bool {
  require not passed.has(@far())
  claim result or @is_cut_off(jogs, point, passed)

  ahead = jogs.reach(point, passed, barred: [@near()])
  beyond = jogs.reach(@near(), passed, barred: [point, @far()])
  prove every rest: List<Step> {
    if @is_way_back(jogs, point, passed, rest) {
      ahead.has(@far()) and any goal in @goals { beyond.has(goal) }
    }
  } by {
    both_ways_are_open(self, jogs, point, passed, rest, ahead, beyond)
  }

  ahead.has(@far()) and @goals.any(goal => beyond.has(goal))
}
