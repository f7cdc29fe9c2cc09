// Tells whether every path over a stretch drives it the same way. "From Main to Main" on a crescent
// is one stretch, but either end may be its start.
import ./network { Network, Point, StreetIndex }
import ./road { Step }

// The legs of one path from a start to a goal, in order. No other path covers different ground,
// unless it covers none.
pub data Course { legs: List<Step>, starts: Set<Point>, goals: Set<Point> } where legs.size > 0

fn Course.near(self) -> Point { @legs[0].from }
fn Course.far(self) -> Point { @legs[@legs.size - 1].to }

// Whether another path takes these legs in the opposite order.
pub fn Course.is_reversible(self, town: Network, street: StreetIndex) -> Bool {
  jogs = Jogs.of(town, street)
  stages = @stages(jogs)
  if not @keeps_order(jogs, stages) { panic("a shortcut would have been a second stretch") }
  (first, last) = (stages.get(@near()), stages.get(@far()))
  if first != last {
    return @starts.any(start => stages.get(start) == last)
      and @goals.any(goal => stages.get(goal) == first)
  }

  var passed = Set<Point>()
  for start in @starts {
    if @leads_back(jogs, start, edit passed) { return true }
  }

  false
}

// The corners that are one jog away from each corner.
data Jogs { by_corner: Map<Point, Set<Point>> }

fn Jogs.of(town: Network, street: StreetIndex) -> Jogs {
  var by_corner = Map<Point, Set<Point>>()
  for jog in town.streets[street].jogs {
    block = town.segments[jog]
    by_corner.get_or_insert(:node(block.start_node), Set()).add(:node(block.end_node))
    by_corner.get_or_insert(:node(block.end_node), Set()).add(:node(block.start_node))
  }

  Jogs { by_corner }
}

fn Jogs.across_from(self, point: Point) -> List<Point> {
  corners = @by_corner.get(point) else return []
  corners.keys()
}

// For each end of a leg, and each point that jogs alone join to it, the number of legs before it.
fn Course.stages(self, jogs: Jogs) -> Map<Point, Size> {
  var stages = Map<Point, Size>()
  for stage, end in @legs.map(leg => leg.from) + [@far()] {
    var waiting: List<Point> = [end]
    while waiting.pop() is some(point) {
      if stages.has(point) { continue }
      waiting.append(jogs.across_from(point))
      stages[point] = stage
    }
  }

  stages
}

// Checks that no jog skips a leg, and that no start is partway along. A path then has to take the
// legs in order or in reverse.
fn Course.keeps_order(self, jogs: Jogs, stages: Map<Point, Size>) -> Bool {
  for i, leg in @legs {
    if stages.get(leg.from) != i { return false }
  }

  last = stages.get(@far())
  (last == 0 or last == @legs.size)
    and @starts.all(start => stages.get(start) is none | some(0) or stages.get(start) == last)
    and jogs.by_corner.all((corner, others) => {
      others.all(other => stages.get(other) == stages.get(corner))
    })
}

// Whether a path can go on from here to a goal, by jogs and the reversed legs.
//
// Where jogs close the legs into a ring, the way to their far end may block the way on from their
// near one, so this tries every way among the corners where the ring closes.
fn Course.leads_back(self, jogs: Jogs, point: Point, edit passed: Set<Point>) -> Bool {
  if not passed.add(point) { return false }
  is_far = point == @far()
  if not is_far and passed.has(@far()) and @goals.has(point) { return true }
  onward: List<Point> = if is_far { [@near()] } else { jogs.across_from(point) }
  for next in onward {
    if @leads_back(jogs, next, edit passed) { return true }
  }

  _ = passed.swap_remove(point)
  false
}
