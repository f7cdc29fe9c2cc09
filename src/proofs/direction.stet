// Why a path over a course's ground takes its legs in order or in reverse, and which.
part of direction

spec fn Jogs.join(self, a: Point, b: Point) -> Bool {
  @by_corner.get(a) is some(others) and others.has(b)
}

spec fn Jogs.are_all_of(self, town: Network, street: Int) -> Bool {
  every step: Step {
    if town.is_jog_of(step.span.segment, street) and step.is_across(town) {
      @join(step.from, step.to)
    }
  }
}

spec fn Jogs.keep(self, stages: Map<Point, Size>) -> Bool {
  every a: Point {
    every b: Point {
      if @join(a, b) { stages.get(a) == stages.get(b) }
    }
  }
}

spec fn Course.is_staged(self, stages: Map<Point, Size>) -> Bool {
  last = stages.get(@far())
  (every i, leg in @legs { stages.get(leg.from) == i })
    and (every i in 0..@legs.size - 1 { stages.get(@legs[i].to) == i + 1 })
    and (last == 0 or last == @legs.size)
    and every start in @starts {
      stages.get(start) is none | some(0) or stages.get(start) == last
    }
}

spec fn Course.are_ends_swapped(self, stages: Map<Point, Size>) -> Bool {
  (any start in @starts { stages.get(start) == @legs.size })
    and any goal in @goals { stages.get(goal) == 0 }
}

// Whether these steps finish a way back, which takes all of the legs in one stride.
spec fn Course.is_way_back(
  self,
  jogs: Jogs,
  from: Point,
  passed: Set<Point>,
  rest: [Step],
) -> Bool {
  opaque
  end = road.point_at(from, rest, rest.size)
  @goals.has(end)
    and end != @far()
    and (passed.has(@far()) or from == @far() or any step in rest { step.to == @far() })
    and not passed.has(from)
    and (every step in rest { step.to != from and not passed.has(step.to) })
    and (every j in 0..rest.size {
      every i in 0..j { rest[i].to != rest[j].to }
    })
    and every k, step in rest {
      point = road.point_at(from, rest, k)
      if point == @far() { step.to == @near() } else { jogs.join(point, step.to) }
    }
}

spec fn Course.is_cut_off(self, jogs: Jogs, from: Point, passed: Set<Point>) -> Bool {
  opaque
  every rest: List<Step> { not @is_way_back(jogs, from, passed, rest) }
}

spec fn Course.has_no_way_back(self, jogs: Jogs) -> Bool {
  every start in @starts { @is_cut_off(jogs, start, Set()) }
}

proof fn cut_off_alike(course: Course, jogs: Jogs, from: Point, a: Set<Point>, b: Set<Point>) {
  require every point: Point { a.has(point) == b.has(point) }
  claim course.is_cut_off(jogs, from, a) == course.is_cut_off(jogs, from, b)
}

proof fn every_way_on_is_cut_off(
  course: Course,
  jogs: Jogs,
  from: Point,
  before: Set<Point>,
  after: Set<Point>,
  onward: [Point],
) {
  require every point: Point { after.has(point) == (before.has(point) or point == from) }
  require from != course.far(), not before.has(course.far())
  require every next: Point {
    if jogs.join(from, next) { onward.has(next) }
  }

  require every next in onward { course.is_cut_off(jogs, next, after) }
  claim course.is_cut_off(jogs, from, before)

  prove every rest: List<Step> { not course.is_way_back(jogs, from, before, rest) } by {
    if course.is_way_back(jogs, from, before, rest) {
      prove course.is_way_back(jogs, rest[0].to, after, rest[1..])
    }
  }
}

// No way from this point leaves the set, except by a point that's passed or barred.
spec fn Jogs.stay_within(
  self,
  reached: Set<Point>,
  from: Point,
  passed: Set<Point>,
  barred: [Point],
) -> Bool {
  every point: Point {
    if point == from or any known in reached { @join(known, point) } {
      reached.has(point) or passed.has(point) or barred.has(point)
    }
  }
}

proof fn jogs_are_followed(
  jogs: Jogs,
  reached: Set<Point>,
  from: Point,
  passed: Set<Point>,
  barred: [Point],
  steps: [Step],
) {
  require jogs.stay_within(reached, from, passed, barred),
    not passed.has(from),
    not barred.has(from)
  require every k, step in steps {
    jogs.join(road.point_at(from, steps, k), step.to)
      and not passed.has(step.to)
      and not barred.has(step.to)
  }

  decreases steps.size
  claim reached.has(road.point_at(from, steps, steps.size))

  if steps.size > 0 {
    jogs_are_followed(jogs, reached, from, passed, barred, steps[..steps.size - 1])
  }
}

proof fn both_ways_are_open(
  course: Course,
  jogs: Jogs,
  from: Point,
  passed: Set<Point>,
  rest: [Step],
  ahead: Set<Point>,
  beyond: Set<Point>,
) {
  require course.is_way_back(jogs, from, passed, rest), not passed.has(course.far())
  require jogs.stay_within(ahead, from, passed, [course.near()])
  require jogs.stay_within(beyond, course.near(), passed, [from, course.far()])
  claim ahead.has(course.far()) and any goal in course.goals { beyond.has(goal) }

  unfold course.is_way_back(jogs, from, passed, rest)
  k = rest.find_where(step => step.to == course.far()).map(i => i + 1) else 0
  prove road.point_at(from, rest, k) == course.far() and k < rest.size

  // This step is the course itself, and jogs make up the way before it and the way after.
  prove rest[k].to == course.near()
  jogs_are_followed(jogs, ahead, from, passed, [course.near()], rest[..k])
  jogs_are_followed(jogs, beyond, course.near(), passed, [from, course.far()], rest[k + 1..])
}

// Each leg begins at the stage where the last one ended.
spec fn are_linked(stages: Map<Point, Size>, from: Point, to: Point, legs: [Step]) -> Bool {
  (every k, leg in legs {
    stages.get(leg.from) == stages.get(road.point_at(from, legs, k))
  }) and stages.get(to) == stages.get(road.point_at(from, legs, legs.size))
}

proof fn legs_are_linked(stages: Map<Point, Size>, from: Point, to: Point, steps: [Step]) {
  require are_linked(stages, from, to, steps)
  require every step in steps {
    step.span.end > 0 or stages.get(step.from) == stages.get(step.to)
  }

  decreases steps.size
  claim are_linked(stages, from, to, road.legs_of(steps))

  if steps.last() is some(last) {
    rest = steps[..steps.size - 1]
    legs_are_linked(stages, from, last.from, rest)
  }
}

spec fn Course.is_reordered_as(
  self,
  stages: Map<Point, Size>,
  from: Point,
  to: Point,
  legs: [Step],
) -> Bool {
  @is_staged(stages)
    and @starts.has(from)
    and are_linked(stages, from, to, legs)
    and road.are_apart(legs)
    and road.are_among(legs, @legs)
}

proof fn legs_run_forward(
  course: Course,
  stages: Map<Point, Size>,
  from: Point,
  to: Point,
  legs: [Step],
  k: Int,
) {
  require course.is_reordered_as(stages, from, to, legs),
    0 <= k < legs.size,
    legs[0] == course.legs[0]
  claim k < course.legs.size and legs[k] == course.legs[k]

  if k > 0 {
    legs_run_forward(course, stages, from, to, legs, k - 1)
    unfold road.is_among(legs[k], course.legs)
  }
}

proof fn legs_run_backward(
  course: Course,
  stages: Map<Point, Size>,
  from: Point,
  to: Point,
  legs: [Step],
  k: Int,
) {
  require course.is_reordered_as(stages, from, to, legs),
    0 <= k < legs.size,
    legs[0] != course.legs[0]
  decreases k
  claim k < course.legs.size and legs[k] == course.legs[course.legs.size - 1 - k].turned()

  unfold road.is_among(legs[k], course.legs)
  if k > 0 {
    legs_run_backward(course, stages, from, to, legs, 0)
    legs_run_backward(course, stages, from, to, legs, k - 1)
  }
}

proof fn legs_run_either_way(
  course: Course,
  stages: Map<Point, Size>,
  from: Point,
  to: Point,
  legs: [Step],
) {
  require course.is_reordered_as(stages, from, to, legs)
  require road.are_apart(course.legs), road.are_among(course.legs, legs)
  claim legs == course.legs or road.is_reverse(course.legs, legs)

  count = course.legs.size
  prove legs.size > 0 by { unfold road.is_among(course.legs[0], legs) }
  if legs[0] == course.legs[0] {
    prove every k in 0..legs.size { k < count and legs[k] == course.legs[k] } by {
      legs_run_forward(course, stages, from, to, legs, k)
    }
  } else {
    prove every k in 0..legs.size {
      k < count and legs[k] == course.legs[count - 1 - k].turned()
    } by {
      legs_run_backward(course, stages, from, to, legs, k)
    }
  }
}

spec fn first_leg_at(steps: [Step]) -> Int {
  claim if road.legs_of(steps).first() is some(leg) {
    0 <= result < steps.size
      and steps[result] == leg
      and every k in 0..result { steps[k].span.end == 0 }
  }

  first = steps.first() else return 0
  if first.span.end > 0 { 0 } else { 1 + first_leg_at(steps[1..]) }
}

spec fn last_leg_at(steps: [Step]) -> Int {
  claim if road.legs_of(steps).last() is some(leg) {
    0 <= result < steps.size
      and steps[result] == leg
      and every k in result + 1..steps.size { steps[k].span.end == 0 }
  }

  last = steps.last() else return 0
  if last.span.end > 0 { steps.size - 1 } else { last_leg_at(steps[..steps.size - 1]) }
}

// The way back is the path, with a single stride from its first leg to the end of its last.
proof fn path_is_a_way_back(
  course: Course,
  way: Road,
  jogs: Jogs,
  from: Point,
  to: Point,
  steps: [Step],
  first: Int,
  last: Int,
) {
  require way.is_path(from, to, steps),
    course.goals.has(to),
    0 <= first <= last < steps.size <= Size.max_items()
  require steps[first].from == course.far(), steps[last].to == course.near()
  require every k, step in steps { first <= k <= last or jogs.join(step.from, step.to) }
  claim not course.is_cut_off(jogs, from, Set())

  rest = steps[..first] + steps[last..]
  prove every k, step in steps { step.to == road.point_at(from, steps, k + 1) }
  prove every k in 0..=rest.size {
    road.point_at(from, rest, k)
      == road.point_at(from, steps, if k <= first { k } else { k + last - first })
  }

  prove every k in 0..steps.size {
    road.point_at(from, steps, 0) != road.point_at(from, steps, k + 1)
  }

  prove every step in rest { step.to != from }
  prove road.point_at(from, rest, first) == course.far()
  prove course.is_way_back(jogs, from, Set(), rest)
}

proof fn reverse_has_a_way_back(
  course: Course,
  way: Road,
  jogs: Jogs,
  from: Point,
  to: Point,
  steps: [Step],
) {
  require jogs.are_all_of(way.town, way.street), way.is_path(from, to, steps)
  require course.starts.has(from),
    course.goals.has(to),
    road.is_reverse(course.legs, road.legs_of(steps))
  require steps.size <= Size.max_items()
  claim not course.has_no_way_back(jogs)

  path_is_a_way_back(course, way, jogs, from, to, steps, first_leg_at(steps), last_leg_at(steps))
}

proof fn no_other_way(course: Course, way: Road, jogs: Jogs, stages: Map<Point, Size>) {
  require jogs.are_all_of(way.town, way.street), jogs.keep(stages), course.is_staged(stages)
  require if stages.get(course.far()) == 0 {
    course.has_no_way_back(jogs)
  } else {
    not course.are_ends_swapped(stages)
  }

  claim course.is_one_way(way)

  prove every from: Point {
    every to: Point {
      every steps: List<Step> {
        if course.is_covered_by(way, from, to, steps) { road.legs_of(steps) == course.legs }
      }
    }
  } by {
    legs = road.legs_of(steps)
    road.path_has_legs(way, from, to, steps)

    // The path has no leg that the course lacks, and skips none.
    road.ground_settles_legs(way, legs, course.legs)
    road.ground_settles_legs(way, course.legs, legs)
    legs_are_linked(stages, from, to, steps)
    legs_run_either_way(course, stages, from, to, legs)
    if road.is_reverse(course.legs, legs) {
      reverse_has_a_way_back(course, way, jogs, from, to, steps)
      prove legs[0].from == course.far() and legs[legs.size - 1].to == course.near()
    }
  }
}
