// Why a path covers no foot twice, and paths over the same ground have the same legs.
part of road

pub proof fn a_foot_settles_its_leg(way: Road, a: Step, b: Step, foot: Foot) {
  require way.has_step(a), way.has_step(b), is_in(foot, a.span), is_in(foot, b.span)
  claim a == b or a == b.turned()
}

pub spec fn are_apart(steps: [Step]) -> Bool {
  every j in 0..steps.size {
    every i in 0..j {
      steps[i].from != steps[j].from and steps[i].from != steps[j].to
    }
  }
}

pub proof fn legs_are_apart(steps: [Step]) {
  require are_apart(steps)
  decreases steps.size
  claim are_apart(legs_of(steps))

  if steps.size > 0 { legs_are_apart(steps[..steps.size - 1]) }
}

// They're legs of this road, and none is driven twice in either direction.
pub spec fn Road.has_legs(self, legs: [Step]) -> Bool {
  are_apart(legs)
    and every leg in legs { @has_step(leg) and leg.span.end > 0 and leg.from != leg.to }
}

pub spec fn Road.has_legs_over(self, legs: [Step], stretch: [Span]) -> Bool {
  @has_legs(legs) and every foot: Foot { covers(spans_of(legs), foot) == covers(stretch, foot) }
}

pub proof fn path_has_legs(way: Road, from: Point, to: Point, steps: [Step]) {
  require way.is_path(from, to, steps)
  claim way.has_legs_over(legs_of(steps), spans_of(steps))

  prove every k, step in steps { step.to == point_at(from, steps, k + 1) }

  legs_are_apart(steps)
}

// Each of the legs is one of the others, driven either way.
pub spec fn are_among(legs: [Step], others: [Step]) -> Bool {
  every leg in legs { is_among(leg, others) }
}

pub spec fn is_among(leg: Step, others: [Step]) -> Bool {
  opaque
  any other in others { leg == other or leg == other.turned() }
}

pub proof fn ground_settles_legs(way: Road, legs: [Step], others: [Step]) {
  require way.has_legs(legs), way.has_legs(others)
  require every foot: Foot {
    covers(spans_of(legs), foot) == covers(spans_of(others), foot)
  }

  claim are_among(legs, others)

  prove every leg in legs { is_among(leg, others) } by {
    foot = Foot { segment: leg.span.segment, offset: leg.span.start }
    prove covers(spans_of(legs), foot)
    prove every other in others {
      if is_in(foot, other.span) { leg == other or leg == other.turned() }
    } by {
      a_foot_settles_its_leg(way, leg, other, foot)
    }
  }
}

pub spec fn reverse_of(steps: [Step]) -> [Step] {
  claim is_reverse(steps, result)

  steps.reversed().map(step => step.turned())
}

pub proof fn paths_reverse(way: Road, from: Point, to: Point, steps: [Step], others: [Step]) {
  require way.is_path(from, to, steps), is_reverse(steps, others)
  claim way.is_path(to, from, others)

  prove every k in 0..=steps.size {
    point_at(to, others, k) == point_at(from, steps, steps.size - k)
  }
}

pub proof fn legs_reverse(steps: [Step], others: [Step]) {
  require is_reverse(steps, others)
  decreases steps.size
  claim is_reverse(legs_of(steps), legs_of(others))

  if steps.last() is some(last) {
    rest = steps[..steps.size - 1]
    legs_reverse(rest, others[1..])
  }
}
