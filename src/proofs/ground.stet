// Why paths and lists of spans that differ cover different ground.
part of road

pub proof fn spans_settle_a_path(
  way: Road,
  from: Point,
  to: Point,
  a: [Step],
  b: [Step],
  count: Int,
) {
  require way.is_path(from, to, a), way.is_path(from, to, b), spans_of(a) == spans_of(b)
  require 0 <= count <= a.size
  claim a[..count] == b[..count]

  if count > 0 { spans_settle_a_path(way, from, to, a, b, count - 1) }
}

pub proof fn ground_settles_tidy_spans(a: [Span], b: [Span]) {
  require is_tidy(a), is_tidy(b), every foot: Foot { covers(a, foot) == covers(b, foot) }
  decreases a.size
  claim a == b

  if a.size > 0 {
    prove covers(a, Foot { segment: a[0].segment, offset: a[0].start })
  }

  if b.size > 0 {
    prove covers(b, Foot { segment: b[0].segment, offset: b[0].start })
  }

  if a.size > 0 and b.size > 0 {
    prove not covers(a, Foot { segment: a[0].segment, offset: a[0].end })
    prove not covers(b, Foot { segment: b[0].segment, offset: b[0].end })

    ground_settles_tidy_spans(a[1..], b[1..])
  }
}

spec fn takes(steps: [Step], span: Span) -> Bool {
  any step in steps { step.span == span }
}

spec fn touches(town: Network, span: Span, point: Point) -> Bool {
  town.is_at(point, span.segment, span.start) or town.is_at(point, span.segment, span.end)
}

// Whether this is a segment that ends where it starts.
pub spec fn is_loop(town: Network, segment: Int) -> Bool {
  town.segments.get(segment) is some(block) and block.start_node == block.end_node
}

// A path's only steps at one of its points are the one that arrives and the one that leaves.
proof fn steps_at(way: Road, from: Point, to: Point, steps: [Step], count: Int) {
  require way.is_path(from, to, steps), 0 <= count <= steps.size
  claim every k, step in steps {
    touches(way.town, step.span, point_at(from, steps, count)) == (k == count or k == count - 1)
  }

  claim if 0 < count < steps.size { steps[count - 1].span != steps[count].span }
}

// Two paths between the same ends can't differ by just one leg at a point.
proof fn takes_the_last_leg(
  way: Road,
  from: Point,
  to: Point,
  a: [Step],
  b: [Step],
  k: Int,
  count: Int,
) {
  spec point = point_at(from, a, count)

  require way.is_path(from, to, a), way.is_path(from, to, b)
  require 0 <= k < a.size, count == k or count == k + 1
  require every span: Span {
    if span != a[k].span and touches(way.town, span, point) { takes(a, span) == takes(b, span) }
  }

  claim takes(b, a[k].span)

  steps_at(way, from, to, a, count)
  prove point_at(from, a, 0) != point_at(from, a, a.size)
  if count == 0 {
    prove touches(way.town, b[0].span, point) and takes(b, b[0].span)
  } else if count == a.size {
    prove touches(way.town, b[b.size - 1].span, point) and takes(b, b[b.size - 1].span)
  } else {
    other = a[if count == k { k - 1 } else { k + 1 }].span
    prove other != a[k].span and touches(way.town, other, point) and takes(a, other)
    at = b.find_where(step => step.span == other) else 0
    prove at < b.size and b[at].span == other
    prove b[at].from == point or b[at].to == point
    place = if b[at].from == point { at } else { at + 1 }
    steps_at(way, from, to, b, place)
    third = b[if place == at { at - 1 } else { at + 1 }].span
    prove third != other and touches(way.town, third, point) and takes(b, third)
  }
}

// Each of one path's legs is the other's too, if it's off this segment or starts before this
// offset.
spec fn shares_legs(a: [Step], b: [Step], segment: Int, offset: Int) -> Bool {
  every step in a {
    if step.span.segment != segment or step.span.start < offset { takes(b, step.span) }
  }
}

proof fn shares_the_next_leg(way: Road, from: Point, to: Point, a: [Step], b: [Step], k: Int) {
  require way.is_path(from, to, a), way.is_path(from, to, b), 0 <= k < a.size
  require not is_loop(way.town, a[k].span.segment)
  require shares_legs(a, b, a[k].span.segment, a[k].span.start)
  require shares_legs(b, a, a[k].span.segment, a[k].span.start)
  claim takes(b, a[k].span)

  leg = a[k].span
  count = if way.town.is_at(a[k].from, leg.segment, leg.start) { k } else { k + 1 }
  point = point_at(from, a, count)
  prove way.town.is_at(point, leg.segment, leg.start)

  takes_the_last_leg(way, from, to, a, b, k, count)
}

proof fn shares_legs_up_to(
  way: Road,
  from: Point,
  to: Point,
  a: [Step],
  b: [Step],
  segment: Int,
  offset: Int,
) {
  require way.is_path(from, to, a), way.is_path(from, to, b), not is_loop(way.town, segment)
  require shares_legs(a, b, segment, 0), shares_legs(b, a, segment, 0), offset >= 0
  decreases offset
  claim shares_legs(a, b, segment, offset), shares_legs(b, a, segment, offset)

  if offset > 0 {
    shares_legs_up_to(way, from, to, a, b, segment, offset - 1)
    prove every k, step in a {
      if step.span.segment == segment and step.span.start == offset - 1 { takes(b, step.span) }
    } by {
      shares_the_next_leg(way, from, to, a, b, k)
    }

    prove every k, step in b {
      if step.span.segment == segment and step.span.start == offset - 1 { takes(a, step.span) }
    } by {
      shares_the_next_leg(way, from, to, b, a, k)
    }
  }
}

proof fn legs_settle_a_path(way: Road, from: Point, to: Point, a: [Step], b: [Step], count: Int) {
  require way.is_path(from, to, a),
    way.is_path(from, to, b),
    every step in a { takes(b, step.span) }
  require 0 <= count <= a.size, count <= b.size, a[..count] == b[..count]
  decreases a.size - count
  claim a == b

  if count < a.size {
    steps_at(way, from, to, a, count)
    steps_at(way, from, to, b, count)
    legs_settle_a_path(way, from, to, a, b, count + 1)
  }
}

proof fn shares_legs_elsewhere(
  way: Road,
  from: Point,
  to: Point,
  a: [Step],
  b: [Step],
  segment: Int,
) {
  require way.is_path(from, to, a), way.is_path(from, to, b)
  require every foot: Foot {
    if foot.segment != segment { covers(spans_of(a), foot) == covers(spans_of(b), foot) }
  }

  claim shares_legs(a, b, segment, 0)

  prove every k, step in a {
    if step.span.segment != segment { takes(b, step.span) }
  } by {
    foot = Foot { segment: step.span.segment, offset: step.span.start }
    prove is_in(foot, spans_of(a)[k])
  }
}

// Two paths between the same ends can't differ only along one segment, unless that's a loop. So a
// house's lot can't hide the difference between them.
pub proof fn ground_settles_a_path(
  way: Road,
  from: Point,
  to: Point,
  a: [Step],
  b: [Step],
  segment: Int,
) {
  require way.is_path(from, to, a), way.is_path(from, to, b), not is_loop(way.town, segment)
  require every foot: Foot {
    if foot.segment != segment { covers(spans_of(a), foot) == covers(spans_of(b), foot) }
  }

  claim a == b

  shares_legs_elsewhere(way, from, to, a, b, segment)
  shares_legs_elsewhere(way, from, to, b, a, segment)
  shares_legs_up_to(way, from, to, a, b, segment, 1 << 63)
  legs_settle_a_path(way, from, to, a, b, 0)
}
