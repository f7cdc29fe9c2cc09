// Says what a path along a street is, for the claims on finding and tracing one. Only `Step` is
// used at run time.
import ./network { Network, Point }
import ./paths { Span }

part proofs/ground, proofs/legs

// The foot of a segment that runs from `offset` to `offset + 1`.
pub spec data Foot { segment: Int, offset: Int }

pub spec fn is_in(foot: Foot, span: Span) -> Bool {
  foot.segment == span.segment and span.start <= foot.offset < span.end
}

pub spec fn covers(spans: [Span], foot: Foot) -> Bool {
  any span in spans { is_in(foot, span) }
}

// The spans are in order, each has some length, and none touches another.
pub spec fn is_tidy(spans: [Span]) -> Bool {
  (every span in spans { span.start < span.end }) and every j in 0..spans.size {
    every i in 0..j {
      spans[i].segment < spans[j].segment
        or (spans[i].segment == spans[j].segment and spans[i].end < spans[j].start)
    }
  }
}

// One street, and the points along its segments where a path may stop.
pub spec data Road { town: Network, street: Int, stops: List<Point> }

pub data Step { from: Point, span: Span, to: Point }

// A segment is divided at its ends, and at any stops along it.
pub spec fn is_cut(town: Network, stops: [Point], segment: Int, offset: Int) -> Bool {
  offset == 0
    or (town.segments.get(segment) is some(block) and offset == block.length)
    or any stop in stops { stop is :along(on, at) and on == segment and at == offset }
}

// A leg runs along one segment, from one cut to the next.
pub spec fn is_leg(town: Network, stops: [Point], span: Span) -> Bool {
  span.start < span.end
    and is_cut(town, stops, span.segment, span.start)
    and is_cut(town, stops, span.segment, span.end)
    and every offset in span.start + 1..span.end { not is_cut(town, stops, span.segment, offset) }
}

pub spec fn Step.joins(self, a: Point, b: Point) -> Bool {
  (@from == a and @to == b) or (@from == b and @to == a)
}

// A step goes from one end of its span to the other, either way.
pub spec fn Step.is_along(self, town: Network) -> Bool {
  Span { segment, start, end } = @span
  (town.is_at(@from, segment, start) and town.is_at(@to, segment, end))
    or (town.is_at(@to, segment, start) and town.is_at(@from, segment, end))
}

// A step across a jog goes from one of its corners to the other, and covers no ground.
pub spec fn Step.is_across(self, town: Network) -> Bool {
  @span.end == 0
    and town.segments.get(@span.segment) is some(block)
    and @joins(:node(block.start_node), :node(block.end_node))
}

pub spec fn Road.has_step(self, step: Step) -> Bool {
  (@town.is_on(step.span.segment, @street)
      and is_leg(@town, @stops, step.span)
      and step.is_along(@town))
    or (@town.is_jog_of(step.span.segment, @street) and step.is_across(@town))
}

// Where a path has got to after this many steps.
pub spec fn point_at(from: Point, steps: [Step], count: Int) -> Point {
  if 0 < count <= steps.size { steps[count - 1].to } else { from }
}

// A path joins its two ends by its own street's legs and jogs, and passes no point twice.
pub spec fn Road.is_path(self, from: Point, to: Point, steps: [Step]) -> Bool {
  (every k, step in steps { @has_step(step) and step.from == point_at(from, steps, k) })
    and point_at(from, steps, steps.size) == to
    and every j in 0..=steps.size {
      every i in 0..j { point_at(from, steps, i) != point_at(from, steps, j) }
    }
}

pub spec fn spans_of(steps: [Step]) -> [Span] { steps.map(step => step.span) }

// A path's steps, without those across jogs.
pub spec fn legs_of(steps: [Step]) -> [Step] { steps.filter(step => step.span.end > 0) }

pub spec fn Step.turned(self) -> Step { Step { from: @to, span: @span, to: @from } }

// Whether these are the same steps, driven the other way.
pub spec fn is_reverse(steps: [Step], others: [Step]) -> Bool {
  others.size == steps.size
    and every k, step in others { step == steps[steps.size - 1 - k].turned() }
}
