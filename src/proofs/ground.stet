// Why paths that differ have different spans, and tidy spans that differ cover different ground.
part of road

pub proof fn spans_settle_a_path(
  way: Road,
  from: Point,
  to: Point,
  a: [Step],
  b: [Step],
  count: Int,
) {
  require way.is_path(from, to, a), way.is_path(from, to, b), spans_of(a) == spans_of(b)
  require 0 <= count <= a.size
  claim a[..count] == b[..count]

  if count > 0 { spans_settle_a_path(way, from, to, a, b, count - 1) }
}

pub proof fn ground_settles_tidy_spans(a: [Span], b: [Span]) {
  require is_tidy(a), is_tidy(b), every foot: Foot { covers(a, foot) == covers(b, foot) }
  decreases a.size
  claim a == b

  if a.size > 0 {
    prove covers(a, Foot { segment: a[0].segment, offset: a[0].start })
  }

  if b.size > 0 {
    prove covers(b, Foot { segment: b[0].segment, offset: b[0].start })
  }

  if a.size > 0 and b.size > 0 {
    prove not covers(a, Foot { segment: a[0].segment, offset: a[0].end })
    prove not covers(b, Foot { segment: b[0].segment, offset: b[0].end })

    ground_settles_tidy_spans(a[1..], b[1..])
  }
}
