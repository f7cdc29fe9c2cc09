// Carries each site, path and reading over from one drawing to the other.
part of reversal

spec fn Flip.offset(self, index: Int, offset: Int) -> Int {
  if @length(index) is some(length) and 0 <= offset <= length { length - offset } else { offset }
}

spec fn Flip.span(self, span: Span) -> Span {
  if @length(span.segment) is some(length) and span.end <= length {
    Span { segment: span.segment, start: length - span.end, end: length - span.start }
  } else {
    span
  }
}

spec fn Flip.site(self, site: Site) -> Site {
  Site { point: @point(site.point), lot: site.lot.map(lot => @span(lot)) }
}

// A step across a jog has the same empty span in both.
spec fn Flip.step(self, step: Step) -> Step {
  span = if step.span.end == 0 { step.span } else { @span(step.span) }
  Step { from: @point(step.from), span, to: @point(step.to) }
}

proof fn ends_agree(a: [Segment], b: [Segment], node: Str) {
  require a.size == b.size, every i in 0..a.size { a[i] == b[i] or is_backward(a[i], b[i]) }
  decreases a.size
  claim end_count(a, node) == end_count(b, node)

  if a.size > 0 { ends_agree(a[..a.size - 1], b[..a.size - 1], node) }
}

proof fn names_agree(
  flip: Flip,
  drawn: Network,
  redrawn: Network,
  street: Int,
  name: Text,
  point: Point,
) {
  require flip.turns(drawn, redrawn), flip.keeps(drawn, redrawn, :named(name))
  require meaning.is_named(drawn, street, name, point)
  claim meaning.is_named(redrawn, street, name, flip.point(point))

  if point is :node(node) {
    ends_agree(drawn.segments, redrawn.segments, node)
    prove every other in 0..drawn.streets.size {
      end_count(drawn.segments_of(other), node) == end_count(redrawn.segments_of(other), node)
    } by {
      ends_agree(drawn.segments_of(other), redrawn.segments_of(other), node)
    }
  }
}

proof fn houses_agree(
  flip: Flip,
  drawn: Network,
  redrawn: Network,
  site: Site,
  side: Side,
  number: HouseNumber,
) {
  require flip.turns(drawn, redrawn), meaning.is_house(drawn, site, side, number)
  claim site.lot is some(lot)
    and lot.end <= drawn.segments[lot.segment].length
    and meaning.is_house(redrawn, flip.site(site), flip.side(lot.segment, side), number)

  if site.lot is some(lot) and drawn.segments[lot.segment].addresses(side) is some(range) {
    segment.reversing_keeps_the_feet(range, drawn.segments[lot.segment].length, number, number)
  }
}

proof fn sites_agree(
  flip: Flip,
  drawn: Network,
  redrawn: Network,
  street: Int,
  place: Place,
  site: Site,
) {
  require flip.turns(drawn, redrawn),
    flip.keeps(drawn, redrawn, place),
    meaning.is_site(drawn, street, place, site)
  claim meaning.is_site(redrawn, street, place, flip.site(site))
  claim if site.lot is some(lot) {
    lot.segment < drawn.segments.size and lot.end <= drawn.segments[lot.segment].length
  }

  if place is :named(name) { names_agree(flip, drawn, redrawn, street, name, site.point) }
  if place is :house(number) {
    houses_agree(
      flip,
      drawn,
      redrawn,
      site,
      if meaning.is_house(drawn, site, :left, number) { :left } else { :right },
      number,
    )
  }
}

// Each site of one search is a site of the other, and any lot is within its segment.
spec fn Flip.carries(self, town: Network, sites: [Site], others: [Site]) -> Bool {
  every site in sites {
    others.has(@site(site))
      and if site.lot is some(lot) {
        lot.segment < town.segments.size and lot.end <= town.segments[lot.segment].length
      }
  }
}

proof fn all_sites_agree(
  flip: Flip,
  drawn: Network,
  redrawn: Network,
  street: Int,
  place: Place,
  sites: [Site],
  others: [Site],
) {
  require flip.turns(drawn, redrawn), flip.keeps(drawn, redrawn, place)
  require meaning.are_sites(drawn, street, place, sites),
    meaning.are_sites(redrawn, street, place, others)
  claim flip.carries(drawn, sites, others)

  prove every site in sites {
    others.has(flip.site(site))
      and if site.lot is some(lot) {
        lot.segment < drawn.segments.size and lot.end <= drawn.segments[lot.segment].length
      }
  } by {
    sites_agree(flip, drawn, redrawn, street, place, site)
  }
}

spec fn Flip.turns_search(self, a: Search, b: Search) -> Bool {
  @turns(a.town, b.town)
    and @turns(b.town, a.town)
    and a.street == b.street
    and @carries(a.town, a.starts, b.starts)
    and @carries(a.town, a.goals, b.goals)
    and @carries(b.town, b.starts, a.starts)
    and @carries(b.town, b.goals, a.goals)
}

proof fn cuts_agree(flip: Flip, a: Search, b: Search, index: Int, offset: Int) {
  require flip.turns_search(a, b), road.is_cut(a.town, a.way().stops, index, offset)
  claim road.is_cut(b.town, b.way().stops, index, flip.offset(index, offset))

  prove every site in a.starts + a.goals { (b.starts + b.goals).has(flip.site(site)) }
  prove every stop in a.way().stops { b.way().stops.has(flip.point(stop)) }
}

proof fn jogs_agree(flip: Flip, a: Search, b: Search, step: Step) {
  require flip.turns_search(a, b), a.way().has_step(step), step.span.end == 0
  claim b.way().has_step(flip.step(step))
}

proof fn steps_agree(flip: Flip, a: Search, b: Search, step: Step) {
  require flip.turns_search(a, b), a.way().has_step(step), step.span.end > 0
  claim b.way().has_step(flip.step(step))

  index = step.span.segment
  span = flip.span(step.span)
  cuts_agree(flip, a, b, index, step.span.start)
  cuts_agree(flip, a, b, index, step.span.end)
  prove every offset in span.start + 1..span.end {
    not road.is_cut(b.town, b.way().stops, index, offset)
  } by {
    cuts_agree(flip, b, a, index, offset)
  }
}

proof fn paths_agree(flip: Flip, a: Search, b: Search, from: Point, to: Point, steps: [Step]) {
  spec others = steps.map(step => flip.step(step))

  require flip.turns_search(a, b), a.way().is_path(from, to, steps)

  claim b.way().is_path(flip.point(from), flip.point(to), others)
  claim every foot: Foot {
    road.covers(road.spans_of(others), flip.foot(foot)) == road.covers(road.spans_of(steps), foot)
  }

  prove every k in 0..steps.size { b.way().has_step(others[k]) } by {
    if steps[k].span.end == 0 {
      jogs_agree(flip, a, b, steps[k])
    } else {
      steps_agree(flip, a, b, steps[k])
    }
  }

  prove every k in 0..=steps.size {
    road.point_at(flip.point(from), others, k) == flip.point(road.point_at(from, steps, k))
      and flip.point(road.point_at(flip.point(from), others, k)) == road.point_at(from, steps, k)
  }

  prove every foot: Foot {
    every k in 0..steps.size {
      road.is_in(flip.foot(foot), road.spans_of(others)[k])
        == road.is_in(foot, road.spans_of(steps)[k])
    }
  }
}

spec fn Flip.reading(self, reading: Reading) -> Reading {
  Reading {
    start: @site(reading.start),
    goal: @site(reading.goal),
    steps: reading.steps.map(step => @step(step)),
  }
}

proof fn readings_agree(flip: Flip, a: Search, b: Search, reading: Reading) {
  require flip.turns_search(a, b), a.allows(reading)
  claim every foot: Foot {
    flip.reading(reading).covers(flip.foot(foot)) == reading.covers(foot)
  }

  claim b.allows(flip.reading(reading))

  paths_agree(flip, a, b, reading.start.point, reading.goal.point, reading.steps)
}

proof fn reading_is_swept(
  flip: Flip,
  a: Search,
  b: Search,
  reading: Reading,
  other: [Span],
  foot: Foot,
) {
  require flip.turns_search(a, b), a.allows(reading), b.settles_on(other)
  claim reading.covers(foot) == road.covers(other, flip.foot(foot))

  readings_agree(flip, a, b, reading)
}

proof fn searches_agree(
  flip: Flip,
  a: Search,
  b: Search,
  from: Place,
  to: Place,
  stretch: [Span],
  other: [Span],
  foot: Foot,
) {
  require flip.turns(a.town, b.town),
    flip.keeps(a.town, b.town, from),
    flip.keeps(a.town, b.town, to)
  require a.street == b.street, a.settles_on(stretch), b.settles_on(other)
  require meaning.are_sites(a.town, a.street, from, a.starts),
    meaning.are_sites(a.town, a.street, to, a.goals)
  require meaning.are_sites(b.town, b.street, from, b.starts),
    meaning.are_sites(b.town, b.street, to, b.goals)
  claim road.covers(stretch, foot) == road.covers(other, flip.foot(foot))

  all_sites_agree(flip, a.town, b.town, a.street, from, a.starts, b.starts)
  all_sites_agree(flip, a.town, b.town, a.street, to, a.goals, b.goals)
  all_sites_agree(flip, b.town, a.town, a.street, from, b.starts, a.starts)
  all_sites_agree(flip, b.town, a.town, a.street, to, b.goals, a.goals)
  prove every reading: Reading {
    if a.allows(reading) { reading.covers(foot) == road.covers(other, flip.foot(foot)) }
  } by {
    reading_is_swept(flip, a, b, reading, other, foot)
  }
}

proof fn stretches_agree(
  flip: Flip,
  drawn: Network,
  redrawn: Network,
  street: Int,
  from: Place,
  to: Place,
  stretch: [Span],
  other: [Span],
  foot: Foot,
) {
  require flip.turns(drawn, redrawn),
    flip.keeps(drawn, redrawn, from),
    flip.keeps(drawn, redrawn, to)
  require meaning.is_between(drawn, street, from, to, stretch),
    meaning.is_between(redrawn, street, from, to, other)
  claim road.covers(stretch, foot) == road.covers(other, flip.foot(foot))

  prove every starts: List<Site> {
    every goals: List<Site> {
      every other_starts: List<Site> {
        every other_goals: List<Site> {
          if Search { town: drawn, street, starts, goals }.finds(from, to, stretch)
              and Search { town: redrawn, street, starts: other_starts, goals: other_goals }.finds(
                from, to, other,
              ) {
            road.covers(stretch, foot) == road.covers(other, flip.foot(foot))
          }
        }
      }
    }
  } by {
    a = Search { town: drawn, street, starts, goals }
    b = Search { town: redrawn, street, starts: other_starts, goals: other_goals }
    searches_agree(flip, a, b, from, to, stretch, other, foot)
  }
}

spec fn Flip.heading(self, heading: Heading) -> Heading {
  Heading { ..heading, is_forward: heading.is_forward == (@length(heading.segment) is none) }
}

// Like `turns`, for just what carrying a side depends on.
spec fn Flip.turns_blocks(self, a: [Segment], b: [Segment]) -> Bool {
  a.size == b.size and every index, block in a {
    names.key_of(block.street) == names.key_of(b[index].street)
      and if @length(index) is none { b[index] == block } else { is_backward(block, b[index]) }
  }
}

proof fn ways_on_agree(flip: Flip, a: [Segment], b: [Segment], from: Heading, next: Heading) {
  require flip.turns_blocks(a, b), carrying.leads_to(a, from, next)
  claim carrying.leads_to(b, flip.heading(from), flip.heading(next))

  prove every other: Heading {
    every node: Text {
      carrying.leaves(b, other, node) == carrying.leaves(a, flip.heading(other), node)
    }
  }
}

proof fn drives_agree(
  flip: Flip,
  a: [Segment],
  b: [Segment],
  from: Heading,
  found: Heading,
  drive: Drive,
) {
  require flip.turns_blocks(a, b), carrying.finds_after(a, from, found, drive)
  decreases drive.blocks
  claim carrying.finds_after(b, flip.heading(from), flip.heading(found), drive)

  if drive.blocks > 0 {
    prove every next: Heading {
      if carrying.leads_to(a, from, next) and carrying.finds_after(a, next, found, drive.rest()) {
        carrying.finds_after(b, flip.heading(from), flip.heading(found), drive)
      }
    } by {
      ways_on_agree(flip, a, b, from, next)
      drives_agree(flip, a, b, next, found, drive.rest())
    }
  }
}

proof fn findings_agree(flip: Flip, a: [Segment], b: [Segment], from: Heading, found: Heading) {
  require flip.turns_blocks(a, b), carrying.finds(a, from, found)
  claim carrying.finds(b, flip.heading(from), flip.heading(found))

  prove every drive: Drive {
    if carrying.finds_after(a, from, found, drive) {
      carrying.finds(b, flip.heading(from), flip.heading(found))
    }
  } by {
    drives_agree(flip, a, b, from, found, drive)
  }
}

proof fn odd_sides_agree(flip: Flip, a: [Segment], b: [Segment], index: Int, side: Side) {
  require flip.turns_blocks(a, b), flip.turns_blocks(b, a), carrying.is_odd_side(a, index, side)
  claim carrying.is_odd_side(b, index, flip.side(index, side))

  prove every from: Heading {
    every found: Heading {
      if from.segment == index and carrying.finds(b, from, found) {
        b.get(found.segment) is some(block)
          and block.side_with(:odd) == found.hand(from.hand(flip.side(index, side)))
      }
    }
  } by {
    findings_agree(flip, b, a, from, found)
    prove a.get(found.segment) is some(block)
      and block.side_with(:odd) == flip.heading(found).hand(flip.heading(from).hand(side))
  }
}

proof fn sides_agree(flip: Flip, drawn: Network, redrawn: Network, index: Int) {
  require flip.turns(drawn, redrawn)
  claim every side: Side {
    carrying.is_odd_side(drawn.segments, index, side)
      == carrying.is_odd_side(redrawn.segments, index, flip.side(index, side))
  } by {
    if carrying.is_odd_side(drawn.segments, index, side) {
      // Either drawing is the other one flipped, so the same lemma serves both ways.
      odd_sides_agree(flip, drawn.segments, redrawn.segments, index, side)
    } else if carrying.is_odd_side(redrawn.segments, index, flip.side(index, side)) {
      odd_sides_agree(flip, redrawn.segments, drawn.segments, index, flip.side(index, side))
    }
  }
}

proof fn meanings_agree(
  flip: Flip,
  drawn: Network,
  redrawn: Network,
  street: Int,
  extent: Extent,
  sides: Sides,
  curbs: [CurbSpan],
  others: [CurbSpan],
  foot: Foot,
  side: Side,
) {
  require flip.turns(drawn, redrawn)
  require meaning.is_meant_in_full(drawn, street, extent, sides, curbs),
    meaning.is_meant_in_full(redrawn, street, extent, sides, others)
  require flip.keeps_ends(drawn, redrawn, extent)

  claim meaning.sweeps(curbs, foot, side)
    == meaning.sweeps(others, flip.foot(foot), flip.side(foot.segment, side))

  sides_agree(flip, drawn, redrawn, foot.segment)
  unfold meaning.is_meant_in_full(drawn, street, extent, sides, curbs)
  unfold meaning.is_meant_in_full(redrawn, street, extent, sides, others)
  if extent is :between(from, to) {
    prove every stretch: List<Span> {
      every other: List<Span> {
        if meaning.is_between(drawn, street, from, to, stretch)
            and meaning.is_between(redrawn, street, from, to, other) {
          road.covers(stretch, foot) == road.covers(other, flip.foot(foot))
        }
      }
    } by {
      stretches_agree(flip, drawn, redrawn, street, from, to, stretch, other, foot)
    }
  }
}

proof fn lines_agree(
  flip: Flip,
  drawn: Network,
  redrawn: Network,
  line: Description,
  curbs: [CurbSpan],
  others: [CurbSpan],
  foot: Foot,
  side: Side,
) {
  require flip.turns(drawn, redrawn)
  require meaning.is_meant_by(drawn, line, curbs), meaning.is_meant_by(redrawn, line, others)
  require flip.keeps_places(drawn, redrawn, line)

  claim meaning.sweeps(curbs, foot, side)
    == meaning.sweeps(others, flip.foot(foot), flip.side(foot.segment, side))

  prove every street in 0..drawn.streets.size {
    if meaning.is_only_street(drawn, street, line.street)
        and meaning.is_meant_on(drawn, street, line, curbs) {
      meaning.sweeps(curbs, foot, side)
        == meaning.sweeps(others, flip.foot(foot), flip.side(foot.segment, side))
    }
  } by {
    full = line.stretch.extent
    starts_agree(flip, drawn, redrawn, street, full)
    if line.halved is none or meaning.starts_at_a_name(drawn, street, full) {
      meanings_agree(flip, drawn, redrawn, street, full, line.sides, curbs, others, foot, side)
    } else if line.halved is some(halved) and halved.extent is :between(from, to) {
      halfway_lines_agree(
        flip, drawn, redrawn, street, from, to, line.sides, curbs, others, foot, side,
      )
    }
  }
}
