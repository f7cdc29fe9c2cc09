// Why trying at most two paths for each pair of sites is enough to rule out any other stretch.
part of tracing

spec fn is_stretch_of(stretch: [Span], path: [Span], start: Site, goal: Site) -> Bool {
  road.is_tidy(stretch) and every foot: Foot {
    road.covers(stretch, foot)
      == (road.covers(path, foot)
        or meaning.is_in_lot(start, foot)
        or meaning.is_in_lot(goal, foot))
  }
}

// Each is a path's stretch. If they're all alike, so is every path's.
spec fn are_stretches(stretches: [List<Span>], way: Road, start: Site, goal: Site) -> Bool {
  opaque
  (every stretch in stretches {
    road.is_tidy(stretch) and any steps: List<Step> {
      way.is_path(start.point, goal.point, steps)
        and Reading { start, goal, steps }.is_just(stretch)
    }
  })
    and stretches.size <= 2
    and (stretches.size < 2 or (stretches[0].size > 0 and stretches[1].size > 0))
    and every steps: List<Step> {
      if way.is_path(start.point, goal.point, steps) {
        stretches.size > 0
          and (Reading { start, goal, steps }.is_just(stretches[0])
            or (stretches.size == 2
              and (stretches[0] != stretches[1]
                or meaning.could_hide_a_path(way.town, start, goal))))
      }
    }
}

// Nothing between these two sites rules out the stretch that has been found so far.
spec fn allows(way: Road, start: Site, goal: Site, found: List<Span>?) -> Bool {
  any stretches: List<List<Span>> {
    are_stretches(stretches, way, start, goal)
      and every stretch in stretches { stretch.is_empty() or found == stretch }
  }
}

// It holds of the first `i` starts with every goal, and of the next start with the first `j`.
spec fn allows_so_far(search: Search, i: Int, j: Int, found: List<Span>?) -> Bool {
  (if found is some(stretch) { search.has_answer(stretch) }) and every a, start in search.starts {
    every b, goal in search.goals {
      if a < i or (a == i and b < j) { allows(search.way(), start, goal, found) }
    }
  }
}

proof fn two_paths_give_two_stretches(
  way: Road,
  start: Site,
  goal: Site,
  a: [Step],
  b: [Step],
  first: [Span],
  last: [Span],
) {
  require way.is_path(start.point, goal.point, a), way.is_path(start.point, goal.point, b), a != b
  require is_stretch_of(first, road.spans_of(a), start, goal),
    is_stretch_of(last, road.spans_of(b), start, goal)
  claim first.size > 0 and last.size > 0
  claim first != last or meaning.could_hide_a_path(way.town, start, goal)

  prove road.is_in(
    Foot { segment: a[0].span.segment, offset: a[0].span.start },
    road.spans_of(a)[0],
  )
  prove road.is_in(
    Foot { segment: b[0].span.segment, offset: b[0].span.start },
    road.spans_of(b)[0],
  )

  if first == last and not meaning.could_hide_a_path(way.town, start, goal) {
    segment = if (start.lot else goal.lot) is some(lot) { Int(lot.segment) } else { -1 }
    road.ground_settles_a_path(way, start.point, goal.point, a, b, segment)
  }
}

proof fn paths_give_stretches(
  way: Road,
  start: Site,
  goal: Site,
  found: [List<Span>],
  stretches: [List<Span>],
) {
  require paths.are_paths_of(found, way, start.point, goal.point), stretches.size == found.size
  require every i in 0..found.size { is_stretch_of(stretches[i], found[i], start, goal) }
  claim are_stretches(stretches, way, start, goal)

  if found.size == 2 {
    prove every a: List<Step> {
      every b: List<Step> {
        if way.is_path(start.point, goal.point, a)
            and road.spans_of(a) == found[0]
            and way.is_path(start.point, goal.point, b)
            and road.spans_of(b) == found[1] {
          stretches[0].size > 0
            and stretches[1].size > 0
            and (stretches[0] != stretches[1] or meaning.could_hide_a_path(way.town, start, goal))
        }
      }
    } by {
      two_paths_give_two_stretches(way, start, goal, a, b, stretches[0], stretches[1])
    }
  }
}

proof fn stretch_is_an_answer(
  search: Search,
  start: Site,
  goal: Site,
  stretches: [List<Span>],
  stretch: [Span],
) {
  require search.starts.has(start),
    search.goals.has(goal),
    are_stretches(stretches, search.way(), start, goal)
  require stretch.size > 0, any each in stretches { each == stretch }
  claim search.has_answer(stretch)

  prove road.covers(stretch, Foot { segment: stretch[0].segment, offset: stretch[0].start })
}

proof fn answers_differ(search: Search, a: [Span], b: [Span]) {
  require search.has_answer(a), search.has_answer(b), a != b
  claim search.has_two_answers()

  if every foot: Foot { road.covers(a, foot) == road.covers(b, foot) } {
    road.ground_settles_tidy_spans(a, b)
  }
}

proof fn no_other_answer(search: Search, found: List<Span>?) {
  require every a in search.starts {
    every b in search.goals { allows(search.way(), a, b, found) }
  }

  require if found is some(stretch) { search.has_answer(stretch) }
  claim if found is some(stretch) { search.settles_on(stretch) } else { search.has_no_answer() }

  prove every reading: Reading {
    if search.allows(reading) {
      found is some(stretch)
        and (reading.is_just(stretch)
          or meaning.could_hide_a_path(search.town, reading.start, reading.goal))
    }
  } by {
    prove allows(search.way(), reading.start, reading.goal, found)
  }
}
