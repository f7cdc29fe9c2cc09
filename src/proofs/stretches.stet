// Why trying at most two stretches for each pair of sites is enough to rule out any other.
part of searching

// Each is a path's stretch. Either they're rivals, or there's no other.
spec fn are_stretches(stretches: [List<Span>], way: Road, start: Site, goal: Site) -> Bool {
  opaque
  (every stretch in stretches {
    road.is_tidy(stretch) and any steps: List<Step> {
      way.is_path(start.point, goal.point, steps)
        and Reading { start, goal, steps }.is_just(stretch)
    }
  })
    and (paths.has_rivals(stretches) or every steps: List<Step> {
      if way.is_path(start.point, goal.point, steps) {
        any stretch in stretches { Reading { start, goal, steps }.is_just(stretch) }
      }
    })
}

// Nothing between these two sites rules out the stretch that has been found so far.
spec fn allows(way: Road, start: Site, goal: Site, found: List<Span>?) -> Bool {
  any stretches: List<List<Span>> {
    are_stretches(stretches, way, start, goal)
      and every stretch in stretches { stretch.is_empty() or found == stretch }
  }
}

// It holds of the first `i` starts with every goal, and of the next start with the first `j`.
spec fn allows_so_far(search: Search, i: Int, j: Int, found: List<Span>?) -> Bool {
  (if found is some(stretch) { search.has_answer(stretch) }) and every a, start in search.starts {
    every b, goal in search.goals {
      if a < i or (a == i and b < j) { allows(search.way(), start, goal, found) }
    }
  }
}

proof fn paths_give_stretches(
  way: Road,
  start: Site,
  goal: Site,
  lots: [Span],
  stretches: [List<Span>],
) {
  require paths.are_stretches_of(stretches, way, start.point, goal.point, lots)
  require every foot: Foot {
    road.covers(lots, foot) == (meaning.is_in_lot(start, foot) or meaning.is_in_lot(goal, foot))
  }

  claim are_stretches(stretches, way, start, goal)
}

proof fn stretch_is_an_answer(
  search: Search,
  start: Site,
  goal: Site,
  stretches: [List<Span>],
  stretch: [Span],
) {
  require search.starts.has(start),
    search.goals.has(goal),
    are_stretches(stretches, search.way(), start, goal)
  require stretch.size > 0, any each in stretches { each == stretch }
  claim search.has_answer(stretch)

  prove road.covers(stretch, Foot { segment: stretch[0].segment, offset: stretch[0].start })
}

proof fn answers_differ(search: Search, a: [Span], b: [Span]) {
  require search.has_answer(a), search.has_answer(b), a != b
  claim search.has_two_answers()

  if every foot: Foot { road.covers(a, foot) == road.covers(b, foot) } {
    road.ground_settles_tidy_spans(a, b)
  }
}

proof fn no_other_answer(search: Search, found: List<Span>?) {
  require every a in search.starts {
    every b in search.goals { allows(search.way(), a, b, found) }
  }

  require if found is some(stretch) { search.has_answer(stretch) }
  claim if found is some(stretch) { search.settles_on(stretch) } else { search.has_no_answer() }

  prove every reading: Reading {
    if search.allows(reading) { found is some(stretch) and reading.is_just(stretch) }
  } by {
    prove allows(search.way(), reading.start, reading.goal, found)
  }
}
