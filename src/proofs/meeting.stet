// Why the course from B to A is the reverse of the one from A to B, so that their halves meet.
part of halfway

// Each foot of the stretch is in just one of the two parts, and no other foot is in either.
pub spec fn is_split(stretch: [Span], a: [Span], b: [Span]) -> Bool {
  every foot: Foot {
    road.covers(stretch, foot) == (road.covers(a, foot) or road.covers(b, foot))
      and not (road.covers(a, foot) and road.covers(b, foot))
  }
}

proof fn lengths_reverse(legs: [Step], others: [Step], count: Int) {
  require road.is_reverse(legs, others), 0 <= count <= legs.size
  claim halves.length_of(others[..count]) + halves.length_of(legs[..legs.size - count])
    == halves.length_of(legs)

  if count > 0 { lengths_reverse(legs, others, count - 1) }
}

spec fn is_in_one_half(town: Network, legs: [Step], others: [Step], foot: Foot) -> Bool {
  (is_near, is_far) = (halves.is_in_half(town, legs, foot), halves.is_in_half(town, others, foot))
  road.covers(road.spans_of(legs), foot) == (is_near or is_far) and not (is_near and is_far)
}

proof fn reverse_has_the_other_half(way: Road, legs: [Step], others: [Step], foot: Foot) {
  require way.has_legs(legs), road.is_reverse(legs, others)
  require every leg in legs { halves.has_two_nodes(way.town, leg) }
  claim is_in_one_half(way.town, legs, others, foot)

  count = legs.size
  lengths_reverse(legs, others, count)
  prove every k in 0..count {
    if road.is_in(foot, legs[k].span) {
      road.is_in(foot, others[count - 1 - k].span)
        and halves.is_early(way.town, legs, k, foot)
          != halves.is_early(way.town, others, count - 1 - k, foot)
    }
  } by {
    lengths_reverse(legs, others, count - 1 - k)
  }

  prove every j in 0..count {
    every i in 0..j {
      not (road.is_in(foot, legs[i].span) and road.is_in(foot, legs[j].span))
    }
  }

  unfold halves.is_in_half(way.town, others, foot)
}

proof fn courses_are_reversed(
  search: Search,
  from: Place,
  to: Place,
  others: [Step],
  reading: Reading,
) {
  require meaning.are_sites(search.town, search.street, from, search.starts)
  require meaning.are_sites(search.town, search.street, to, search.goals)
  require search.allows(reading), meaning.is_course(search.town, search.street, to, from, others)
  claim road.is_reverse(road.legs_of(reading.steps), others)

  back = Reading { start: reading.goal, goal: reading.start, steps: road.reverse_of(reading.steps) }
  road.paths_reverse(
    search.way(),
    reading.start.point,
    reading.goal.point,
    reading.steps,
    back.steps,
  )
  sites_settle_the_steps(search, search.goals, search.starts)
  reading_follows_the_course(
    Search { ..search, starts: search.goals, goals: search.starts },
    to,
    from,
    others,
    back,
  )
  road.legs_reverse(reading.steps, back.steps)
}

proof fn courses_meet(
  town: Network,
  street: Int,
  from: Place,
  to: Place,
  legs: [Step],
  others: [Step],
  foot: Foot,
) {
  require meaning.is_course(town, street, from, to, legs),
    meaning.is_course(town, street, to, from, others)
  require every leg in legs { halves.has_two_nodes(town, leg) }
  claim is_in_one_half(town, legs, others, foot)

  prove every starts: List<Site> {
    every goals: List<Site> {
      if Search { town, street, starts, goals }.finds_course(from, to, legs) {
        is_in_one_half(town, legs, others, foot)
      }
    }
  } by {
    search = Search { town, street, starts, goals }
    prove every reading: Reading {
      if search.allows(reading) { is_in_one_half(town, legs, others, foot) }
    } by {
      courses_are_reversed(search, from, to, others, reading)
      road.path_has_legs(search.way(), reading.start.point, reading.goal.point, reading.steps)
      reverse_has_the_other_half(search.way(), legs, others, foot)
    }
  }
}

pub proof fn halves_split_the_stretch(
  town: Network,
  street: Int,
  from: Place,
  to: Place,
  stretch: [Span],
  half: [Span],
  other: [Span],
) {
  require meaning.is_halfway(town, street, from, to, half),
    meaning.is_halfway(town, street, to, from, other)
  require meaning.is_between(town, street, from, to, stretch)
  claim is_split(stretch, half, other)

  prove every legs: List<Step> {
    every others: List<Step> {
      every foot: Foot {
        if meaning.is_course(town, street, from, to, legs)
            and meaning.is_course(town, street, to, from, others)
            and (every leg in legs { halves.has_two_nodes(town, leg) }) {
          is_in_one_half(town, legs, others, foot)
            and road.covers(road.spans_of(legs), foot) == road.covers(stretch, foot)
        }
      }
    }
  } by {
    courses_meet(town, street, from, to, legs, others, foot)
    course_covers_the_stretch(town, street, from, to, legs, stretch, foot)
  }
}
