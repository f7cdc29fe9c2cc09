// Carries a halfway line's course and its middle over from one drawing to the other.
part of reversal

proof fn starts_agree(flip: Flip, drawn: Network, redrawn: Network, street: Int, extent: Extent) {
  require flip.turns(drawn, redrawn), flip.keeps_ends(drawn, redrawn, extent)
  claim meaning.starts_at_a_name(drawn, street, extent)
    == meaning.starts_at_a_name(redrawn, street, extent)

  if extent is :between(:named(name), _) {
    prove every point: Point {
      if meaning.is_named(drawn, street, name, point) {
        meaning.starts_at_a_name(redrawn, street, extent)
      }
    } by {
      names_agree(flip, drawn, redrawn, street, name, point)
    }

    prove every point: Point {
      if meaning.is_named(redrawn, street, name, point) {
        meaning.starts_at_a_name(drawn, street, extent)
      }
    } by {
      names_agree(flip, redrawn, drawn, street, name, point)
    }
  }
}

spec fn Flip.steps(self, steps: [Step]) -> [Step] { steps.map(step => @step(step)) }

proof fn legs_agree(flip: Flip, steps: [Step]) {
  require every step in steps { step.span.end == 0 or step.span.start < step.span.end }
  decreases steps.size
  claim road.legs_of(flip.steps(steps)) == flip.steps(road.legs_of(steps))

  if steps.last() is some(last) {
    rest = steps[..steps.size - 1]
    legs_agree(flip, rest)
    prove steps == rest + [last]
    prove flip.steps(steps) == flip.steps(rest) + [flip.step(last)]
  }
}

proof fn lengths_agree(flip: Flip, legs: [Step], count: Int) {
  require 0 <= count <= legs.size
  claim halves.length_of(flip.steps(legs)[..count]) == halves.length_of(legs[..count])

  if count > 0 { lengths_agree(flip, legs, count - 1) }
}

proof fn halves_agree(flip: Flip, way: Road, redrawn: Network, legs: [Step], foot: Foot) {
  spec others = flip.steps(legs)

  require flip.turns(way.town, redrawn), way.has_legs(legs)

  claim halves.is_in_half(way.town, legs, foot)
    == halves.is_in_half(redrawn, others, flip.foot(foot))

  lengths_agree(flip, legs, legs.size)
  prove every k in 0..legs.size {
    (road.is_in(foot, legs[k].span) and halves.is_early(way.town, legs, k, foot))
      == (road.is_in(flip.foot(foot), others[k].span)
        and halves.is_early(redrawn, others, k, flip.foot(foot)))
  } by {
    lengths_agree(flip, legs, k)
    prove legs[k].is_along(way.town) and legs[k].from != legs[k].to
  }
}

proof fn readings_have_one_half(
  flip: Flip,
  a: Search,
  b: Search,
  reading: Reading,
  legs: [Step],
  others: [Step],
  foot: Foot,
) {
  require flip.turns_search(a, b), a.allows(reading), a.runs_along(legs), b.runs_along(others)
  claim halves.is_in_half(a.town, legs, foot) == halves.is_in_half(b.town, others, flip.foot(foot))

  readings_agree(flip, a, b, reading)
  prove legs == road.legs_of(reading.steps)
  prove others == road.legs_of(flip.reading(reading).steps)
  legs_agree(flip, reading.steps)
  road.path_has_legs(a.way(), reading.start.point, reading.goal.point, reading.steps)
  halves_agree(flip, a.way(), b.town, legs, foot)
}

proof fn courses_agree(
  flip: Flip,
  drawn: Network,
  redrawn: Network,
  street: Int,
  from: Place,
  to: Place,
  legs: [Step],
  others: [Step],
  foot: Foot,
) {
  spec is_alike =
    halves.is_in_half(drawn, legs, foot) == halves.is_in_half(redrawn, others, flip.foot(foot))

  require flip.turns(drawn, redrawn),
    flip.keeps(drawn, redrawn, from),
    flip.keeps(drawn, redrawn, to)
  require meaning.is_course(drawn, street, from, to, legs),
    meaning.is_course(redrawn, street, from, to, others)

  claim is_alike

  prove every starts: List<Site> {
    every goals: List<Site> {
      every other_starts: List<Site> {
        every other_goals: List<Site> {
          if Search { town: drawn, street, starts, goals }.finds_course(from, to, legs)
              and Search {
                town: redrawn,
                street,
                starts: other_starts,
                goals: other_goals,
              }.finds_course(from, to, others) {
            is_alike
          }
        }
      }
    }
  } by {
    a = Search { town: drawn, street, starts, goals }
    b = Search { town: redrawn, street, starts: other_starts, goals: other_goals }
    all_sites_agree(flip, drawn, redrawn, street, from, starts, other_starts)
    all_sites_agree(flip, drawn, redrawn, street, to, goals, other_goals)
    all_sites_agree(flip, redrawn, drawn, street, from, other_starts, starts)
    all_sites_agree(flip, redrawn, drawn, street, to, other_goals, goals)
    prove every reading: Reading {
      if a.allows(reading) { is_alike }
    } by {
      readings_have_one_half(flip, a, b, reading, legs, others, foot)
    }
  }
}

proof fn halfway_lines_agree(
  flip: Flip,
  drawn: Network,
  redrawn: Network,
  street: Int,
  from: Place,
  to: Place,
  sides: Sides,
  curbs: [CurbSpan],
  others: [CurbSpan],
  foot: Foot,
  side: Side,
) {
  require flip.turns(drawn, redrawn),
    flip.keeps(drawn, redrawn, from),
    flip.keeps(drawn, redrawn, to)
  require meaning.is_meant_in_half(drawn, street, from, to, sides, curbs)
  require meaning.is_meant_in_half(redrawn, street, from, to, sides, others)
  claim meaning.sweeps(curbs, foot, side)
    == meaning.sweeps(others, flip.foot(foot), flip.side(foot.segment, side))

  sides_agree(flip, drawn, redrawn, foot.segment)
  unfold meaning.is_meant_in_half(drawn, street, from, to, sides, curbs)
  unfold meaning.is_meant_in_half(redrawn, street, from, to, sides, others)
  prove every legs: List<Step> {
    every other_legs: List<Step> {
      if meaning.is_course(drawn, street, from, to, legs)
          and meaning.is_course(redrawn, street, from, to, other_legs) {
        halves.is_in_half(drawn, legs, foot)
          == halves.is_in_half(redrawn, other_legs, flip.foot(foot))
      }
    }
  } by {
    courses_agree(flip, drawn, redrawn, street, from, to, legs, other_legs, foot)
  }
}
