// Why a course that can't be reversed is the only way to read a line.
part of halfway

// It has the search's sites, and the legs of a path between two of them.
spec fn is_course_of(course: Course, search: Search) -> Bool {
  (every start in search.starts { course.starts.has(start.point) })
    and (every goal in search.goals { course.goals.has(goal.point) })
    and any start in search.starts {
      any goal in search.goals {
        any steps: List<Step> {
          search.way().is_path(start.point, goal.point, steps)
            and road.legs_of(steps) == course.legs
        }
      }
    }
}

// A name has no lot, so a reading between two names covers just its legs.
proof fn legs_cover_the_stretch(
  search: Search,
  from: Place,
  to: Place,
  stretch: [Span],
  reading: Reading,
) {
  require from is :named(_),
    to is :named(_),
    search.finds(from, to, stretch),
    search.allows(reading)
  claim search.way().has_legs_over(road.legs_of(reading.steps), stretch)

  prove reading.start.lot is none and reading.goal.lot is none

  road.path_has_legs(search.way(), reading.start.point, reading.goal.point, reading.steps)
}

proof fn one_way_is_the_only_way(
  search: Search,
  from: Place,
  to: Place,
  stretch: [Span],
  course: Course,
) {
  require from is :named(_), to is :named(_), search.finds(from, to, stretch)
  require is_course_of(course, search), course.is_one_way(search.way())
  require search.starts.size <= Size.max_items(), search.goals.size <= Size.max_items()
  claim meaning.is_course(search.town, search.street, from, to, course.legs)

  way = search.way()
  prove every start in search.starts {
    every goal in search.goals {
      every steps: List<Step> {
        if way.is_path(start.point, goal.point, steps) and road.legs_of(steps) == course.legs {
          way.has_legs_over(course.legs, stretch)
        }
      }
    }
  } by {
    reading = Reading { start, goal, steps }
    first = course.legs[0].span
    road.path_has_legs(way, start.point, goal.point, steps)
    prove reading.covers(Foot { segment: first.segment, offset: first.start })
    legs_cover_the_stretch(search, from, to, stretch, reading)
  }

  prove every reading: Reading {
    if search.allows(reading) { road.legs_of(reading.steps) == course.legs }
  } by {
    // Any other reading covers the same stretch as the course does.
    legs_cover_the_stretch(search, from, to, stretch, reading)
    prove course.is_covered_by(way, reading.start.point, reading.goal.point, reading.steps)
  }

  prove search.runs_along(course.legs)
}

// The order in which a search lists its sites doesn't matter.
proof fn reading_follows_the_course(
  search: Search,
  from: Place,
  to: Place,
  legs: [Step],
  reading: Reading,
) {
  require meaning.is_course(search.town, search.street, from, to, legs), search.allows(reading)
  require meaning.are_sites(search.town, search.street, from, search.starts)
  require meaning.are_sites(search.town, search.street, to, search.goals)
  claim road.legs_of(reading.steps) == legs

  prove every starts: List<Site> {
    every goals: List<Site> {
      if meaning.are_sites(search.town, search.street, from, starts)
          and meaning.are_sites(search.town, search.street, to, goals)
          and Search { ..search, starts, goals }.runs_along(legs) {
        road.legs_of(reading.steps) == legs
      }
    }
  } by {
    sites_settle_the_steps(search, starts, goals)
  }
}

proof fn sites_settle_the_steps(search: Search, starts: [Site], goals: [Site]) {
  spec other = Search { ..search, starts, goals }.way()

  require every site: Site {
    (starts + goals).has(site) == (search.starts + search.goals).has(site)
  }

  claim every step: Step { search.way().has_step(step) == other.has_step(step) }

  prove every index: Int {
    every offset: Int {
      road.is_cut(search.town, search.way().stops, index, offset)
        == road.is_cut(search.town, other.stops, index, offset)
    }
  }
}

pub proof fn course_covers_the_stretch(
  town: Network,
  street: Int,
  from: Place,
  to: Place,
  legs: [Step],
  stretch: [Span],
  foot: Foot,
) {
  spec is_alike = road.covers(road.spans_of(legs), foot) == road.covers(stretch, foot)

  require meaning.is_course(town, street, from, to, legs),
    meaning.is_between(town, street, from, to, stretch)

  claim is_alike

  prove every starts: List<Site> {
    every goals: List<Site> {
      if Search { town, street, starts, goals }.finds(from, to, stretch) { is_alike }
    }
  } by {
    search = Search { town, street, starts, goals }
    prove every reading: Reading {
      if search.allows(reading) { is_alike }
    } by {
      reading_follows_the_course(search, from, to, legs, reading)
      legs_cover_the_stretch(search, from, to, stretch, reading)
    }
  }
}
