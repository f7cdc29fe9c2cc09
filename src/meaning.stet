// Says what a line of the list means on the ground, for the claims on tracing. None of it runs.
import ./network { Network }
import ./paths { Span }
import ./road { Foot, Road, Step }
import ./tracing { Site }

// Everywhere on one street that each end of a line may be.
pub spec data Search { town: Network, street: Int, starts: List<Site>, goals: List<Site> }

pub spec fn Search.way(self) -> Road {
  Road { town: @town, street: @street, stops: (@starts + @goals).map(site => site.point) }
}

// One way to read "from here to there".
pub data Reading { start: Site, goal: Site, steps: List<Step> }

pub spec fn is_in_lot(site: Site, foot: Foot) -> Bool {
  site.lot is some(lot) and road.is_in(foot, lot)
}

pub spec fn Reading.covers(self, foot: Foot) -> Bool {
  road.covers(road.spans_of(@steps), foot) or is_in_lot(@start, foot) or is_in_lot(@goal, foot)
}

pub spec fn Reading.is_just(self, stretch: [Span]) -> Bool {
  every foot: Foot { @covers(foot) == road.covers(stretch, foot) }
}

// A reading that has no length doesn't count.
pub spec fn Search.allows(self, reading: Reading) -> Bool {
  @starts.has(reading.start)
    and @goals.has(reading.goal)
    and @way().is_path(reading.start.point, reading.goal.point, reading.steps)
    and any foot: Foot { reading.covers(foot) }
}

pub spec fn Search.has_answer(self, stretch: [Span]) -> Bool {
  opaque
  road.is_tidy(stretch) and any reading: Reading { @allows(reading) and reading.is_just(stretch) }
}

// Lots could hide the difference between two paths only if there were two of them, or one on a
// segment that's a loop by itself.
pub spec fn could_hide_a_path(town: Network, start: Site, goal: Site) -> Bool {
  match (start.lot, goal.lot) {
    (none, none) => false
    (some(lot), none) | (none, some(lot)) => road.is_loop(town, lot.segment)
    (some(_), some(_)) => true
  }
}

// Some reading is this stretch, and no reading is another.
pub spec fn Search.settles_on(self, stretch: [Span]) -> Bool {
  opaque
  @has_answer(stretch) and every reading: Reading {
    if @allows(reading) and not could_hide_a_path(@town, reading.start, reading.goal) {
      reading.is_just(stretch)
    }
  }
}

pub spec fn Search.has_no_answer(self) -> Bool {
  opaque
  every reading: Reading { not @allows(reading) }
}

pub spec fn Search.has_two_answers(self) -> Bool {
  opaque
  any a: Reading {
    any b: Reading {
      @allows(a) and @allows(b) and any foot: Foot { a.covers(foot) != b.covers(foot) }
    }
  }
}
