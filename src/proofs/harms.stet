// What must never happen to a line, however it's worded.
part of tracing

// A line never sweeps a street that it doesn't name, or past the end of a segment.
pub proof fn stays_on_its_street(
  town: Network,
  line: Description,
  curbs: [CurbSpan],
  foot: Foot,
  side: Side,
) {
  require meaning.is_meant_by(town, line, curbs), meaning.sweeps(curbs, foot, side)
  claim town.segments.get(foot.segment) is some(block) and 0 <= foot.offset < block.length
  claim names.key_of(town.segments[foot.segment].street) == names.key_of(line.street)
    or names.short_key(names.key_of(town.segments[foot.segment].street))
      == names.key_of(line.street)

  prove every street in 0..town.streets.size {
    if meaning.is_meant_in_full(town, street, line.stretch.extent, line.sides, curbs) {
      meaning.is_on_street(town, street, foot)
    }
  } by {
    if line.stretch.extent is :between(from, to) {
      prove every stretch: List<Span> {
        if meaning.is_between(town, street, from, to, stretch) and road.covers(stretch, foot) {
          meaning.is_on_street(town, street, foot)
        }
      } by {
        stretch_is_on_its_street(town, street, from, to, stretch, foot)
      }
    }
  }

  if line.halved is some(halved) and halved.extent is :between(from, to) {
    prove every street in 0..town.streets.size {
      if meaning.is_meant_in_half(town, street, from, to, line.sides, curbs) {
        meaning.is_on_street(town, street, foot)
      }
    } by {
      half_stays_in_its_stretch(town, street, from, to, line.sides, curbs, foot, side)
      prove every stretch: List<Span> {
        if meaning.is_between(town, street, from, to, stretch) {
          meaning.is_on_street(town, street, foot)
        }
      } by {
        stretch_is_on_its_street(town, street, from, to, stretch, foot)
      }
    }
  }
}

// A halfway line is assigned only if there's one stretch from A to B, and sweeps nothing outside
// it.
pub proof fn half_stays_in_its_stretch(
  town: Network,
  street: Int,
  from: Place,
  to: Place,
  sides: Sides,
  curbs: [CurbSpan],
  foot: Foot,
  side: Side,
) {
  require meaning.is_meant_in_half(town, street, from, to, sides, curbs),
    meaning.sweeps(curbs, foot, side)
  claim any stretch: List<Span> { meaning.is_between(town, street, from, to, stretch) }
  claim every stretch: List<Span> {
    if meaning.is_between(town, street, from, to, stretch) { road.covers(stretch, foot) }
  } by {
    prove every legs: List<Step> {
      if meaning.is_course(town, street, from, to, legs) and halves.is_in_half(town, legs, foot) {
        road.covers(stretch, foot)
      }
    } by {
      halfway.course_covers_the_stretch(town, street, from, to, legs, stretch, foot)
    }
  }
}

// Lines that come halfway from opposite ends sweep all of the stretch between them, and no foot
// twice.
pub proof fn halves_meet(
  town: Network,
  street: Int,
  from: Place,
  to: Place,
  sides: Sides,
  near: [CurbSpan],
  far: [CurbSpan],
  stretch: [Span],
) {
  require meaning.is_meant_in_half(town, street, from, to, sides, near)
  require meaning.is_meant_in_half(town, street, to, from, sides, far)
  require meaning.is_between(town, street, from, to, stretch)
  claim meaning.are_on_sides(town, stretch, sides, near + far)
  claim every foot: Foot {
    every side: Side {
      not (meaning.sweeps(near, foot, side) and meaning.sweeps(far, foot, side))
    }
  }

  prove every half: List<Span> {
    every other: List<Span> {
      if meaning.is_halfway(town, street, from, to, half)
          and meaning.is_halfway(town, street, to, from, other) {
        halfway.is_split(stretch, half, other)
      }
    }
  } by {
    halfway.halves_split_the_stretch(town, street, from, to, stretch, half, other)
  }
}

proof fn stretch_is_on_its_street(
  town: Network,
  street: Int,
  from: Place,
  to: Place,
  stretch: [Span],
  foot: Foot,
) {
  require meaning.is_between(town, street, from, to, stretch), road.covers(stretch, foot)
  claim meaning.is_on_street(town, street, foot)
}

// Whether this foot is in front of an odd house, or where there are none, across the street from an
// even one. Or likewise for even.
spec fn faces(block: Segment, side: Side, offset: Int, parity: Parity) -> Bool {
  if block.addresses(side) is some(range) {
    segment.is_parity_of(parity, range.house_at(block.length, offset))
  } else {
    block.addresses(if side is :left { :right } else { :left }) is some(across)
      and not segment.is_parity_of(parity, across.house_at(block.length, offset))
  }
}

// On a block with any numbers, an odd line sweeps only the odd side, and an even line the even.
pub proof fn keeps_to_its_side(
  town: Network,
  line: Description,
  curbs: [CurbSpan],
  foot: Foot,
  side: Side,
  parity: Parity,
) {
  require meaning.is_meant_by(town, line, curbs),
    line.sides == :only(parity),
    meaning.sweeps(curbs, foot, side)
  claim town.segments.get(foot.segment) is some(block)
    and ((block.left is none and block.right is none) or faces(block, side, foot.offset, parity))

  stays_on_its_street(town, line, curbs, foot, side)
  carrying.numbers_settle_their_own_block(town.segments, foot.segment)
}

// On a block with none, a sweeper who drives on one way or the other comes to a block with some.
// Whichever that is, the line's side is still on the same hand there.
pub proof fn agrees_with_its_neighbors(
  town: Network,
  line: Description,
  curbs: [CurbSpan],
  foot: Foot,
  side: Side,
  parity: Parity,
) {
  require meaning.is_meant_by(town, line, curbs),
    line.sides == :only(parity),
    meaning.sweeps(curbs, foot, side)
  require town.segments.get(foot.segment) is some(bare) and bare.left is none and bare.right is none
  claim any from: Heading {
    any found: Heading {
      from.segment == foot.segment and carrying.finds(town.segments, from, found)
    }
  }

  claim every from: Heading {
    every found: Heading {
      if from.segment == foot.segment and carrying.finds(town.segments, from, found) {
        town.segments.get(found.segment) is some(block) and every offset in 0..block.length {
          faces(block, found.hand(from.hand(side)), offset, parity)
        }
      }
    }
  } by {
    side_faces_its_houses(town.segments[found.segment], found.hand(from.hand(side)), parity)
  }

  prove town.has_parity(foot.segment, side, parity)
}

proof fn side_faces_its_houses(block: Segment, side: Side, parity: Parity) {
  require block.side_with(parity) == side
  claim every offset in 0..block.length { faces(block, side, offset, parity) }
}
