// Proves that tracing a line doesn't depend on which way its segments were drawn. None of it runs.
import ./carrying { Drive, Heading }
import ./curb_spans { CurbSpan }
import ./description { Description, Extent, Place, Sides }
import ./halves
import ./meaning { Reading, Search }
import ./names
import ./network { Network, Point, end_count }
import ./paths { Span }
import ./places { Site }
import ./road { Foot, Road, Step }
import ./segment { HouseNumber, Length, Segment, Side, flipped }
import ./tracing

part proofs/mirror, proofs/mirror_halves

// For each segment, its length if it's drawn backward in the second network, and otherwise none.
pub spec data Flip { lengths: List<Length?> }

spec fn Flip.length(self, index: Int) -> Length? {
  if 0 <= index < @lengths.size { @lengths[index] } else { none }
}

// These give the same place on the ground, as the other network measures it.

spec fn Flip.side(self, index: Int, side: Side) -> Side {
  if @length(index) is none { side } else if side is :left { :right } else { :left }
}

spec fn Flip.foot(self, foot: Foot) -> Foot {
  length = @length(foot.segment) else return foot
  Foot { segment: foot.segment, offset: length - 1 - foot.offset }
}

spec fn Flip.point(self, point: Point) -> Point {
  if point is :along(index, offset) and @length(index) is some(length) and offset <= length {
    :along(segment: index, offset: length - offset)
  } else {
    point
  }
}

spec fn is_backward(drawn: Segment, redrawn: Segment) -> Bool {
  redrawn.length == drawn.length
    and redrawn.start_node == drawn.end_node
    and redrawn.end_node == drawn.start_node
    and redrawn.left == drawn.right.map(range => flipped(range))
    and redrawn.right == drawn.left.map(range => flipped(range))
}

// The networks have the same streets, jogs and segments, apart from which way some are drawn.
pub spec fn Flip.turns(self, drawn: Network, redrawn: Network) -> Bool {
  redrawn.streets == drawn.streets
    and redrawn.segments.size == drawn.segments.size == @lengths.size
    and every index, block in drawn.segments {
      match @length(index) {
        none => redrawn.segments[index] == block
        some(length) => length == block.length and is_backward(block, redrawn.segments[index])
      }
    }
}

// Any landmarks with this place's name are on the same ground in both.
pub spec fn Flip.keeps(self, drawn: Network, redrawn: Network, place: Place) -> Bool {
  :named(name) = place else return true
  every point: Point {
    redrawn.has_landmark(name, @point(point)) == drawn.has_landmark(name, point)
  }
}

spec fn Flip.keeps_ends(self, drawn: Network, redrawn: Network, extent: Extent) -> Bool {
  if extent is :between(from, to) { @keeps(drawn, redrawn, from) and @keeps(drawn, redrawn, to) }
}

// Likewise for every place that the line may name.
pub spec fn Flip.keeps_places(self, drawn: Network, redrawn: Network, line: Description) -> Bool {
  @keeps_ends(drawn, redrawn, line.stretch.extent)
    and if line.halved is some(halved) { @keeps_ends(drawn, redrawn, halved.extent) }
}

// If a line is traced in both drawings, it sweeps the same feet of the same curbs in both.
pub proof fn tracing_sweeps_the_same_ground(
  flip: Flip,
  drawn: Network,
  redrawn: Network,
  line: Description,
  foot: Foot,
  side: Side,
) {
  require flip.turns(drawn, redrawn)
  require flip.keeps_places(drawn, redrawn, line)

  claim if tracing.curbs_of(drawn, line) returns curbs
      and tracing.curbs_of(redrawn, line) returns others {
    meaning.sweeps(curbs, foot, side)
      == meaning.sweeps(others, flip.foot(foot), flip.side(foot.segment, side))
  }

  if tracing.curbs_of(drawn, line) returns curbs
      and tracing.curbs_of(redrawn, line) returns others {
    lines_agree(flip, drawn, redrawn, line, curbs, others, foot, side)
  }
}
