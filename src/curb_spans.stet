// Turns spans of a street into spans of its curbs, on the sides that a line asks for.
import ./description { Sides }
import ./meaning
import ./network { Network, SegmentIndex }
import ./paths { Span }
import ./refusals { Untraced }
import ./segment { Side }

pub data CurbSpan { span: Span, side: Side }

pub fn sides_of(town: Network, segment: SegmentIndex, sides: Sides) -> List<Side> {
  claim if succeeds {
    every side: Side {
      result.has(side) == meaning.is_wanted_side(town, segment, sides, side)
    }
  }

  claim succeeds
    == (meaning.is_wanted_side(town, segment, sides, :left)
      or meaning.is_wanted_side(town, segment, sides, :right))

  :only(parity) = sides else return [:left, :right]
  [town.side_with(segment, parity) else fail Untraced.unknown_side(segment, parity)]
}

pub fn on_sides(town: Network, spans: [Span], sides: Sides) -> List<CurbSpan> {
  claim if succeeds { meaning.are_on_sides(town, spans, sides, result) }

  spans.flat_map(span => sides_of(town, span.segment, sides).map(side => CurbSpan { span, side }))
}
