// Cuts a path at its middle.
import ./network { Network }
import ./paths { Span }
import ./pieces { Feet }
import ./road { Step }
import ./segment { Segment }

// The ground from the start of these legs to their middle.
pub fn first_half(town: Network, legs: [Step]) -> List<Span> {
  total = legs.sum(leg => i128(leg.span.end - leg.span.start))
  var spans = List<Span>(), behind: i128 = 0
  for leg in legs {
    share = (total + if takes_middle_foot(town, leg) { 1 } else { 0 }) / 2
    length = leg.span.end - leg.span.start
    if behind < share {
      spans.push(first_feet(town, leg, Feet(min(share - behind, length))))
    }

    behind += length
  }

  paths.merged(spans)
}

fn first_feet(town: Network, leg: Step, feet: Feet) -> Span {
  if is_forward(town, leg) {
    Span { ..leg.span, end: leg.span.start + feet }
  } else {
    Span { ..leg.span, start: leg.span.end - feet }
  }
}

// Whether a leg goes the way that its segment was drawn.
fn is_forward(town: Network, leg: Step) -> Bool {
  leg.from == town.point(leg.span.segment, leg.span.start)
}

// Node ids decide who gets the middle foot of an odd length, since they're the same however the
// blocks are drawn or listed, and whatever each line calls the ends.
fn takes_middle_foot(town: Network, leg: Step) -> Bool {
  Segment { start_node, end_node, .. } = town.segments[leg.span.segment]
  if is_forward(town, leg) { start_node < end_node } else { end_node < start_node }
}
