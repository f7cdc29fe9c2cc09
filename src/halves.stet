// Cuts a path at its middle.
import ./network { Network }
import ./paths { Span }
import ./pieces { Feet }
import ./road { Foot, Step }
import ./segment { Segment }

pub spec fn length_of(legs: [Step]) -> Int { legs.sum(leg => leg.span.end - leg.span.start) }

// How many feet come before this foot of leg `k`.
pub spec fn feet_before(town: Network, legs: [Step], k: Int, foot: Foot) -> Int {
  require 0 <= k < legs.size

  Step { from, span, .. } = legs[k]
  length_of(legs[..k])
    + if town.is_at(from, span.segment, span.start) {
      foot.offset - span.start
    } else {
      span.end - 1 - foot.offset
    }
}

// Whether a leg heads away from the one of its block's nodes whose id sorts first.
pub spec fn is_rising(town: Network, leg: Step) -> Bool {
  block = town.segments.get(leg.span.segment) else return false
  if town.is_at(leg.from, leg.span.segment, leg.span.start) {
    block.start_node < block.end_node
  } else {
    block.end_node < block.start_node
  }
}

// A foot is in the first half if it has fewer feet behind it than ahead. A rising leg wins a tie.
pub spec fn is_early(town: Network, legs: [Step], k: Int, foot: Foot) -> Bool {
  require 0 <= k < legs.size

  behind = feet_before(town, legs, k, foot)
  ahead = length_of(legs) - 1 - behind
  behind < ahead or (behind == ahead and is_rising(town, legs[k]))
}

pub spec fn has_two_nodes(town: Network, leg: Step) -> Bool {
  town.segments.get(leg.span.segment) is some(block) and block.start_node != block.end_node
}

pub spec fn is_in_half(town: Network, legs: [Step], foot: Foot) -> Bool {
  opaque
  any k, leg in legs { road.is_in(foot, leg.span) and is_early(town, legs, k, foot) }
}

// The ground from the start of these legs to their middle.
pub fn first_half(town: Network, legs: [Step]) -> List<Span> {
  claim road.is_tidy(result)
  claim every foot: Foot { road.covers(result, foot) == is_in_half(town, legs, foot) }
  claim every leg in legs { has_two_nodes(town, leg) }

  total = legs.sum(leg => i128(leg.span.end - leg.span.start))
  var spans = List<Span>(), behind: i128 = 0
  for done, leg in legs {
    invariant behind == length_of(legs[..done])
    invariant every foot: Foot {
      road.covers(spans, foot) == any k in 0..done {
        road.is_in(foot, legs[k].span) and is_early(town, legs, k, foot)
      }
    }

    share = (total + if takes_middle_foot(town, leg) { 1 } else { 0 }) / 2
    length = leg.span.end - leg.span.start
    if behind < share {
      spans.push(first_feet(town, leg, Feet(min(share - behind, length))))
    }

    behind += length
  }

  paths.merged(spans)
}

fn first_feet(town: Network, leg: Step, feet: Feet) -> Span {
  if is_forward(town, leg) {
    Span { ..leg.span, end: leg.span.start + feet }
  } else {
    Span { ..leg.span, start: leg.span.end - feet }
  }
}

// Whether a leg goes the way that its segment was drawn.
fn is_forward(town: Network, leg: Step) -> Bool {
  leg.from == town.point(leg.span.segment, leg.span.start)
}

// Node ids decide who gets the middle foot of an odd length, since they're the same however the
// blocks are drawn or listed, and whatever each line calls the ends.
fn takes_middle_foot(town: Network, leg: Step) -> Bool {
  Segment { start_node, end_node, .. } = town.segments[leg.span.segment]
  if start_node == end_node {
    panic("a one-block loop has two ways round, so it's never halved")
  }

  if is_forward(town, leg) { start_node < end_node } else { end_node < start_node }
}
