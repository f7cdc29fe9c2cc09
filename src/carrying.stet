// Carries the odd side along a street, onto its blocks that have no house numbers.
import ./network { SegmentIndex }
import ./segment { Segment, Side }

// A block, and whether someone is driving along it the way that it was drawn.
pub data Heading { segment: SegmentIndex, is_forward: Bool }

fn Heading.turned(self) -> Heading { Heading { ..self, is_forward: not @is_forward } }

// Turns a side of the drawing into a hand of the driver's, or the other way round.
pub fn Heading.hand(self, side: Side) -> Side {
  if @is_forward { side } else { side.opposite() }
}

fn Heading.entrance(self, segments: [Segment]) -> Str {
  if @is_forward { segments[@segment].start_node } else { segments[@segment].end_node }
}

// The odd side of each of one street's blocks, or none where that's unsettled.
pub fn odd_sides(segments: [Segment], street: [SegmentIndex]) -> List<Side?> {
  headings = street.flat_map(segment => {
    [Heading { segment, is_forward: true }, Heading { segment, is_forward: false }]
  })

  found = first_numbered(segments, headings)
  street.map(segment => agreed_side(segments, found, segment))
}

fn agreed_side(segments: [Segment], found: Map<Heading, Heading>, segment: SegmentIndex) -> Side? {
  forward = Heading { segment, is_forward: true }
  match (found.get(forward), found.get(forward.turned())) {
    (none, none) => none
    (some(ahead), none) => odd_hand(segments, ahead)
    (none, some(behind)) => odd_hand(segments, behind.turned())
    (some(ahead), some(behind)) => {
      hand = odd_hand(segments, ahead)
      if hand == odd_hand(segments, behind.turned()) { hand } else { none }
    }
  }
}

fn odd_hand(segments: [Segment], heading: Heading) -> Side? {
  heading.hand(try segments[heading.segment].side_with(:odd))
}

// For each heading, the first block with numbers that its driver is on or comes to, if any.
//
// It works back from those blocks, so that a long run with no numbers is passed just once each way.
fn first_numbered(segments: [Segment], headings: [Heading]) -> Map<Heading, Heading> {
  leaving = by_entrance(segments, headings)
  var found = Map<Heading, Heading>()
  for numbered in headings {
    if not segments[numbered.segment].has_numbers() { continue }
    found[numbered] = numbered
    var at = numbered
    loop {
      previous = heading_before(segments, leaving, at) else break
      if segments[previous.segment].has_numbers() { break }
      found[previous] = numbered
      at = previous
    }
  }

  found
}

fn by_entrance(segments: [Segment], headings: [Heading]) -> Map<Text, List<Heading>> {
  var leaving = Map<Text, List<Heading>>()
  for heading in headings {
    leaving.get_or_insert(heading.entrance(segments), []).push(heading)
  }

  leaving
}

// It's none where the street stops or forks.
fn heading_before(
  segments: [Segment],
  leaving: Map<Text, List<Heading>>,
  heading: Heading,
) -> Heading? {
  here = leaving.get(heading.entrance(segments)) else panic("every heading is listed")
  [a, b] = here else return none
  if a == heading { b.turned() } else { a.turned() }
}
