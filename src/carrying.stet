// Carries the odd side along a street, onto its blocks that have no house numbers.
import ./names
import ./network { SegmentIndex }
import ./segment { Segment, Side }

part proofs/carrying

// A block, and whether someone is driving along it the way that it was drawn.
pub data Heading { segment: SegmentIndex, is_forward: Bool }

fn Heading.turned(self) -> Heading { Heading { ..self, is_forward: not @is_forward } }

// Turns a side of the drawing into a hand of the driver's, or the other way round.
pub fn Heading.hand(self, side: Side) -> Side {
  claim (result == side) == @is_forward

  if @is_forward { side } else { side.opposite() }
}

fn Heading.entrance(self, segments: [Segment]) -> Str {
  if @is_forward { segments[@segment].start_node } else { segments[@segment].end_node }
}

pub spec fn is_named(segments: [Segment], index: Int, key: Str) -> Bool {
  segments.get(index) is some(block) and names.key_of(block.street) == key
}

pub spec fn is_numbered(segments: [Segment], heading: Heading) -> Bool {
  segments.get(heading.segment) is some(block)
    and (block.left is not none or block.right is not none)
}

pub spec fn leaves(segments: [Segment], heading: Heading, node: Str) -> Bool {
  segments.get(heading.segment) is some(block)
    and node == if heading.is_forward { block.start_node } else { block.end_node }
}

// Whether `next` is the street's only way on from the far end of a block, short of turning back.
pub spec fn leads_to(segments: [Segment], from: Heading, next: Heading) -> Bool {
  block = segments.get(from.segment) else return false
  node = if from.is_forward { block.end_node } else { block.start_node }
  back = Heading { segment: from.segment, is_forward: not from.is_forward }
  key = names.key_of(block.street)
  next != back
    and is_named(segments, next.segment, key)
    and leaves(segments, next, node)
    and every other: Heading {
      if is_named(segments, other.segment, key) and leaves(segments, other, node) {
        other == next or other == back
      }
    }
}

pub spec data Drive { blocks: Int }

pub spec fn Drive.rest(self) -> Drive { Drive { blocks: @blocks - 1 } }

pub spec fn finds_after(
  segments: [Segment],
  from: Heading,
  numbered: Heading,
  drive: Drive,
) -> Bool {
  decreases drive.blocks

  if is_numbered(segments, from) { return drive.blocks == 0 and from == numbered }
  drive.blocks > 0 and any next: Heading {
    leads_to(segments, from, next) and finds_after(segments, next, numbered, drive.rest())
  }
}

// Whether this is the first block with numbers that a driver is on or comes to.
pub spec fn finds(segments: [Segment], from: Heading, numbered: Heading) -> Bool {
  opaque
  any drive: Drive { finds_after(segments, from, numbered, drive) }
}

// Some block is found from this one, and all that are have their odd side on this side's hand.
pub spec fn is_odd_side(segments: [Segment], index: Int, side: Side) -> Bool {
  opaque
  (any from: Heading {
    any numbered: Heading { from.segment == index and finds(segments, from, numbered) }
  })
    and every from: Heading {
      every numbered: Heading {
        if from.segment == index and finds(segments, from, numbered) {
          segments.get(numbered.segment) is some(block)
            and block.side_with(:odd) == numbered.hand(from.hand(side))
        }
      }
    }
}

// A block with numbers has only itself to go by.
pub proof fn numbers_settle_their_own_block(segments: [Segment], segment: SegmentIndex) {
  claim if segments.get(segment) is some(block) and block.has_numbers() {
    every side: Side {
      is_odd_side(segments, segment, side) == (block.side_with(:odd) == side)
    }
  }

  forward = Heading { segment, is_forward: true }
  if is_numbered(segments, forward) {
    finds_itself(segments, forward)
    finds_itself(segments, forward.turned())
    prove finds(segments, forward, forward)
  }
}

// The odd side of each of one street's blocks, or none where that's unsettled.
pub fn odd_sides(segments: [Segment], street: [SegmentIndex]) -> List<Side?> {
  spec key = names.key_of(segments[street[0]].street)
  proved require street.size > 0 and street[0] < segments.size
  proved require every index: SegmentIndex { street.has(index) == is_named(segments, index, key) }
  claim result.size == street.size
  claim every i, index in street {
    every side: Side { (result[i] == side) == is_odd_side(segments, index, side) }
  }

  headings = street.flat_map(segment => {
    [Heading { segment, is_forward: true }, Heading { segment, is_forward: false }]
  })

  found = first_numbered(segments, headings)
  street.map(segment => agreed_side(segments, found, segment))
}

fn agreed_side(segments: [Segment], found: Map<Heading, Heading>, segment: SegmentIndex) -> Side? {
  proved require every from: Heading {
    every numbered: Heading {
      if from.segment == segment {
        (found.get(from) == numbered) == finds(segments, from, numbered)
      }
    }
  }

  claim every side: Side { (result == side) == is_odd_side(segments, segment, side) }

  forward = Heading { segment, is_forward: true }

  // These are the only blocks that can be found, one each way.
  prove (if found.get(forward) is some(ahead) { finds(segments, forward, ahead) })
    and if found.get(forward.turned()) is some(behind) { finds(segments, forward.turned(), behind) }

  match (found.get(forward), found.get(forward.turned())) {
    (none, none) => none
    (some(ahead), none) => odd_hand(segments, ahead)
    (none, some(behind)) => odd_hand(segments, behind.turned())
    (some(ahead), some(behind)) => {
      hand = odd_hand(segments, ahead)
      if hand == odd_hand(segments, behind.turned()) { hand } else { none }
    }
  }
}

fn odd_hand(segments: [Segment], heading: Heading) -> Side? {
  heading.hand(try segments[heading.segment].side_with(:odd))
}

// For each heading, the first block with numbers that its driver is on or comes to, if any.
//
// It works back from those blocks, so that a long run with no numbers is passed just once each way.
fn first_numbered(segments: [Segment], headings: [Heading]) -> Map<Heading, Heading> {
  spec key = names.key_of(segments[headings[0].segment].street)
  proved require headings.size > 0 and headings[0].segment < segments.size
  proved require are_headings(segments, key, headings)
  claim is_exact(segments, key, result)

  leaving = by_entrance(segments, headings)
  var found = Map<Heading, Heading>()
  for done, numbered in headings {
    invariant is_sound(segments, found)
    invariant every next, _ in found { is_followed_back(segments, found, next) }
    invariant every each in headings[..done] {
      if is_numbered(segments, each) { found.has(each) }
    }

    if not segments[numbered.segment].has_numbers() { continue }
    proof finds_itself(segments, numbered)
    found[numbered] = numbered
    var at = numbered
    loop {
      invariant is_sound(segments, found), found.has(numbered)
      invariant is_named(segments, at.segment, key), finds(segments, at, numbered)
      invariant every next, _ in found { next == at or is_followed_back(segments, found, next) }
      invariant every each in headings[..done] {
        if is_numbered(segments, each) { found.has(each) }
      }

      exits = leaving.get(at.entrance(segments)) else panic("every heading's entrance is listed")
      proof only_way_in(segments, key, headings, exits, at)
      previous = heading_before(exits, at) else break
      if segments[previous.segment].has_numbers() { break }
      proof finds_from_before(segments, previous, at, numbered)
      found[previous] = numbered
      at = previous
    }
  }

  proof all_are_found(segments, key, found)
  found
}

// The ways out of each node. It keeps no more than three, which is enough to show a fork.
fn by_entrance(segments: [Segment], headings: [Heading]) -> Map<Text, List<Heading>> {
  claim every node: Text { are_exits(segments, headings, node, listed_at(result, node)) }

  var leaving = Map<Text, List<Heading>>()
  for done, heading in headings {
    invariant every node: Text {
      are_exits(segments, headings[..done], node, listed_at(leaving, node))
    }

    edit exits = leaving.get_or_insert(heading.entrance(segments), [])
    if exits.size < 3 { _ = exits.push_unique(heading) }
  }

  leaving
}

// It's none where the street stops or forks.
fn heading_before(exits: [Heading], heading: Heading) -> Heading? {
  [a, b] = exits else return none
  if a == heading { b.turned() } else { a.turned() }
}
