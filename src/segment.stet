// One block of a street: which of its sides is odd or even, and where its houses stand.
import ./pieces { Feet }

// As seen when travelling the way that the segment was drawn.
pub type Side = left | right

pub type Parity = odd | even
pub type HouseNumber = Int where it >= 0
pub type Length = Int where it >= 1

// The house numbers along one curb, at the start and at the end of the drawing.
pub data Addresses { at_start: HouseNumber, at_end: HouseNumber }

pub data Segment {
  id: Text,
  street: Text,
  start_node: Text,
  end_node: Text,
  length: Length,
  left: Addresses?,
  right: Addresses?,
}

// Every other house number from `first` to `last`, so they're all odd or all even.
pub data Run { first: HouseNumber, last: HouseNumber }

// The feet of one curb that are in front of some of its houses.
pub data Frontage { start: Feet, end: Feet }

pub fn Side.opposite(self) -> Side {
  claim result != self

  if self is :left { :right } else { :left }
}

pub fn parity_of(number: HouseNumber) -> Parity {
  if number % 2 == 1 { :odd } else { :even }
}

pub fn Addresses.low(self) -> HouseNumber { min(@at_start, @at_end) }
pub fn Addresses.high(self) -> HouseNumber { max(@at_start, @at_end) }

// This is none for a range such as 1 to 10, which has every number in turn.
pub fn Addresses.parity(self) -> Parity? {
  if parity_of(@at_start) == parity_of(@at_end) { parity_of(@at_start) } else { none }
}

pub spec fn is_parity_of(parity: Parity, number: Int) -> Bool {
  (parity is :odd) == (number % 2 == 1)
}

// A range has every other number, unless it has an odd end and an even one.
spec fn spacing(range: Addresses) -> Int {
  if range.at_start % 2 == range.at_end % 2 { 2 } else { 1 }
}

pub spec fn Addresses.has(self, number: Int) -> Bool {
  (@at_start <= number <= @at_end or @at_end <= number <= @at_start)
    and (spacing(self) == 1 or number % 2 == @at_start % 2)
}

// Which of `count` even lots this foot is in. A foot that two lots would share goes to the later.
spec fn lot_at(length: Length, count: Int, foot: Int) -> Int {
  claim if 0 <= foot < length and count >= 1 { 0 <= result < count }

  ((foot + 1) * count - 1) / length
}

// The house that this foot of curb is in front of. Lots are counted from the lowest number.
pub spec fn Addresses.house_at(self, length: Length, foot: Int) -> Int {
  count = (max(@at_start, @at_end) - min(@at_start, @at_end)) / spacing(self) + 1
  from_lowest = if @at_start <= @at_end { foot } else { length - 1 - foot }
  min(@at_start, @at_end) + spacing(self) * lot_at(length, count, from_lowest)
}

// The odd or even numbers that this range has from `low` to `high`.
pub fn Addresses.run(self, parity: Parity, low: HouseNumber, high: HouseNumber) -> Run? {
  claim if result is some(Run { first, last }) {
    first <= last and is_parity_of(parity, first) and is_parity_of(parity, last)
  }

  claim every number: HouseNumber {
    (@has(number) and is_parity_of(parity, number) and low <= number <= high)
      == (result is some(Run { first, last })
        and first <= number <= last
        and is_parity_of(parity, number))
  }

  claim if result is some(Run { first, .. }) { @has(first) and low <= first <= high }

  if @parity() is some(own) and own != parity { return none }
  from = max(low, @low())
  to = min(high, @high())
  if from > to or (from == to and parity_of(from) != parity) { return none }
  first = if parity_of(from) == parity { from } else { from + 1 }
  last = if parity_of(to) == parity { to } else { to - 1 }
  Run { first, last }
}

pub fn Segment.addresses(self, side: Side) -> Addresses? {
  if side is :left { @left } else { @right }
}

pub fn Segment.has_numbers(self) -> Bool { @left is not none or @right is not none }

// Whether a curb's numbers, if it has any, all leave this remainder when they're halved.
spec fn has_only(curb: Addresses?, remainder: Int) -> Bool {
  if curb is some(range) {
    range.at_start % 2 == remainder and range.at_end % 2 == remainder
  } else {
    true
  }
}

// The odd or the even side, or none if the address ranges don't settle it. A curb with no numbers,
// as along a park, is the opposite of the one across the street.
pub fn Segment.side_with(self, parity: Parity) -> Side? {
  spec wanted = if parity is :odd { 1 } else { 0 }
  spec has_numbers = @left is not none or @right is not none
  claim (result == :left)
    == (has_numbers and has_only(@left, wanted) and has_only(@right, 1 - wanted))
  claim (result == :right)
    == (has_numbers and has_only(@right, wanted) and has_only(@left, 1 - wanted))

  match (@left, @right) {
    (none, none) => none
    (some(left), none) => if (try left.parity()) == parity { :left } else { :right }
    (none, some(right)) => if (try right.parity()) == parity { :right } else { :left }
    (some(left), some(right)) => {
      left_parity = try left.parity()
      if left_parity == (try right.parity()) { return none }
      if left_parity == parity { :left } else { :right }
    }
  }
}

// Where the lot at this index begins, if a curb is shared evenly among `count` lots.
fn lot_line(length: Length, index: i128, count: i128) -> Feet {
  require 0 <= index <= count and 1 <= count <= 1 << 63
  claim every foot in 0..length { (result <= foot) == (index <= lot_at(length, count, foot)) }

  Feet(length * index / count)
}

// The curb in front of this range's numbers from `low` to `high`, or none if it has none of them.
// It can be empty, where there are more numbers than feet.
//
// Lots are measured from the end with the lowest number, and not from the start of the drawing, so
// that they round to the same feet whichever way the segment was drawn.
pub fn Addresses.frontage(self, length: Length, low: HouseNumber, high: HouseNumber) -> Frontage? {
  claim if result is some(feet) { feet.start <= feet.end <= length }
  claim every foot in 0..length {
    (result is some(feet) and feet.start <= foot < feet.end)
      == (low <= @house_at(length, foot) <= high)
  }

  claim (result is none) == every number in low..=high { not @has(number) }

  if high < @low() or low > @high() { return none }
  step = if @parity() is none { 1 } else { 2 }
  first = (max(low, @low()) - @low()).ceil_div(step)
  last = (min(high, @high()) - @low()) / step
  if first > last { return none }

  count = i128((@high() - @low()) / step) + 1
  near = lot_line(length, first, count)
  far = lot_line(length, i128(last) + 1, count)
  prove @has(@low() + step * first) and low <= @low() + step * first <= high

  if @at_start <= @at_end {
    Frontage { start: near, end: far }
  } else {
    Frontage { start: length - far, end: length - near }
  }
}

// Every foot is in front of one of its curb's own numbers.
pub proof fn each_foot_has_a_house(range: Addresses, length: Length, foot: Int) {
  require 0 <= foot < length

  claim range.has(range.house_at(length, foot))
}

pub spec fn flipped(range: Addresses) -> Addresses {
  Addresses { at_start: range.at_end, at_end: range.at_start }
}

// Drawing a segment the other way swaps left and right, so the same curb is still chosen.
pub proof fn reversing_keeps_the_side(drawn: Segment, redrawn: Segment, parity: Parity) {
  require redrawn.left == drawn.right.map(range => flipped(range))
  require redrawn.right == drawn.left.map(range => flipped(range))

  claim (redrawn.side_with(parity) == :left) == (drawn.side_with(parity) == :right)
  claim (redrawn.side_with(parity) == :right) == (drawn.side_with(parity) == :left)
}

// Drawing a segment the other way leaves every run of houses on the same feet of curb.
pub proof fn reversing_keeps_the_feet(
  range: Addresses,
  length: Length,
  low: HouseNumber,
  high: HouseNumber,
) {
  claim match (range.frontage(length, low, high), flipped(range).frontage(length, low, high)) {
    (some(drawn), some(redrawn)) =>
      redrawn.start == length - drawn.end and redrawn.end == length - drawn.start
    (none, none) => true
    else => false
  }
}
