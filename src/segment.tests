fn range(at_start: HouseNumber, at_end: HouseNumber) -> Addresses { Addresses { at_start, at_end } }

fn block(left: Addresses?, right: Addresses?) -> Segment {
  Segment { id: "1", street: "Elm St", start_node: "a", end_node: "b", length: 500, left, right }
}

test "the address ranges say which side is odd" {
  expect block(range(101, 199), range(100, 198)).side_with(:odd) == :left
  expect block(range(198, 100), range(199, 101)).side_with(:odd) == :right
  expect block(range(101, 199), none).side_with(:even) == :right
}

test "no side is chosen if the ranges are missing, alike or mixed" {
  parity = each(Parity.all)
  expect block(none, none).side_with(parity) is none
  expect block(range(1, 9), range(11, 19)).side_with(parity) is none
  expect block(range(1, 10), range(12, 20)).side_with(parity) is none
}

test "houses share their curb evenly" {
  expect range(101, 199).frontage(500, 101, 149) == Frontage { start: 0, end: 250 }
  expect range(101, 199).frontage(500, 150, 900) == Frontage { start: 250, end: 500 }
  expect range(199, 101).frontage(500, 101, 101) == Frontage { start: 490, end: 500 }
  expect range(1, 10).frontage(100, 2, 3) == Frontage { start: 10, end: 30 }
  expect range(7, 7).frontage(100, 7, 7) == Frontage { start: 0, end: 100 }
}

test "numbers that aren't on a curb have no frontage there" {
  expect range(101, 199).frontage(500, 150, 150) is none
  expect range(101, 199).frontage(500, 0, 100) is none
  expect range(101, 199).frontage(500, 200, 300) is none
}

test "the largest numbers don't overflow" {
  most = Int.max_value()
  expect range(0, most).frontage(most, 0, most) == Frontage { start: 0, end: most }
}

test "neighboring lots meet, and fill the curb" (low: u8, extra: u8, length: Length) {
  curb = range(low, Int(low) + extra)
  var reached = 0
  for number in curb.at_start..=curb.at_end {
    lot = curb.frontage(length, number, number) else continue
    expect lot.start == reached
    reached = lot.end
  }

  expect reached == length
}
