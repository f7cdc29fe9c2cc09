test "the spec's line is read" {
  expect read("Elm Street, odd side, from First to the bridge, second Tuesdays") == Description {
    street: "Elm Street",
    sides: :only(:odd),
    stretch: Stretch { extent: :between(:named("First"), :named("the bridge")) },
    schedule: "second Tuesdays",
  }
}

test "a schedule may have commas of its own" {
  line = read("Elm,BOTH,whole street,Mon, Thu, 8-10am,")
  expect line.sides == :both and line.schedule == "Mondays and Thursdays, 08:00-10:00"
}

fn extent(text: Str) -> Extent { read("Elm, even, {text}, Mondays").stretch.extent }

test "each way to say where" {
  expect extent("Entire Length") == :whole_street
  expect extent("First To 149") == :between(:named("First"), :house(149))
  expect extent("between Road to Ruin and #7") == :between(:named("Road to Ruin"), :house(7))
  expect extent("from Route 9 to 5th") == :between(:named("Route 9"), :named("5th"))
  numbers = each("100-199", "from 100 – 199", "199 to 100", "between 100 and 199", "the 100 block")
  expect extent(numbers) == :numbers(low: 100, high: 199)
}

test "the numbers at a stretch's ends are bare unless one of them has a #" {
  (text, expected): (Str, List<HouseNumber>) = each(
    ("from 5 to 9", [5, 9]),
    ("5 – 9", [5, 9]),
    ("between 9 and 5", [9, 5]),
    ("Route 9 to 5", [5]),
    ("5 to Gate #2", [5]),
    ("#5 to 9", []),
    ("from 5 - #9", []),
    ("Oak to #5", []),
    ("the 100 block", []),
  )
  expect read("Elm, even, {text}, Mondays").stretch.bare_numbers == expected
}

test "a stretch that's unclear is refused" {
  text = each("", "First", "from First to", "from Road to Ruin to First", "150 block", "1-2-3")
  expect extent(text) fails Unreadable.extent(_)
}

test "a range whose second number may be cut short is refused" {
  expect extent(each("101-49", "1201–49", "from 2310 - 8")) fails Unreadable.extent(_)
  expect extent(each("49-101", "101 to 49")) == :numbers(low: 49, high: 101)
}

test "each part that can't be read is named" {
  expect read("Elm, odd, Mondays") fails Unreadable.missing_part
  expect read("Elm, north side, whole street, Mondays") fails Unreadable.sides("north side")
  expect read("Elm, odd, 100 to 1,200, Mondays") fails Unreadable.schedule("200, Mondays")
}

test "a range that's written with a dash is never read as other numbers" (a: u16, b: u16) {
  (low, high) = (Int(min(a, b)), Int(max(a, b)))
  expect extent("{low}-{high}") == :numbers(low, high)

  // The second number may leave off any digits that it shares with the first.
  (first, second) = ("{low}", "{high}")
  for shared in 1..first.size {
    if first.size == second.size and first[..shared] == second[..shared] {
      expect extent("{first}-{second[shared..]}") fails Unreadable.extent(_)
    }
  }
}

fn halved(text: Str) -> Extent? { read("Elm, even, {text}, Mondays").halved?.extent }

test "a stretch is halved only if halfway comes between its start and to" {
  text = each("from First halfway to Oak", "First HALFWAY TO Oak", "From  First Halfway to Oak")
  expect halved(text) == :between(:named("First"), :named("Oak"))
  expect halved("Halfway halfway to Halfway") == :between(:named("Halfway"), :named("Halfway"))
  for other in [
    "from Halfway to Oak",
    "halfway to Oak",
    "from Halfway Rd to Oak",
    "from First to Oak halfway",
    "between First halfway and Oak",
    "between First halfway to Oak and Ash",
  ] {
    expect halved(other) is none
  }

  expect halved(each("between First halfway to Oak", "First halfway to")) fails Unreadable.extent(_)
}
