import ./towns

// Each leg is a segment, and the offsets at which it's entered and left.
fn half(town: Network, legs: [(Size, Feet, Feet)]) -> List<Text> {
  steps = legs.map(((segment, from, to)) => Step {
    from: town.point(segment, from),
    span: Span { segment, start: min(from, to), end: max(from, to) },
    to: town.point(segment, to),
  })

  first_half(town, steps).map(span => "{town.segments[span.segment].id} {span.start}-{span.end}")
}

test "a half is measured over blocks that are drawn either way" {
  town = towns.of(["E1,Elm St,a,b,400,,,,", "E2,Elm St,c,b,300,,,,"])
  expect half(town, [(0, 300, 400), (1, 300, 0)]) == ["E1 300-400", "E2 200-300"]
  expect half(town, [(1, 0, 300), (0, 400, 300)]) == ["E2 0-200"]
}

test "a half that stops at a corner has none of the next block" {
  town = towns.of(["E1,Elm St,a,b,300,,,,", "E2,Elm St,b,c,300,,,,"])
  expect half(town, [(0, 0, 300), (1, 0, 300)]) == ["E1 0-300"]
}

test "the middle foot goes to the half from the node that sorts first, however it's drawn" {
  town = towns.of(["E1,Elm St,a,b,5,,,,", "A1,Ash St,b,a,5,,,,"])
  expect half(town, [(0, 0, 5)]) == ["E1 0-3"] and half(town, [(0, 5, 0)]) == ["E1 3-5"]
  expect half(town, [(1, 5, 0)]) == ["A1 2-5"] and half(town, [(1, 0, 5)]) == ["A1 0-2"]
  expect half(town, [(0, 1, 2)]) == ["E1 1-2"] and half(town, [(0, 2, 1)]).is_empty()
}

test "the longest blocks can be added up" {
  longest = Int.max_value()
  town =
    towns.of(["E1,Elm St,a,b,{longest},,,,", "E2,Elm St,b,c,2,,,,", "E3,Elm St,c,d,{longest},,,,"])
  expect half(town, [(0, 0, longest), (1, 0, 2), (2, 0, longest)]) == ["E1 0-{longest}", "E2 0-1"]
}
