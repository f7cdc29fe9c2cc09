import ./towns

// Each block's odd side, with a dash where it's unsettled.
fn odd_sides_in(rows: [Str]) -> Text {
  town = towns.of(rows)
  List.filled_by(rows.size, i => "{town.side_with(i, :odd)?.name else "-"}").join(" ")
}

test "the odd side stays on the driver's hand, however the blocks are drawn" {
  expect odd_sides_in(["1,Elm St,a,b,9,1,9,,", "2,Elm St,c,b,9,,,,", "3,Elm Street,c,d,9,0,0,0,0"])
    == "left right left"
}

test "the blocks at both ends have to have an odd side, and agree on it" {
  (ranges, expected) =
    each(("11,19,,", "left left left"), ("12,18,,", "left - right"), ("11,20,,", "left - -"))
  expect odd_sides_in(["1,Elm St,a,b,9,1,9,,", "2,Elm St,b,c,9,,,,", "3,Elm St,c,d,9,{ranges}"])
    == expected
}

test "sides don't carry through a fork, or from another street" {
  third = each("3,Elm St,b,d,9,,,,", "3,Elm St,b,b,9,,,,")
  expect odd_sides_in(["1,Elm St,a,b,9,1,9,,", "2,Elm St,b,c,9,,,,", third]) == "left - -"
  expect odd_sides_in(["1,Elm St,a,b,9,1,9,,", "2,Elm St,b,c,9,,,,", "3,Ash St,b,d,9,,,,"])
    == "left left -"
}

test "a ring has sides only if some of it has numbers" {
  expect odd_sides_in(["1,Elm St,a,a,9,,,,"]) == "-"
  expect odd_sides_in(["1,Elm St,a,b,9,,,,", "2,Elm St,a,b,9,,,,"]) == "- -"
  expect odd_sides_in(["1,Elm St,a,b,9,1,9,,", "2,Elm St,a,b,9,,,,"]) == "left right"
}
