import ./towns

fn jogs_in(rows: [Str], max_length: Feet = 60) -> List<Text> {
  town = towns.of(rows, jog: max_length)
  town.streets.flat_map(street => street.jogs.map(jog => "{street.name} {town.segments[jog].id}"))
}

test "a jog may be as long as the limit, and no longer" {
  rows = ["E1,Elm St,a,b,9,1,9,,", "E2,Elm St,c,d,9,11,19,,", "A1,Ash St,c,b,60,,,,"]
  expect jogs_in(rows, 60) == ["Elm St A1"]
  expect jogs_in(rows, each(0, 59)).is_empty()
}

test "a jog is a single block, from an end of one part to an end of another" {
  (first, second) = each(("c,x", "x,d"), ("b,d", "e,b"), ("a,c", "d,d"))
  expect jogs_in([
    "E1,Elm St,a,b,9,,,,",
    "E2,Elm St,b,c,9,,,,",
    "E3,Elm St,d,e,9,,,,",
    "A1,Ash St,{first},9,,,,",
    "A2,Ash St,{second},9,,,,",
  ]).is_empty()
}

test "parts that share a house number have no jog, but their ranges may interleave" {
  (ranges, count) = each(("9,19,,", 0), (",,5,5", 0), ("2,3,,", 0), ("2,8,,", 1), ("10,19,,", 1))
  expect jogs_in(["E1,Elm St,a,b,9,1,9,,", "E2,Elm St,c,d,9,{ranges}", "A1,Ash St,b,c,9,,,,"]).size
    == count
}

test "one block may be a jog of two streets" {
  expect jogs_in([
    "E1,Elm St,a,b,99,,,,",
    "E2,Elm St,c,d,99,,,,",
    "O1,Oak St,x,b,99,,,,",
    "O2,Oak St,c,y,99,,,,",
    "A1,Ash St,b,c,9,,,,",
  ]) == ["Elm St A1", "Oak St A1"]
}
