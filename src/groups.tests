import ./towns

// Each word is a block, and its two letters are its nodes.
fn groups_of(blocks: Str) -> Groups {
  rows = blocks.words().map(block => "{block},Elm St,{block[..1]},{block[1..]},9,,,,")
  town = towns.of(rows.map(row => row[..]))
  Groups.of(town.segments, town.streets[0].segments)
}

test "blocks are in one group if they join up, in whatever order they're given" {
  groups = groups_of("ab dc xy cb")
  expect groups.count == 2 and groups.by_block == [0, 0, 1, 0]
  expect groups.at("a") == groups.at("d") and groups.at("a") != groups.at("y")
  expect groups.at("y") == 1 and groups.at("z") is none
}

test "a loop may be one block or several, and a fork isn't one" {
  expect groups_of(each("aa", "ab bb", "ab ba", "ab cd bc da")).has_loop
  expect not groups_of("ab bc bd xy").has_loop
}
