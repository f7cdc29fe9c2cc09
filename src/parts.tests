import random
import ./towns

// Three parts have up to four blocks each, and their numbers nest, touch and interleave.
test "the shared number is the lowest odd one, or else the lowest even one" (seed: Int) {
  var rng = random.new(seed), rows = List<Text>(), numbers = List<List<Int>>(), owners = List<Int>()
  for part in 0..3 {
    for _ in 0..rng.between(1, 4) {
      (low, count) = (rng.between(1, 60), rng.between(1, 9))
      rows.push("{rows.size},Elm St,{part},{part},9,{low},{low + 2 * (count - 1)},,")
      numbers.push(List.filled_by(count, i => low + 2 * i))
      owners.push(part)
    }
  }

  blocks = List.filled_by(rows.size, i => i)
  repeated = List.filled_by(80, i => i).filter(number => {
    Set.of(blocks.filter(block => numbers[block].has(number)).map(block => owners[block])).size > 1
  })

  town = towns.of(rows.map(row => row[..]))
  parts = parts_of(town, 0).map(part => Numbers.on(town, part))
  expect [(0, 1), (1, 2), (2, 0)].any(((a, b)) => parts[a].overlap(parts[b])) != repeated.is_empty()
  found = shared_number(parts)
  expect found.map(shared => Int(shared.number)) == repeated.min_by(n => (1 - n % 2, n))
  SharedNumber { number, block, other_block } = found else return
  expect numbers[block].has(number) and numbers[other_block].has(number)
  expect owners[block] != owners[other_block]
}
