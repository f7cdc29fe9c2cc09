import random
import ./towns

fn span(segment: SegmentIndex, start: Feet, end: Feet) -> Span { Span { segment, start, end } }

// Makes one street with a 10-foot segment for each pair of nodes.
fn street_of(ends: [(Int, Int)]) -> Network {
  rows = List.filled_by(ends.size, i => "{i},Elm St,{ends[i].0},{ends[i].1},10,,,,")
  towns.of(rows.map(row => row[..]))
}

fn paths_on(town: Network, from: Point, to: Point) -> List<List<Span>> {
  StreetGraph.new(town, 0, [from, to]).paths(from, to)
}

test "a path can stop partway along a segment, however that was drawn" {
  town = street_of([(1, 2), (3, 2)])
  expect paths_on(town, :node("1"), town.point(1, 4)) == [[span(0, 0, 10), span(1, 4, 10)]]
  expect paths_on(town, town.point(1, 7), town.point(1, 4)) == [[span(1, 4, 7)]]
}

test "there are two ways round a segment that's a loop" {
  town = street_of([(1, 1)])
  expect paths_on(town, :node("1"), town.point(0, 4)) == [[span(0, 0, 4)], [span(0, 4, 10)]]
}

test "a road with 2^200 paths takes no longer" {
  town = street_of(List.filled_by(400, i => (i / 2, i / 2 + 1)))
  expect paths_on(town, :node("0"), :node("200")).size == 2
}

// Lists the segments of every path, by trying them all.
fn every_path(ends: [(Int, Int)], at: Int, goal: Int, passed: [Int]) -> List<List<Int>> {
  if at == goal { return [[]] }
  var found = List<List<Int>>()
  for index, (a, b) in ends {
    next = if a == at { b } else if b == at { a } else { continue }
    if next == at or passed.has(next) { continue }
    for rest in every_path(ends, next, goal, passed + [at]) { found.push([index] + rest) }
  }

  found
}

test "every street of four segments on four nodes agrees with trying all paths" {
  pairs: List<(Int, Int)> = [(0, 1), (2, 0), (0, 3), (1, 2), (3, 1), (2, 3), (0, 0), (2, 2)]
  for code in 0..8 * 8 * 8 * 8 {
    ends = [code, code / 8, code / 64, code / 512].map(digit => pairs[digit % 8])
    check_against_every_path(ends, 0, 3)
  }
}

type Node = Int where 0 <= it <= 6

test "a larger street agrees with trying all paths" (drawn: List<(Node, Node)>, goal: Node) {
  check_against_every_path(drawn.first_items(10).map(((a, b)) => (Int(a), Int(b))), 0, goal)
}

fn check_against_every_path(ends: [(Int, Int)], start: Int, goal: Int) {
  if not [start, goal].all(node => ends.any(((a, b)) => a == node or b == node)) { return }
  expected = every_path(ends, start, goal, [])
  found = paths_on(street_of(ends), :node("{start}"), :node("{goal}"))
  expect found.size == min(expected.size, 2)
  for path in found { expect expected.has(path.map(step => Int(step.segment))) }
}

fn stretches_on(ends: [(Int, Int)], goal: Int, lots: [Span]) -> List<List<Span>> {
  StreetGraph.new(street_of(ends), 0, []).stretches(:node("0"), :node("{goal}"), lots)
}

test "a stretch is found between two paths that cover the same ground" {
  lots = [span(0, 0, 10), span(2, 0, 10)]
  expect stretches_on([(0, 1), (0, 1), (0, 1)], 1, lots).map(stretch => stretch.size) == [3, 2]
}

test "2^200 paths that cover the same ground take no longer" {
  ends = List.filled_by(401, i => (i / 2, i / 2 + 1))
  expect stretches_on(ends, 201, List.filled_by(400, i => span(i, 0, 10))).size == 1
}

test "a tangle in which many segments add no ground agrees with trying all paths" {
  var rng = random.new(1), tried = Map<Int, Int>()
  for _ in 0..5000 {
    goal = rng.between(1, 6)
    var ends = List.filled_by(goal, i => (i, i + 1))
    for _ in 0..rng.between(1, 7) { ends.push((rng.below(9), rng.below(9))) }
    rng.shuffle(edit ends)
    lots = List.filled_by(ends.size, i => span(i, 0, 10)).filter(_ => rng.chance(0.7))
    expected = Set.of(every_path(ends, 0, goal, []).map(path => {
      Set.of(path + lots.map(lot => Int(lot.segment))).keys().sorted()
    }))

    found =
      Set.of(stretches_on(ends, goal, lots).map(spans => spans.map(each => Int(each.segment))))
    expect expected.has_all(found) and found.size == min(expected.size, 2)
    tried.increment(min(expected.size, 3))
  }

  expect tried.size == 3 and tried.all((_, count) => count > 500)
}

// Each of the street's blocks is a part by itself, and the rest of the blocks join their ends.
test "a tangle of jogs agrees with trying all paths" {
  var rng = random.new(1), ring_count = 0
  for _ in 0..5000 {
    count = rng.between(2, 5)
    var ends = List.filled_by(count, i => (2 * i, 2 * i + 1))
    for _ in 0..rng.between(3, 10) {
      (a, b) = (rng.below(2 * count), rng.below(2 * count))
      if a / 2 != b / 2 { ends.push((a, b)) }
    }

    rows = List.filled_by(ends.size, i => {
      "{i},{if i < count { "Elm" } else { "Ash" }} St,{ends[i].0},{ends[i].1},10,,,,"
    })

    town = towns.of(rows.map(row => row[..]), jog: 10)
    stretches = StreetGraph.new(town, 0, []).stretches(:node("0"), :node("2"), [])
    found = Set.of(stretches.map(spans => spans.map(each => Int(each.segment))))
    expected = Set.of(every_path(ends, 0, 2, []).map(path => path.filter(i => i < count).sorted()))
    if expected.count(stretch => not stretch.is_empty()) > 1 {
      expect expected.has_all(found) and found.count(stretch => not stretch.is_empty()) == 2
    } else {
      expect found == expected
      if expected.size == 2 { ring_count += 1 }
    }
  }

  expect ring_count > 200
}

test "spans are merged" {
  expect merged([span(1, 5, 9), span(0, 3, 3), span(1, 0, 5), span(1, 6, 7), span(2, 9, 10)])
    == [span(1, 0, 9), span(2, 9, 10)]
}
