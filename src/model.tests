// Draws small, tangled towns, and checks the curb records foot by foot: against a slow model that
// shares no code with the program, and against the same town with some streets drawn backward.
import csv
import random
import ./plan
import ./records
import ./towns

// A block of Elm Street. Its sides are 0 for left and 1 for right.
data Block { from: Int, to: Int, length: Int, ranges: List<(Int, Int)?> }

// Each cross street has the Elm Street nodes that it meets, and each gate a block and an offset.
data Town { blocks: List<Block>, crossings: List<List<Int>>, gates: List<(Int, Int)> }

type End = crossing(Int) | gate | house(Int)
type Reach = whole | numbers(Int, Int) | ends(End, End)

// `remainder` is 1 for the odd side, 0 for the even side and none for both.
data Line { remainder: Int?, reach: Reach, day: Text }

// A block, a side and a foot.
type CurbFoot = (Int, Int, Int)

fn draw_range(edit rng: random.Rng, block: Int, remainder: Int) -> (Int, Int)? {
  if rng.chance(0.15) { return none }
  low = 2 + 10 * block + remainder
  high = low + if rng.chance(0.1) { rng.below(14) } else { 2 * rng.below(5) }
  if rng.chance(0.8) { (low, high) } else { (high, low) }
}

// Most blocks carry on from the last, and the rest make loops, forks and breaks.
fn draw_town(edit rng: random.Rng) -> Town {
  count = rng.between(1, 5)
  blocks = List.filled_by(count, i => {
    left = rng.below(2)
    right = if rng.chance(0.05) { left } else { 1 - left }
    Block {
      from: if rng.chance(0.85) { i } else { rng.below(count + 1) },
      to: if rng.chance(0.85) { i + 1 } else { rng.below(count + 1) },
      length: rng.between(1, 11),
      ranges: [draw_range(edit rng, i, left), draw_range(edit rng, i, right)],
    }
  })

  crossings = List.filled_by(3, _ => {
    List.filled_by(if rng.chance(0.2) { 2 } else { 1 }, _ => rng.below(count + 1))
  })

  gates = List.filled_by(if rng.chance(0.2) { 2 } else { 1 }, _ => {
    block = rng.below(count)
    (block, rng.between(0, blocks[block].length))
  })

  Town { blocks, crossings, gates }
}

fn draw_end(edit rng: random.Rng, highest: Int) -> End {
  match rng.below(4) {
    0 => :gate
    1 => :house(rng.below(highest))
    else => :crossing(rng.below(3))
  }
}

fn draw_line(edit rng: random.Rng, town: Town) -> Line {
  highest = 10 * town.blocks.size + 4
  reach: Reach = match (draw_end(edit rng, highest), draw_end(edit rng, highest)) {
    (:house(a), :house(b)) => :numbers(a, b)
    (:gate, :gate) => :whole
    (:gate, :house(a)) => :numbers(a, rng.below(highest))
    (from, to) => :ends(from, to)
  }

  remainder: Int? = if rng.chance(0.3) { none } else { rng.below(2) }
  Line { remainder, reach, day: if rng.chance(0.5) { "Mondays" } else { "Fridays" } }
}

fn End.text(self) -> Text {
  match self {
    :crossing(n) => "Cross{n}"
    :gate => "the gate"
    :house(n) => "{n}"
  }
}

fn Line.text(self) -> Text {
  side = match @remainder {
    none => "both"
    some(0) => "even"
    else => "odd"
  }

  stretch = match @reach {
    :whole => "whole street"
    :numbers(a, b) => "{a}-{b}"
    :ends(from, to) => "from {from.text()} to {to.text()}"
  }

  "Elm Street, {side}, {stretch}, {@day}"
}

// Runs the program. It returns what the records say of each foot of Elm Street, and the lines that
// were refused.
fn run(town: Town, lines: [Line]) -> (Map<CurbFoot, Text>, List<Int>) {
  var rows = List<Text>()
  for i, block in town.blocks {
    ranges = block.ranges.map(range => range.map(((a, b)) => "{a},{b}") else ",").join(",")
    rows.push("{i},Elm St,{block.from},{block.to},{block.length},{ranges}")
  }

  for n, nodes in town.crossings {
    for i, node in nodes { rows.push("x{n}.{i},Cross{n} Ave,{node},far{n},1,,,,") }
  }

  gates = town.gates.map(((block, offset)) => "gate,{block},{offset}")
  network = towns.of(rows.map(row => row[..]), gates.map(row => row[..]))
  sweeping = plan.make(network, lines.map(line => line.text()).join("\n"))
  var feet = Map<CurbFoot, Text>()
  for row in csv.rows(records.to_csv(network, sweeping), ',')[1..] {
    block = row[0].to_int() else continue
    for foot in (row[4].to_int() else panic("from_ft"))..(row[5].to_int() else panic("to_ft")) {
      key = (block, if row[2] == "left" { 0 } else { 1 }, foot)
      expect not feet.has(key)
      feet[key] = "{row[6]} {row[7]}"
    }
  }

  (feet, sweeping.refusals.map(refusal => refusal.line))
}

// Each number on a curb, with the offsets of its lot's edges.
fn Block.lots(self, side: Int) -> List<(Int, Int, Int)> {
  (a, b) = @ranges[side] else return []
  var numbers = List<Int>()
  for n in min(a, b)..=max(a, b) {
    if a % 2 != b % 2 or n % 2 == a % 2 { numbers.push(n) }
  }

  List.filled_by(numbers.size, i => {
    (near, far) = (@length * i / numbers.size, @length * (i + 1) / numbers.size)
    if a <= b { (numbers[i], near, far) } else { (numbers[i], @length - far, @length - near) }
  })
}

// The sides that fit the line's parity. It's none unless the addresses leave just one.
fn Block.sides(self, remainder: Int?) -> List<Int>? {
  wanted = remainder else return [0, 1]
  fitting = [0, 1].filter(side => {
    @lots(side).all(lot => lot.0 % 2 == wanted) and @lots(1 - side).all(lot => lot.0 % 2 != wanted)
  })

  if fitting.size == 1 { fitting } else { none }
}

fn Town.spot(self, block: Int, offset: Int) -> Text {
  if offset == 0 { return "node {@blocks[block].from}" }
  if offset == @blocks[block].length { "node {@blocks[block].to}" } else { "{block}+{offset}" }
}

// Every spot that an end may be, with the feet of street that come with it.
fn Town.spots(self, end: End) -> List<(Text, List<(Int, Int)>)> {
  var found = List<(Text, List<(Int, Int)>)>()
  match end {
    :crossing(n) => for node in @crossings[n] {
      if @blocks.any(block => block.from == node or block.to == node) {
        found.push(("node {node}", []))
      }
    }
    :gate => for (block, offset) in @gates { found.push((@spot(block, offset), [])) }
    :house(number) => for i, block in @blocks {
      for (n, start, stop) in block.lots(0) + block.lots(1) {
        if n != number { continue }
        lot = List.filled_by(stop - start, foot => (i, start + foot))
        for offset in start..=stop { found.push((@spot(i, offset), copy lot)) }
      }
    }
  }

  found
}

// Every walk from one spot to another, a foot at a time, that passes no spot twice.
fn Town.walks(self, at: Text, goal: Text, passed: [Text]) -> List<List<(Int, Int)>> {
  if at == goal { return [[]] }
  var found = List<List<(Int, Int)>>()
  for i, block in @blocks {
    for foot in 0..block.length {
      (a, b) = (@spot(i, foot), @spot(i, foot + 1))
      next = if a == at { b } else if b == at { a } else { continue }
      if next == at or passed.has(next) { continue }
      for rest in @walks(next, goal, passed + [at]) { found.push(rest + [(i, foot)]) }
    }
  }

  found
}

// The feet of curb that a line means, or none if there isn't exactly one answer.
fn Town.meaning(self, line: Line) -> List<CurbFoot>? {
  var readings = Set<List<(Int, Int)>>()
  match line.reach {
    :numbers(a, b) => return @in_front_of(min(a, b), max(a, b), line.remainder)
    :whole => readings.add(List
      .filled_by(@blocks.size, i => i)
      .flat_map(i => { List.filled_by(@blocks[i].length, foot => (i, foot)) }))
    :ends(from, to) => for (start, first_lot) in @spots(from) {
      for (goal, last_lot) in @spots(to) {
        for walk in @walks(start, goal, []) {
          feet = Set.of([walk, first_lot, last_lot].flat_map(part => part)).keys().sorted()
          if not feet.is_empty() { readings.add(feet) }
        }
      }
    }
  }

  if readings.size != 1 { return none }
  var curb = List<CurbFoot>()
  for (block, foot) in readings.keys()[0] {
    for side in try @blocks[block].sides(line.remainder) { curb.push((block, side, foot)) }
  }

  curb
}

fn Town.in_front_of(self, low: Int, high: Int, remainder: Int?) -> List<CurbFoot>? {
  var curb = List<CurbFoot>(), seen = Set<Int>()
  for i, block in @blocks {
    for side in 0..2 {
      for (n, start, stop) in block.lots(side) {
        if n < low or n > high or (remainder is some(wanted) and n % 2 != wanted) { continue }
        if not seen.add(n) or block.sides(remainder) is none { return none }
        for foot in start..stop { curb.push((i, side, foot)) }
      }
    }
  }

  if curb.is_empty() { none } else { curb }
}

// Returns how many of the lines were assigned.
fn check_against_model(seed: Int) -> Int {
  var rng = random.new(seed)
  town = draw_town(edit rng)
  lines = List.filled_by(4, _ => draw_line(edit rng, town))
  meanings = lines.map(line => town.meaning(line))
  var expected = Map<CurbFoot, Text>()
  for i, block in town.blocks {
    for side in 0..2 {
      for foot in 0..block.length {
        covering = [0, 1, 2, 3].filter(n => meanings[n] is some(curb) and curb.has((i, side, foot)))
        expected[(i, side, foot)] = match Set.of(covering.map(n => lines[n].day)).keys() {
          [] => "unscheduled "
          [day] => "scheduled {day}"
          else => "conflict "
        }
      }
    }
  }

  (feet, refused) = run(town, lines)
  expect refused == [1, 2, 3, 4].filter(line => meanings[line - 1] is none)
  expect feet == expected
  lines.size - refused.size
}

test "the records agree with the model" (seed: Int) { _ = check_against_model(seed) }

test "the model is tried on plenty of assigned lines, and plenty of refused ones" {
  var assigned = 0
  for seed in 0..300 { assigned += check_against_model(seed) }
  expect 300 < assigned < 900
}

fn Block.reversed(self) -> Block {
  ranges = @ranges.reversed().map(range => range.map(((a, b)) => (b, a)))
  Block { from: @to, to: @from, length: @length, ranges }
}

test "drawing any blocks backward sweeps the same feet of the same curbs" (seed: Int) {
  var rng = random.new(seed)
  town = draw_town(edit rng)
  lines = List.filled_by(4, _ => draw_line(edit rng, town))
  is_reversed = town.blocks.map(_ => rng.chance(0.5))
  redrawn = Town {
    blocks: List.filled_by(town.blocks.size, i => {
      if is_reversed[i] { town.blocks[i].reversed() } else { town.blocks[i] }
    }),
    crossings: town.crossings,
    gates: town.gates.map(((i, offset)) => {
      (i, if is_reversed[i] { town.blocks[i].length - offset } else { offset })
    }),
  }

  (feet, refused) = run(town, lines)
  (redrawn_feet, redrawn_refused) = run(redrawn, lines)
  expect redrawn_refused == refused
  for (i, side, foot), status in feet {
    same_foot = if is_reversed[i] {
      (i, 1 - side, town.blocks[i].length - 1 - foot)
    } else {
      (i, side, foot)
    }

    expect redrawn_feet.get(same_foot) == status
  }
}
