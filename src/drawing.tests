// Draws small towns and their lists at random, for the tests to try.
import random
import ./model { Block, End, Landmark, Line, Reach, Town, Trial, numbered_streets }

// Blocks and lines.

pub fn draw_name(edit rng: random.Rng, names: [Str]) -> Text { names[rng.below(names.size)] }

fn draw_range(edit rng: random.Rng, block: Int, remainder: Int) -> (Int, Int)? {
  if rng.chance(0.15) { return none }
  low = 2 + 10 * block + remainder
  high = low + if rng.chance(0.1) { rng.below(14) } else { 2 * rng.below(5) }
  if rng.chance(0.8) { (low, high) } else { (high, low) }
}

// Every street draws its house numbers from the same few.
fn draw_block(edit rng: random.Rng, street: Str, index: Int, from: Int, to: Int) -> Block {
  left = rng.below(2)
  right = if rng.chance(0.05) { left } else { 1 - left }
  ranges = [draw_range(edit rng, index, left), draw_range(edit rng, index, right)]
  Block { street, from, to, length: rng.between(1, 11), ranges }
}

pub const place_names: List<Text> = [
  "the gate", "the gate", "the end", "the dead end", "Oak Ave", "Oak", "Ash Ave", "Ash", "Elm",
]

fn draw_number(edit rng: random.Rng, highest: Int) -> Int {
  if rng.chance(0.7) { return rng.below(highest) }
  numbered_streets[rng.below(numbered_streets.size)].1
}

fn draw_line(edit rng: random.Rng, town: Town) -> Line {
  street = if rng.chance(0.7) {
    "Elm St"
  } else {
    draw_name(edit rng, ["Elm", "Elm", "Ash", "Oak"])
  }

  highest = 10 * town.blocks_of(town.streets_named(street)).size + 4
  named = End.named(place_names[rng.below(place_names.size)])
  reach: Reach = match rng.below(10) {
    0 => :whole
    1 | 2 => :numbers(draw_number(edit rng, highest), draw_number(edit rng, highest))
    3 => :ends(named, :house(draw_number(edit rng, highest)))
    4 => :ends(:house(draw_number(edit rng, highest)), named)
    else => :ends(named, :named(place_names[rng.below(place_names.size)]))
  }

  remainder: Int? = if rng.chance(0.3) { none } else { rng.below(2) }
  day = if rng.chance(0.05) { "often" } else { draw_name(edit rng, ["Mondays", "Fridays"]) }
  marks = (draw_name(edit rng, ["", "", "", "#"]), draw_name(edit rng, ["", "", "", "#"]))
  Line { street, remainder, reach, marks, day, is_comment: rng.chance(0.05) }
}

fn draw_lines(edit rng: random.Rng, town: Town) -> Trial {
  Trial(town, List.filled_by(5, _ => draw_line(edit rng, town)))
}

// Lines between each of these names and each of those, both ways round, in full and halfway.
pub fn lines_between(these: [Str], those: [Str]) -> List<Line> {
  pairs = these.flat_map(a => those.flat_map(b => [(a, b), (b, a)]))
  pairs.flat_map(((from, to)) => [false, true].map(is_halfway => {
    Line { reach: :ends(:named(from), :named(to)), is_halfway }
  }))
}

// Tangled towns, each with a list.

// Most blocks of Elm Street carry on from the last, and the rest make loops, forks and breaks.
// A cross street that meets it twice is a way round, which a path mustn't take.
fn draw_town(edit rng: random.Rng) -> Town {
  count = rng.between(1, 5)
  var blocks = List.filled_by(count, i => {
    from = if rng.chance(0.85) { i } else { rng.below(count + 1) }
    to = if rng.chance(0.85) { i + 1 } else { rng.below(count + 1) }
    draw_block(edit rng, "Elm St", i, from, to)
  })

  cross_streets = [
    ("Oak Ave", 1.0),
    ("Ash Ave", 1.0),
    ("Ash Ct", 0.5),
    ("Elm Ct", 0.3),
    ("Oak", 0.2),
    ("N Ash St", 0.1),
    ("Oak Cove", 0.1),
    ("Elm Ave SW", 0.1),
  ]
  for n, (street, chance) in cross_streets {
    if not rng.chance(chance) { continue }
    for i in 0..if rng.chance(0.2) { 2 } else { 1 } {
      node = rng.below(count + 1)
      blocks.push(draw_block(edit rng, street, i, node, 100 + n))
    }
  }

  // These may meet Elm Street, or only one of its cross streets.
  for n, (street, _) in numbered_streets {
    node = if rng.chance(0.8) { rng.below(count + 1) } else { 100 }
    if rng.chance(0.4) { blocks.push(draw_block(edit rng, street, 0, node, 200 + n)) }
  }

  landmarks = List.filled_by(rng.between(1, 3), i => {
    name = if i == 0 { "gate" } else { draw_name(edit rng, ["gate", "gate", "Oak", "dead end"]) }
    block = rng.below(if i == 0 and rng.chance(0.8) { count } else { blocks.size })
    Landmark { name, block, offset: rng.between(0, blocks[block].length) }
  })

  Town { blocks, landmarks }
}

pub fn draw_trial(edit rng: random.Rng) -> Trial {
  town = draw_town(edit rng)
  draw_lines(edit rng, town)
}

// Most of this town's blocks have no numbers, so they come in runs.
pub fn draw_bare_trial(edit rng: random.Rng) -> Trial {
  var town = draw_town(edit rng)
  for edit block in town.blocks {
    if rng.chance(0.55) { block.ranges = [none, none] }
  }

  draw_lines(edit rng, town)
}

// Elm Street is in several parts here, and blocks of other streets mostly join their ends. Some of
// those are too long to be jogs, and some parts share numbers.
pub fn draw_jogging_trial(edit rng: random.Rng) -> Trial {
  var blocks = List<Block>(), ends = List<Int>()
  for part in 0..rng.between(2, 4) {
    (first, count) = (3 * part, rng.between(1, 2))
    ends.extend([first, first + count])
    for node in first..first + count {
      numbering = if rng.chance(0.1) { rng.below(4) } else { blocks.size }
      blocks.push(draw_block(edit rng, "Elm St", numbering, node, node + 1))
    }
  }

  gate = rng.below(blocks.size + 1)
  for i in 0..ends.size / 2 + rng.below(4) {
    (from, to) = if 2 * i + 2 < ends.size and rng.chance(0.8) {
      (ends[2 * i + 1], ends[2 * i + 2])
    } else {
      (
        ends[rng.below(ends.size)],
        if rng.chance(0.7) { ends[rng.below(ends.size)] } else { rng.below(14) },
      )
    }

    street = draw_name(edit rng, ["Oak Ave", "Ash Ave", "Pine Rd", "Pine Rd"])
    blocks.push(draw_block(edit rng, street, i, from, to))
  }

  landmark = Landmark { name: "gate", block: gate, offset: rng.between(0, blocks[gate].length) }
  town = Town { blocks, landmarks: [landmark], jog: rng.between(8, 12) }
  draw_lines(edit rng, town)
}

// Jogs join the ends of Elm Street's parts at random here, so they often close it into a ring.
fn draw_ring_trial(edit rng: random.Rng) -> Trial {
  var blocks = List.filled_by(4, i => draw_block(edit rng, "Elm St", i, i, 4 + i))
  for i in 0..rng.between(3, 7) {
    blocks.push(draw_block(edit rng, "Ash Ave", i, rng.below(5), rng.below(6)))
  }

  names: List<Text> = ["gate", "school"]
  landmarks = names.map(name => Landmark { name, block: rng.below(4), offset: 0 })
  town = Town { blocks, landmarks, jog: 11 }
  lines = [End.named("the school"), :named("Ash")].map(end => {
    Line { reach: :ends(:named("the gate"), end) }
  })

  Trial(town, lines)
}

// One trial of each kind, in which every line that has two ends stops halfway.
pub fn draw_halfway_trials(edit rng: random.Rng) -> List<Trial> {
  trials = [
    draw_trial(edit rng),
    draw_bare_trial(edit rng),
    draw_jogging_trial(edit rng),
    draw_ring_trial(edit rng),
  ]
  trials.map(trial => {
    lines = trial.lines.map(line => Line { ..line, is_halfway: line.reach is :ends(_, _) })
    Trial(trial.town, lines)
  })
}

// Plain rows of blocks, to which a loop or a break is added.

// Elm Street is a plain row of blocks here, and each cross street meets it once.
pub fn draw_row(edit rng: random.Rng) -> Town {
  count = rng.between(3, 5)
  var blocks = List.filled_by(count, i => draw_block(edit rng, "Elm St", i, i, i + 1))
  for n, street in ["Oak Ave", "Ash Ave", "Ash Ct"] {
    blocks.push(draw_block(edit rng, street, 0, rng.below(count + 1), 100 + n))
  }

  landmarks = List.filled_by(rng.between(1, 4), _ => {
    name = draw_name(edit rng, ["gate", "gate", "gate", "Oak", "end", "dead end"])
    block = rng.below(count)
    Landmark { name, block, offset: rng.between(0, blocks[block].length) }
  })

  Town { blocks, landmarks }
}

// Adds a loop of one to three blocks to Elm Street, which leaves this node and comes back to it.
pub fn with_circle(edit rng: random.Rng, town: Town, node: Int) -> Town {
  nodes = [node] + List.filled_by(rng.below(3), i => 300 + town.blocks.size + i) + [node]
  circle = List.filled_by(nodes.size - 1, i => {
    draw_block(edit rng, "Elm St", town.blocks.size + i, nodes[i], nodes[i + 1])
  })

  Town { ..town, blocks: town.blocks + circle }
}

// Elm Street breaks once or twice here. A cross street may run across a break, as a jog or not, and
// landmarks may stand at each side of it.
pub fn draw_broken_row(edit rng: random.Rng) -> Town {
  var town = Town { ..draw_row(edit rng), jog: rng.below(12) }
  for node in 1..=rng.between(1, 2) {
    town.blocks[node].from = 400 + node
    if rng.chance(0.4) {
      street = draw_name(edit rng, ["Oak Ave", "Ash Ave", "Pine Rd"])
      town.blocks.push(draw_block(edit rng, street, node, node, 400 + node))
    }

    for (block, offset) in [(node - 1, town.blocks[node - 1].length), (node, 0)] {
      if rng.chance(0.4) {
        town.landmarks.push(Landmark { name: "gate", block, offset })
      }
    }
  }

  town
}
