// Runs the program on small, tangled towns, and checks its records foot by foot: against the slow
// model, and against the same town with its blocks drawn backward or listed in another order.
import csv
import random
import ./drawing
import ./model { Block, CurbFoot, End, Landmark, Line, Reach, Town, Trial }
import ./plan
import ./records
import ./towns

// Runs the program. It returns what the records say of each foot of curb, and the lines that
// were refused.
fn run(town: Town, lines: [Line]) -> (Map<CurbFoot, Text>, List<Int>) {
  network = towns.from_model(town)
  sweeping = plan.make(network, lines.map(line => line.text()).join("\n"))
  var feet = Map<CurbFoot, Text>()
  for row in csv.rows(records.to_csv(network, sweeping), ',')[1..] {
    block = row[0].to_int() else panic("segment")
    for foot in (row[4].to_int() else panic("from_ft"))..(row[5].to_int() else panic("to_ft")) {
      key = (block, if row[2] == "left" { 0 } else { 1 }, foot)
      expect not feet.has(key)
      feet[key] = "{row[1]}|{row[3]}|{row[6..].join("|")}"
    }
  }

  (feet, sweeping.refusals.map(refusal => refusal.line))
}

// The feet that the program gives to this line alone.
fn swept_by(town: Town, line: Line) -> Set<CurbFoot> {
  feet = run(town, [line]).0
  Set.of(
    feet.keys().filter(foot => feet.get(foot) is some(record) and record.contains("|scheduled"))
  )
}

fn check_records(trial: Trial) -> List<(Text, Bool)> {
  var expected = Map<CurbFoot, Text>()
  for i, block in trial.town.blocks {
    for side in 0..2 {
      parity = trial.town.parity(i, side) else ""
      for piece in trial.strips(i, side, lines => trial.status(lines)) {
        lines = piece.lines.map(line => "{line}").join(" ")
        for foot in piece.start..piece.end {
          expected[(i, side, foot)] = "{block.street}|{parity}|{trial.status(piece.lines)}|{lines}"
        }
      }
    }
  }

  (feet, refused) = run(trial.town, trial.lines)
  expect refused == trial.lines_where(meaning => meaning is :ambiguous | :nothing)
  expect feet == expected
  List.filled_by(trial.lines.size, i => (trial.lines[i].text(), trial.meanings[i] is :curb(_)))
}

// Returns each line, and whether it was assigned.
fn check_against_model(seed: Int) -> List<(Text, Bool)> {
  var rng = random.new(seed)
  check_records(drawing.draw_trial(edit rng))
}

fn check_reversal(edit rng: random.Rng, trial: Trial) {
  Trial { town, lines, .. } = trial
  is_reversed = town.blocks.map(_ => rng.chance(0.5))
  redrawn = Town {
    ..town,
    blocks: List.filled_by(town.blocks.size, i => {
      if is_reversed[i] { town.blocks[i].reversed() } else { town.blocks[i] }
    }),
    landmarks: town.landmarks.map(each => {
      length = town.blocks[each.block].length
      if is_reversed[each.block] { Landmark { ..each, offset: length - each.offset } } else { each }
    }),
  }

  (feet, refused) = run(town, lines)
  (redrawn_feet, redrawn_refused) = run(redrawn, lines)
  expect redrawn_refused == refused
  for (i, side, foot), status in feet {
    same_foot = if is_reversed[i] {
      (i, 1 - side, town.blocks[i].length - 1 - foot)
    } else {
      (i, side, foot)
    }

    expect redrawn_feet.get(same_foot) == status
  }
}

fn check_row_order(edit rng: random.Rng, trial: Trial) {
  Trial { town, lines, .. } = trial
  var rows = List.filled_by(town.blocks.size, i => i)
  rng.shuffle(edit rows)
  var shuffled = copy town
  for i, block in town.blocks { shuffled.blocks[rows[i]] = block }
  for edit landmark in shuffled.landmarks { landmark.block = rows[landmark.block] }

  (feet, refused) = run(town, lines)
  (shuffled_feet, shuffled_refused) = run(shuffled, lines)
  expect shuffled_refused == refused
  for (i, side, foot), status in feet { expect shuffled_feet.get((rows[i], side, foot)) == status }
}

// Towns of any shape.

test "the records agree with the model" (seed: Int) { _ = check_against_model(seed) }

test "the model is tried on plenty of assigned lines, and plenty of refused ones" {
  var tried = List<(Text, Bool)>()
  for seed in 0..500 { tried.append(check_against_model(seed)) }
  expect 500 < tried.count(line => line.1) < 1500
  for wording in [
    "the end", "the dead end", "the gate", "Ash to", "Elm to", "Elm, ", "Ash, ", "-", "#", "3-4",
  ] {
    for is_assigned in [true, false] {
      expect tried.count(line => line.0.contains(wording) and line.1 == is_assigned) >= 5
    }
  }
}

test "drawing any blocks backward sweeps the same feet of the same curbs" (seed: Int) {
  var rng = random.new(seed)
  check_reversal(edit rng, drawing.draw_trial(edit rng))
}

test "the rows in any order sweep the same feet of the same curbs" (seed: Int) {
  var rng = random.new(seed)
  trials = [
    drawing.draw_trial(edit rng),
    drawing.draw_bare_trial(edit rng),
    drawing.draw_jogging_trial(edit rng),
  ]
  for trial in trials + drawing.draw_halfway_trials(edit rng) { check_row_order(edit rng, trial) }
}

// House numbers, and blocks with none.

// The proofs leave this case out, since a lot that's a whole loop hides which way a path went
// round.
test "a line that ends at a house on a one-block loop agrees with the model" {
  lines = [End.named("the gate"), :named("the end"), :named("Oak")].flat_map(end => {
    [Reach.ends(:house(1), end), :ends(end, :house(3))].map(reach => Line { reach })
  })

  (length, highest) = (each(1..=4), each(1, 3, 5))
  ring = Block { street: "Elm St", from: 0, to: 0, length, ranges: [(1, highest), none] }
  tail = Block { street: "Elm St", from: 0, to: 1, length: 2, ranges: [none, none] }
  oak = Block { ..tail, street: "Oak Ave", from: each(0, 1), to: 2 }
  blocks: List<Block> =
    [if each(true, false) { ring } else { ring.reversed() }, oak] + List.filled(each(0..=2), tail)
  for offset in 0..=length {
    town = Town { blocks, landmarks: [Landmark { name: "gate", block: 0, offset }] }
    _ = check_records(Trial(town, lines))
  }
}

// Blocks join any nodes here, and their numbers are crowded together, so that ranges nest, touch
// and interleave, within a part and between parts.
test "the whole of a street in any parts, with any numbers, agrees with the model" {
  lines = [none, some(0), some(1)].map(remainder => Line { remainder, reach: :whole })

  var rng = random.new(1), refused = 0
  for _ in 0..600 {
    blocks = List.filled_by(rng.between(2, 5), _ => {
      ranges = List<(Int, Int)?>.filled_by(2, _ => {
        low = rng.between(1, 30)
        if rng.chance(0.4) { none } else { (low, low + rng.below(12)) }
      })

      Block { street: "Elm St", from: rng.below(7), to: rng.below(7), length: 2, ranges }
    })

    town = Town { blocks, landmarks: [] }
    trial = Trial(town, lines)
    if trial.meanings[0] is :ambiguous { refused += 1 }
    _ = check_records(trial)
    redrawn = blocks.map(block => if rng.chance(0.5) { block.reversed() } else { block })
    expect run(Town { ..town, blocks: redrawn }, lines).1 == run(town, lines).1
  }

  expect 150 < refused < 450
}

test "towns with runs of blocks that have no numbers agree with the model, however drawn" {
  var rng = random.new(1), carried = 0
  for _ in 0..500 {
    trial = drawing.draw_bare_trial(edit rng)
    _ = check_records(trial)
    check_reversal(edit rng, trial)
    for i, block in trial.town.blocks {
      if block.is_bare() and trial.town.parity(i, 0) is not none { carried += 1 }
    }
  }

  expect carried > 200
}

// Loops, breaks and jogs.

test "drawing a turning circle at an end never sends a line to some other end" (seed: Int) {
  var rng = random.new(seed)
  town = drawing.draw_row(edit rng)
  with_circle = drawing.with_circle(edit rng, town, 0)
  ends = ["the end", "the dead end"].filter(name => town.is_named("Elm St", "node 0", name))
  for line in drawing.lines_between(ends, [drawing.draw_name(edit rng, ["Oak Ave", "the gate"])]) {
    swept = swept_by(with_circle, line)
    expect swept.is_empty() or swept == swept_by(town, line)
  }
}

test "streets with loops agree with the model, whoever meets the loops and however drawn" {
  lines = drawing.lines_between(["the dead end", "the end"], ["Oak Ave"])
  var rng = random.new(1), assigned = 0, ambiguous = 0
  for _ in 0..150 {
    var town = drawing.draw_row(edit rng)
    for _ in 0..rng.between(1, 2) {
      town = drawing.with_circle(edit rng, town, town.blocks[rng.below(town.blocks.size)].from)
    }

    trial = Trial(town, lines)
    _ = check_records(trial)
    check_reversal(edit rng, trial)
    check_row_order(edit rng, trial)
    if trial.meanings[0] is :curb(_) { assigned += 1 }
    if town.may_be_a_loop("Elm St", :named("the dead end")) { ambiguous += 1 }
  }

  expect assigned >= 20 and ambiguous >= 20
}

test "a break in a street never settles which cross street or landmark is meant" (seed: Int) {
  var rng = random.new(seed)
  town = drawing.draw_row(edit rng)
  names = ["Oak Ave", "Oak", "Ash", "the gate"]
  node = rng.between(1, 2)
  var broken = copy town
  broken.blocks[node].from = 10 * node  // This sorts like the old id, so no middle foot moves.

  // A name that fits the break itself is left to the next test.
  away = names.filter(name => not town.is_named("Elm St", "node {node}", name))
  for line in drawing.lines_between([rng.choice(away) else return], away) {
    swept = swept_by(broken, line)
    (block, _, _) = swept.keys().first() else continue

    // The one exception is a landmark at a dead end on the break's far side.
    landmarks = town.landmarks.filter(each => {
      (each.block < node) == (block < node)
        or not town.is_dead_end(town.spot(each.block, each.offset))
    })

    expect swept == swept_by(Town { ..town, landmarks }, line)
  }
}

test "streets with breaks agree with the model, however drawn" {
  var rng = random.new(each(1..=3)), assigned = 0, doubted = 0
  for _ in 0..60 {
    town = drawing.draw_broken_row(edit rng)
    from = drawing.draw_name(edit rng, ["Oak Ave", "Oak Ave", "Ash", "the gate", "the dead end"])
    lines = drawing.lines_between([from], ["Oak", "Ash", "the gate"])
    trial = Trial(town, lines)
    _ = check_records(trial)
    check_reversal(edit rng, trial)
    check_row_order(edit rng, trial)
    if trial.meanings.any(meaning => meaning is :curb(_)) { assigned += 1 }
    if town.may_be_beyond_a_break("Elm St", :named("the gate"), :named(from)) { doubted += 1 }
  }

  expect assigned >= 15 and doubted >= 10
}

test "towns with jogs agree with the model, however drawn" {
  var rng = random.new(each(1..=3)), gained = 0, lost = 0, to_the_end = 0
  for _ in 0..300 {
    trial = drawing.draw_jogging_trial(edit rng)
    _ = check_records(trial)
    check_reversal(edit rng, trial)
    for i, line in trial.lines {
      without_jogs = Town { ..trial.town, jog: 0 }.meaning(line)
      if without_jogs is :nothing and trial.meanings[i] is :curb(_) { gained += 1 }
      if without_jogs is :curb(_) and trial.meanings[i] is :ambiguous { lost += 1 }
      if line.text().contains("the end") and trial.meanings[i] is :curb(_) { to_the_end += 1 }
    }
  }

  expect gained >= 10 and lost >= 10 and to_the_end >= 5
}

// Halfway lines.

test "halfway lines agree with the model, however drawn" {
  var rng = random.new(each(1..=4)), assigned = [0; 4], only_half_ambiguous = [0; 4]
  for _ in 0..100 {
    for kind, trial in drawing.draw_halfway_trials(edit rng) {
      _ = check_records(trial)
      check_reversal(edit rng, trial)
      for i, line in trial.lines {
        if not line.is_halfway { continue }
        whole = trial.town.meaning(Line { ..line, is_halfway: false })
        if trial.meanings[i] is :curb(_) { assigned[kind] += 1 }
        if trial.meanings[i] is :ambiguous and whole is :curb(_) { only_half_ambiguous[kind] += 1 }
      }
    }
  }

  expect assigned.all(count => count >= 5) and only_half_ambiguous.all(count => count >= 2)
}

test "halves stay within their stretch, and meet exactly whatever each line calls its ends" {
  names = Set.of(drawing.place_names + ["the school"]).keys()
  reaches = names.flat_map(from => names.map(to => Reach.ends(:named(from), :named(to))))
  var rng = random.new(1), odd_lengths = 0
  for _ in 0..30 {
    for Trial { town, .. } in drawing.draw_halfway_trials(edit rng) {
      var halves_by_stretch = Map<List<CurbFoot>, Set<List<CurbFoot>>>()
      for reach in reaches {
        line = Line { remainder: 1, reach }
        whole = swept_by(town, line)
        if whole.is_empty() { continue }
        :ends(from, to) = reach else panic("each reach has two ends")
        half = swept_by(town, Line { ..line, is_halfway: true })
        other = swept_by(town, Line { ..line, reach: :ends(to, from), is_halfway: true })
        expect whole.has_all(half)
        if half.is_empty() or other.is_empty() { continue }
        expect half.union(other) == whole and not half.has_any(other)
        halves_by_stretch.get_or_insert(whole.keys(), Set()).add(half.keys())
        odd_lengths += whole.size % 2
      }

      expect halves_by_stretch.all((_, halves) => halves.size == 2)
    }
  }

  expect odd_lengths >= 100
}
