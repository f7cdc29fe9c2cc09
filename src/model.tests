// A slow model of the program, which tries every path a foot at a time. It imports nothing, so that
// a slip in the program can't change it too.

// Its sides are 0 for left and 1 for right.
pub data Block { street: Text, from: Int, to: Int, length: Int, ranges: List<(Int, Int)?> }

pub data Landmark { name: Text, block: Int, offset: Int }
pub data Town { blocks: List<Block>, landmarks: List<Landmark>, jog: Int = 0 }

pub type End = named(Text) | house(Int)
pub type Reach = whole | numbers(Int, Int) | ends(End, End)

// `remainder` is 1 for the odd side, 0 for the even side and none for both. `marks` is what's
// written before each end, if it's a number. `is_halfway` is only for a reach with two ends.
pub data Line {
  street: Text = "Elm St",
  remainder: Int? = none,
  reach: Reach,
  is_halfway: Bool = false,
  marks: (Text, Text) = ("", ""),
  day: Text = "Mondays",
  is_comment: Bool = false,
}

// A block, a side and a foot.
pub type CurbFoot = (Int, Int, Int)

pub type Meaning = curb(List<CurbFoot>) | ambiguous | nothing | comment

// A town and a list, with what the model makes of each line.
pub data Trial { town: Town, lines: List<Line>, meanings: List<Meaning> }

pub fn Trial.new(town: Town, lines: [Line]) -> Trial {
  Trial { town, lines, meanings: lines.map(line => town.meaning(line)) }
}

// The model knows these streets' numbers, and doesn't read them from their names.
pub const numbered_streets: List<(Text, Int)> = [
  ("3 Ave", 3),
  ("W 3rd St", 3),
  ("Fourth Ave", 4),
  ("13th St NW", 13),
]

fn End.text(self, mark: Str) -> Text {
  match self {
    :named(name) => name
    :house(n) => "{mark}{n}"
  }
}

pub fn Line.text(self) -> Text {
  side = match @remainder {
    none => "both"
    some(0) => "even"
    else => "odd"
  }

  stretch = match @reach {
    :whole => "whole street"
    :numbers(a, b) =>
      "{@marks.0}{a}{if "{b}".size < "{a}".size { " to " } else { "-" }}{@marks.1}{b}"
    :ends(from, to) if @is_halfway => "from {from.text(@marks.0)} halfway to {to.text(@marks.1)}"
    :ends(from, to) => "from {from.text(@marks.0)} to {to.text(@marks.1)}"
  }

  "{if @is_comment { "# " } else { "" }}{@street}, {side}, {stretch}, {@day}"
}

// Each number on a curb, with the offsets of its lot's edges.
fn Block.lots(self, side: Int) -> List<(Int, Int, Int)> {
  (a, b) = @ranges[side] else return []
  var numbers = List<Int>()
  for n in min(a, b)..=max(a, b) {
    if a % 2 != b % 2 or n % 2 == a % 2 { numbers.push(n) }
  }

  List.filled_by(numbers.size, i => {
    (near, far) = (@length * i / numbers.size, @length * (i + 1) / numbers.size)
    if a <= b { (numbers[i], near, far) } else { (numbers[i], @length - far, @length - near) }
  })
}

fn Block.shares_a_number(self, other: Block) -> Bool {
  (@lots(0) + @lots(1)).any(own => (other.lots(0) + other.lots(1)).any(lot => lot.0 == own.0))
}

// The sides that fit the line's parity. It's none unless the addresses leave just one.
fn Block.sides(self, remainder: Int?) -> List<Int>? {
  wanted = remainder else return [0, 1]
  fitting = [0, 1].filter(side => {
    @lots(side).all(lot => lot.0 % 2 == wanted) and @lots(1 - side).all(lot => lot.0 % 2 != wanted)
  })

  if fitting.size == 1 { fitting } else { none }
}

pub fn Block.reversed(self) -> Block {
  ranges = @ranges.reversed().map(range => range.map(((a, b)) => (b, a)))
  Block { ..self, from: @to, to: @from, ranges }
}

pub fn Block.is_bare(self) -> Bool { @ranges.all(range => range is none) }

// Drives out of one end of a block, to the first block with numbers. It returns that one, redrawn
// if need be to point the same way along the street as the block that it set out from.
fn Town.neighbor(self, start: Int, is_forward: Bool) -> Block? {
  var at = start, node = if is_forward { @blocks[start].to } else { @blocks[start].from }
  own = @blocks_of([@blocks[start].street])
  loop {
    if own.sum(i => [@blocks[i].from, @blocks[i].to].count(end => end == node)) != 2 { return none }
    at = try own.first_where(i => i != at and (@blocks[i].from == node or @blocks[i].to == node))
    if at == start { return none }
    as_driven = if @blocks[at].from == node { @blocks[at] } else { @blocks[at].reversed() }
    if not as_driven.is_bare() {
      return if is_forward { as_driven } else { as_driven.reversed() }
    }

    node = as_driven.to
  }
}

// Like `Block.sides`, but a block with no numbers takes those that its neighbors agree on.
fn Town.sides(self, block: Int, remainder: Int?) -> List<Int>? {
  if remainder is none or not @blocks[block].is_bare() { return @blocks[block].sides(remainder) }
  found = [true, false].filter_map(is_forward => @neighbor(block, is_forward))
  sides = try (try found.first()).sides(remainder)
  if found.all(other => other.sides(remainder) == sides) { sides } else { none }
}

pub fn Town.parity(self, block: Int, side: Int) -> Text? {
  if @sides(block, 1) == [side] { return "odd" }
  if @sides(block, 0) == [side] { "even" } else { none }
}

pub fn Town.spot(self, block: Int, offset: Int) -> Text {
  if offset == 0 { return "node {@blocks[block].from}" }
  if offset == @blocks[block].length { "node {@blocks[block].to}" } else { "{block}+{offset}" }
}

// The street with this full name, or else all that it's short for.
pub fn Town.streets_named(self, name: Str) -> List<Text> {
  streets = Set.of(@blocks.map(block => block.street)).keys()
  if streets.has(name) { return [name] }
  streets.filter(street => ["St", "Ave", "Ct"].any(kind => street == "{name} {kind}"))
}

// The blocks of any other streets that have this name in theirs, unless it's a street's full name.
fn Town.blocks_like(self, name: Str) -> List<Block> {
  fitting = @streets_named(name)
  if fitting.has(name) { return [] }
  @blocks.filter(block => block.street.words().has(name) and not fitting.has(block.street))
}

// Whether a street like this end's name meets this street, at a spot that the name doesn't fit.
fn Town.may_be_elsewhere(self, street: Text, end: End) -> Bool {
  :named(name) = end else return false
  nodes = @blocks_of([street]).flat_map(i => [@blocks[i].from, @blocks[i].to])
  @blocks_like(name).any(block => {
    block.street != street and [block.from, block.to].any(node => {
      nodes.has(node) and not @is_named(street, "node {node}", name)
    })
  })
}

pub fn Town.blocks_of(self, streets: [Text]) -> List<Int> {
  List.filled_by(@blocks.size, i => i).filter(i => streets.has(@blocks[i].street))
}

fn Town.is_corner(self, street: Text, spot: Text) -> Bool {
  @jogs_of(street).any(i => spot == @spot(i, 0) or spot == @spot(i, @blocks[i].length))
}

// Whether a spot on this street goes by this name.
pub fn Town.is_named(self, street: Text, spot: Text, name: Str) -> Bool {
  var arriving = List<Text>()
  for block in @blocks {
    for node in [block.from, block.to] {
      if spot == "node {node}" { arriving.push(block.street) }
    }
  }

  (name == "the end"
      and arriving.count(other => other == street) == 1
      and not @is_corner(street, spot))
    or (name == "the dead end" and arriving == [street])
    or arriving.any(other => other != street and @streets_named(name).has(other))
    or @landmarks.any(each => {
      each.name == name.trim_prefix("the ") and @spot(each.block, each.offset) == spot
    })
}

// Every spot that an end may be, with the feet of street that come with it.
fn Town.spots(self, street: Text, end: End) -> List<(Text, List<(Int, Int)>)> {
  var found = List<(Text, List<(Int, Int)>)>()
  for i in @blocks_of([street]) {
    block = @blocks[i]
    match end {
      :named(name) => for offset in 0..=block.length {
        if @is_named(street, @spot(i, offset), name) {
          _ = found.push_unique((@spot(i, offset), []))
        }
      }
      :house(number) => for (n, start, stop) in block.lots(0) + block.lots(1) {
        if n != number { continue }
        lot = List.filled_by(stop - start, foot => (i, start + foot))
        for offset in start..=stop { found.push((@spot(i, offset), copy lot)) }
      }
    }
  }

  found
}

data Stride { block: Int, foot: Int, is_forward: Bool }

// Every walk from one spot to another, a foot at a time, that passes no spot twice. It crosses any
// of these jogs in one stride.
fn Town.walks(
  self,
  street: Text,
  jogs: [Int],
  at: Text,
  goal: Text,
  passed: [Text],
) -> List<List<Stride>> {
  if at == goal { return [[]] }
  var found = List<List<Stride>>()
  for i, block in @blocks {
    is_jog = jogs.has(i)
    if block.street != street and not is_jog { continue }
    for foot in 0..if is_jog { 1 } else { block.length } {
      (a, b) = (@spot(i, foot), @spot(i, if is_jog { block.length } else { foot + 1 }))
      next = if a == at { b } else if b == at { a } else { continue }
      if next == at or passed.has(next) { continue }
      for rest in @walks(street, jogs, next, goal, passed + [at]) {
        found.push(
          if is_jog { rest } else { [Stride { block: i, foot, is_forward: a == at }] + rest }
        )
      }
    }
  }

  found
}

// The feet that are nearer to a walk's start than to its goal, and perhaps its middle one.
fn Town.half_of(self, walk: [Stride]) -> List<(Int, Int)> {
  middle = walk[walk.size / 2]
  block = if middle.is_forward { @blocks[middle.block] } else { @blocks[middle.block].reversed() }
  extra = if "{block.from}" < "{block.to}" { walk.size % 2 } else { 0 }
  walk[..walk.size / 2 + extra].map(stride => (stride.block, stride.foot)).sorted()
}

// Each pair of the street's blocks with no walk from one to the other.
fn Town.blocks_apart(self, street: Text, jogs: [Int] = []) -> List<(Int, Int)> {
  own = @blocks_of([street])
  own
    .flat_map(a => own.map(b => (a, b)))
    .filter(((a, b)) => @walks(street, jogs, @spot(a, 0), @spot(b, 0), []).is_empty())
}

// The street's blocks that can be walked to from this node, if it's one of the street's ends.
fn Town.part_ending_at(self, street: Text, node: Int) -> List<Int>? {
  own = @blocks_of([street])
  if own.sum(i => [@blocks[i].from, @blocks[i].to].count(end => end == node)) != 1 { return none }
  own.filter(i => not @walks(street, [], "node {node}", @spot(i, 0), []).is_empty())
}

pub fn Town.jogs_of(self, street: Text) -> List<Int> {
  List.filled_by(@blocks.size, i => i).filter(i => {
    if @blocks[i].street == street or @blocks[i].length > @jog { return false }
    near = @part_ending_at(street, @blocks[i].from) else return false
    far = @part_ending_at(street, @blocks[i].to) else return false
    near != far and not near.any(a => far.any(b => @blocks[a].shares_a_number(@blocks[b])))
  })
}

// Whether this end is a number with no mark, and a street with that number meets this street.
fn Town.may_be_street(self, street: Text, number: Int, mark: Str) -> Bool {
  nodes = @blocks_of([street]).flat_map(i => [@blocks[i].from, @blocks[i].to])
  mark.is_empty() and @blocks.any(block => {
    numbered_streets.has((block.street, number)) and (nodes.has(block.from) or nodes.has(block.to))
  })
}

// Whether the street's own blocks lead all the way round, and pass none of these spots.
fn Town.goes_round(self, street: Text, avoided: [Text]) -> Bool {
  @blocks_of([street]).any(i => {
    (from, to) = (@spot(i, 0), @spot(i, @blocks[i].length))
    not avoided.has(from)
      and @walks(street, [], from, to, avoided).any(walk => walk.all(stride => stride.block != i))
  })
}

pub fn Town.may_be_a_loop(self, street: Text, end: End) -> Bool {
  others = @blocks.filter(block => block.street != street)
  met = others.flat_map(block => ["node {block.from}", "node {block.to}"])
  (end == :named("the end") and @goes_round(street, []))
    or (end == :named("the dead end") and @goes_round(street, met))
}

pub fn Town.is_dead_end(self, spot: Text) -> Bool {
  @blocks.sum(block => [block.from, block.to].count(node => spot == "node {node}")) == 1
}

// A cross street or a landmark, with the spots where it's on some street.
data Feature { spots: List<Text>, is_at_dead_end: Bool }

fn Town.features(self, street: Text, end: End) -> List<Feature> {
  :named(name) = end else return []
  fitting = @spots(street, end).map(each => each.0)
  crossings = @streets_named(name).filter(other => other != street).map(other => {
    @blocks_of([other]).flat_map(i => [@spot(i, 0), @spot(i, @blocks[i].length)])
  })

  landmarks = @landmarks.filter(each => each.name == name.trim_prefix("the "))
  (crossings + landmarks.map(each => List.filled(1, @spot(each.block, each.offset))))
    .map(spots => spots.filter(spot => fitting.has(spot)))
    .filter(spots => not spots.is_empty())
    .map(spots => Feature { spots, is_at_dead_end: @is_dead_end(spots[0]) })
}

// Whether, from something that the other end may be, only some of this end's features are reached.
pub fn Town.may_be_beyond_a_break(self, street: Text, end: End, other: End) -> Bool {
  features = @features(street, end)
  if features.size < 2 { return false }
  jogs = @jogs_of(street)
  anywhere = @spots(street, other).map(each => each.0)
  (@features(street, other).map(each => each.spots) + [anywhere]).any(starts => {
    missed = features.filter(feature => feature.spots.all(goal => {
      starts.all(start => @walks(street, jogs, start, goal, []).is_empty())
    }))

    missed.size < features.size and missed.any(feature => not feature.is_at_dead_end)
  })
}

// Whether the stretch is worded in a way that can mean two things on this street.
fn Town.is_guess(self, street: Text, line: Line) -> Bool {
  (first, last) = line.marks
  match line.reach {
    :whole => @blocks_apart(street).any(((a, b)) => @blocks[a].shares_a_number(@blocks[b]))
    :numbers(a, b) => @may_be_street(street, a, first) and @may_be_street(street, b, last)
    :ends(:house(a), _) if @may_be_street(street, a, first) => true
    :ends(_, :house(b)) if @may_be_street(street, b, last) => true
    :ends(from, to) if [from, to].any(end => @may_be_a_loop(street, end)) => true
    :ends(from, to) =>
      [from, to].has(:named("the end")) and not @blocks_apart(street, @jogs_of(street)).is_empty()
  }
}

pub fn Town.meaning(self, line: Line) -> Meaning {
  if line.is_comment { return :comment }
  streets = @streets_named(line.street)
  if line.day == "often" or streets.is_empty() { return :nothing }
  [street] = streets else return :ambiguous
  if not @blocks_like(line.street).is_empty() or @is_guess(street, line) { return :ambiguous }
  if line.reach is :ends(from, to) {
    if [from, to].any(end => @spots(street, end).is_empty()) { return :nothing }
    if [from, to].any(end => @may_be_elsewhere(street, end)) { return :ambiguous }
    if @may_be_beyond_a_break(street, from, to) { return :ambiguous }
    if @may_be_beyond_a_break(street, to, from) { return :ambiguous }
  }

  jogs = @jogs_of(street)
  var readings = Set<List<(Int, Int)>>(), halves = Set<List<(Int, Int)>>()
  match line.reach {
    :numbers(a, b) => return @in_front_of(street, min(a, b), max(a, b), line.remainder)
    :whole => readings.add(@blocks_of([street])
      .flat_map(i => { List.filled_by(@blocks[i].length, foot => (i, foot)) }))
    :ends(from, to) => for (start, first_lot) in @spots(street, from) {
      for (goal, last_lot) in @spots(street, to) {
        for walk in @walks(street, jogs, start, goal, []) {
          if line.is_halfway and not walk.is_empty() { halves.add(@half_of(walk)) }
          walked = walk.map(stride => (stride.block, stride.foot))
          feet = Set.of([walked, first_lot, last_lot].flat_map(part => part)).keys().sorted()
          if not feet.is_empty() { readings.add(feet) }
        }
      }
    }
  }

  if readings.is_empty() { return :nothing }
  if readings.size > 1 { return :ambiguous }
  if line.is_halfway {
    if line.reach is not :ends(:named(_), :named(_)) { return :nothing }
    if halves.size > 1 { return :ambiguous }
    if halves.keys()[0].is_empty() { return :nothing }
    readings = halves
  }

  var curb = List<CurbFoot>()
  for (block, foot) in readings.keys()[0] {
    sides = @sides(block, line.remainder) else return :ambiguous
    for side in sides { curb.push((block, side, foot)) }
  }

  :curb(curb)
}

fn Town.in_front_of(self, street: Text, low: Int, high: Int, remainder: Int?) -> Meaning {
  var curb = List<CurbFoot>(), seen = Set<Int>()
  for i, block in @blocks {
    if block.street != street { continue }
    for side in 0..2 {
      for (n, start, stop) in block.lots(side) {
        if n < low or n > high or (remainder is some(wanted) and n % 2 != wanted) { continue }
        if not seen.add(n) or block.sides(remainder) is none { return :ambiguous }
        for foot in start..stop { curb.push((i, side, foot)) }
      }
    }
  }

  if curb.is_empty() { :nothing } else { :curb(curb) }
}

// The numbers of the lines that have such a meaning, counting from 1.
pub fn Trial.lines_where(self, is_wanted: fn(Meaning) -> Bool) -> List<Int> {
  List.filled_by(@lines.size, i => i + 1).filter(line => is_wanted(@meanings[line - 1]))
}

// The feet of one curb, from `start` to `end`, and the lines that cover any of them.
pub data Strip { start: Int, end: Int, lines: List<Int> }

// Cuts a curb wherever the key of a foot's lines changes.
pub fn Trial.strips(self, block: Int, side: Int, key: fn([Int]) -> Text) -> List<Strip> {
  var strips = List<Strip>()
  for foot in 0..@town.blocks[block].length {
    lines = @lines_where(meaning => meaning is :curb(feet) and feet.has((block, side, foot)))
    if strips.last() is some(last) and key(last.lines) == key(lines) {
      joined = Set.of(last.lines + lines).keys().sorted()
      strips[strips.size - 1] = Strip { start: last.start, end: foot + 1, lines: joined }
    } else {
      strips.push(Strip { start: foot, end: foot + 1, lines })
    }
  }

  strips
}

// The status and the schedule of a foot that these lines cover.
pub fn Trial.status(self, lines: [Int]) -> Text {
  match Set.of(lines.map(line => @lines[line - 1].day)).keys() {
    [] => "unscheduled|"
    [day] => "scheduled|{day}"
    else => "conflict|"
  }
}
