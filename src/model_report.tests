// Works out a trial's whole report from the model's feet. It shares no code with the program.
import ./model { Strip, Trial }

// Returns the report, without the reason under each refused line, and whether it calls for changes.
pub fn of(trial: Trial) -> (Text, Bool) {
  everywhere = trial.headed_strips(List.filled_by(trial.town.blocks.size, i => i))
  overlaps = everywhere.filter(((_, strip)) => strip.lines.size > 1).map(((heading, strip)) => {
    is_conflict = trial.status(strip.lines).starts_with("conflict")
    "{heading}: {if is_conflict { "the schedules conflict" } else { "listed more than once" }}"
      + strip.lines.map(line => "\n    line {line}: {trial.lines[line - 1].day}").join("")
  })

  var gaps = List<Text>()
  for street in Set.of(trial.town.blocks.map(block => block.street)) {
    strips = trial.headed_strips(trial.town.blocks_of([street]))
    bare = strips.filter(((_, strip)) => strip.lines.is_empty()).map(((heading, _)) => heading)
    gaps.append(if bare.size == strips.size { ["{street}, the whole street"] } else { bare })
  }

  feet = ["scheduled", "unscheduled", "conflict"].map(status => {
    matching = everywhere.filter(((_, strip)) => trial.status(strip.lines).starts_with(status))
    matching.sum(((_, strip)) => strip.end - strip.start)
  })

  ambiguous = trial.quoted(trial.lines_where(meaning => meaning is :ambiguous))
  others = trial.quoted(trial.lines_where(meaning => meaning is :nothing))
  assigned = trial.meanings.count(meaning => meaning is :curb(_))
  total = assigned + ambiguous.size + others.size
  summary = "Assigned {assigned} of {total} {if total == 1 { "line" } else { "lines" }}. "
    + "Curb: {feet[0]} ft scheduled, {feet[1]} ft unscheduled, {feet[2]} ft in conflict."
  lines = listed_under("Ambiguous lines, not assigned", ambiguous)
    + listed_under("Other lines not assigned", others)
    + listed_under("Overlaps", overlaps)
    + listed_under("Sides taken from neighboring blocks", trial.carried())
    + listed_under("Jogs", trial.jogs())
    + listed_under("Unswept gaps", gaps)
    + [summary]
  (lines.join("\n"), assigned < total or overlaps.size > 0)
}

fn listed_under(title: Str, entries: [Text]) -> List<Text> {
  if entries.is_empty() { return [] }
  ["{title} ({entries.size})"] + entries.map(entry => "  {entry}") + [""]
}

fn Trial.quoted(self, lines: [Int]) -> List<Text> {
  lines.map(line => "line {line}: {@lines[line - 1].text()}")
}

fn Trial.carried(self) -> List<Text> {
  var entries = List<Text>()
  for i, block in @town.blocks {
    lines = @lines_where(meaning => meaning is :curb(feet) and feet.any(foot => foot.0 == i))
    if block.is_bare() and lines.any(line => @lines[line - 1].remainder is not none) {
      side = if @town.parity(i, 0) == "odd" { "left" } else { "right" }
      entries.push("{@block_name(i)}: the {side} side is odd")
    }
  }

  entries
}

fn Trial.jogs(self) -> List<Text> {
  Set.of(@town.blocks.map(block => block.street)).keys().flat_map(street => {
    @town.jogs_of(street).map(i => {
      "{@block_name(i)}, {@town.blocks[i].length} ft: {street} jogs here"
    })
  })
}

// Each stretch of these blocks' curbs that has the same lines throughout, with its heading.
fn Trial.headed_strips(self, blocks: [Int]) -> List<(Text, Strip)> {
  var found = List<(Text, Strip)>()
  for block in blocks {
    for side in 0..2 {
      for strip in @strips(block, side, lines => "{lines}") {
        found.push((@heading(block, side, strip), strip))
      }
    }
  }

  found
}

fn Trial.heading(self, block: Int, side: Int, strip: Strip) -> Text {
  parity = @town.parity(block, side).map(name => " ({name})") else ""
  "{@block_name(block)}, {["left", "right"][side]}{parity} side, {strip.start}-{strip.end} ft"
}

fn Trial.block_name(self, block: Int) -> Text {
  own = @town.blocks[block]
  ends = [own.from, own.to].map(node => {
    crossing = @town.blocks.first_where(other => {
      other.street != own.street and (other.from == node or other.to == node)
    })

    crossing?.street else "node {node}"
  })

  "{own.street} segment {block} ({ends[0]} to {ends[1]})"
}
