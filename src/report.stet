// Tells the supervisor what needs a second look: refused lines, overlaps and unswept gaps.
import ./description { Place, Unreadable }
import ./network { Network, SegmentIndex, Street }
import ./paths { Span }
import ./pieces { Feet, Status }
import ./plan { Curb, Plan, Reason, Refusal }
import ./refusals { Untraced }

// Gaps don't call for changes, since most towns have streets that they don't sweep.
pub data Report { text: Text, calls_for_changes: Bool }

pub fn of(town: Network, sweeping: Plan) -> Report {
  ambiguous = sweeping.refusals.filter(refusal => is_ambiguous(refusal.reason))
  others = sweeping.refusals.filter(refusal => not is_ambiguous(refusal.reason))
  overlaps = sweeping.curbs.flat_map(curb => overlaps_on(town, curb))
  carried = sweeping.carried.map(segment => carried_text(town, segment))
  sections = [
    section("Ambiguous lines, not assigned", ambiguous.map(each => refusal_text(town, each))),
    section("Other lines not assigned", others.map(each => refusal_text(town, each))),
    section("Overlaps", overlaps),
    section("Sides taken from neighboring blocks", carried),
    section("Jogs", town.streets.flat_map(street => jogs_of(town, street))),
    section("Unswept gaps", town.streets.flat_map(street => gaps_on(town, sweeping, street))),
    summary(sweeping),
  ]

  Report {
    text: sections.join(""),
    calls_for_changes: not sweeping.refusals.is_empty() or not overlaps.is_empty(),
  }
}

fn section(title: Str, entries: [Text]) -> Text {
  if entries.is_empty() { return "" }
  "{title} ({entries.size})\n{entries.map(entry => "  {entry}\n").join("")}\n"
}

fn summary(sweeping: Plan) -> Text {
  line_count = sweeping.assigned_count + sweeping.refusals.size
  assigned = sweeping.assigned_count.with_commas()
  scheduled = total_feet(sweeping, status => status is :scheduled(_))
  unscheduled = total_feet(sweeping, status => status is :unscheduled)
  in_conflict = total_feet(sweeping, status => status is :conflict)
  "Assigned {assigned} of {line_count.with_noun("line", "lines")}. "
    + "Curb: {scheduled} ft scheduled, {unscheduled} ft unscheduled, {in_conflict} ft in conflict."
}

fn total_feet(sweeping: Plan, is_counted: fn(Status) -> Bool) -> i128 {
  var total: i128 = 0
  for curb in sweeping.curbs {
    for piece in curb.pieces {
      if is_counted(piece.status) { total += piece.end - piece.start }
    }
  }

  total
}

fn is_ambiguous(reason: Reason) -> Bool {
  :untraced(why) = reason else return false
  match why {
    :several_streets(_, _) | :several_paths(_, _) => true
    :repeated_number(_, _, _) | :unknown_side(_, _) => true
    :end_of_parts(_) | :numbered_streets(_) | :parts_share_number(_, _, _) => true
    :halfway_or_name(_, _) | :either_half => true
    :end_at_loop(_, _) | :name_beyond_break(_, _) => true
    :unknown_street(_) | :unknown_place(_, _) | :no_such_numbers(_) => false
    :no_path(_) | :no_length => false
    :halfway_with_house(also) => also is some(other) and is_ambiguous(:untraced(copy other))
  }
}

fn refusal_text(town: Network, refusal: Refusal) -> Text {
  why = match refusal.reason {
    :unreadable(part) => unreadable_text(part)
    :untraced(problem) => untraced_text(town, problem)
  }

  "line {refusal.line}: {refusal.text}\n    {why}"
}

fn unreadable_text(part: Unreadable) -> Text {
  match part {
    :missing_part => "Expected a street, a side, a stretch and a schedule, with commas between."
    :sides(text) => "Can't read \"{text}\" as a side. Write odd side, even side or both sides."
    :extent(text) => "Can't read \"{text}\" as a stretch. "
      + "Write it like: from First to Third, 101 to 149, or whole street."
    :schedule(text) => "Can't read \"{text}\" as one clear schedule. "
      + "Write it like: second Tuesdays, or Mondays and Thursdays 8am-10am."
    :doubt(:months_on_some_days) =>
      "Only some of the days have months, which may be meant for all. "
        + "Give months on each side of every semicolon, and write January to December for all year."
    :doubt(:leading_zero_before_pm) =>
      "The start has a leading zero, as on a 24-hour clock, but the end says pm. "
        + "Write it like: 6am-10pm, 6pm-10pm or 06:00-22:00."
    :doubt(:stray_weeks) => "There's no telling which day those weeks go with. Put weeks directly "
      + "before their day, like: Tuesdays and 2nd Fridays, or 1st & 3rd Tuesdays and every Friday. "
      + "If they're cross streets, give each stretch its own line."
    :doubt(:comma_after_and) => "A comma after \"and\" may end one list and start another. "
      + "Write weeks like: first, third and fifth Mondays. "
      + "If some are cross streets, give each stretch its own line."
    :doubt(:dots_between_words) => "Those dots may stand for a range. "
      + "Write it like: Mon-Fri, Mon and Fri, or 1st, 2nd and 3rd Mon."
  }
}

fn untraced_text(town: Network, problem: Untraced) -> Text {
  match problem {
    :unknown_street(name) => "The network has no street named \"{name}\"."
    :several_streets(name, streets) =>
      "\"{name}\" could be {streets.map(street => town.streets[street].name).join(" or ")}."
    :unknown_place(street, :house(number)) => "{town.streets[street].name} has no number {number}."
    :unknown_place(street, :named(name)) =>
      "\"{name}\" isn't a cross street, a landmark or an end of {town.streets[street].name}."
    :no_path(street) => "{town.streets[street].name} doesn't join up between those places. "
      + "If it jogs there, give --jog a length that takes in the jog."
    :several_paths(first, second) => "More than one path fits. Two of them are:"
      + "\n      {path_text(town, first)}\n      {path_text(town, second)}"
    :no_length => "That's less than a foot of curb."
    :no_such_numbers(street) => "{town.streets[street].name} has none of those numbers."
    :repeated_number(number, first, second) => "Number {number} is on two curbs: "
      + "{segment_text(town, first)} and {segment_text(town, second)}."
    :unknown_side(segment, parity) =>
      "The address ranges don't show which side is {parity.name} on {segment_text(town, segment)}."
    :end_of_parts(street) =>
      "{town.streets[street].name} jogs or has a break, and \"the end\" could be there or beyond. "
        + "Name a cross street, a landmark or the dead end, or write a range of house numbers. "
        + "If it only jogs, give --jog a length that takes in its jogs."
    :end_at_loop(street, name) =>
      "{town.streets[street].name} has a loop or a turning circle, and \"{name}\" could be there. "
        + "Write whole street or a range of house numbers, or add a landmark with another name."
    :name_beyond_break(street, name) =>
      "\"{name}\" fits places on both sides of a jog or a break in {town.streets[street].name}. "
        + "Write a cross street's name in full, or add a landmark with another name."
    :numbered_streets(streets) =>
      "That could mean {streets.map(street => town.streets[street].name).join(" and ")}. "
        + "Write a cross street's name in full, or put # before a house number."
    :parts_share_number(number, first, second) => "This may be two streets, since number {number} "
      + "is on {segment_text(town, first)} and on {segment_text(town, second)}, which don't join "
      + "up. Write each part that you mean as from A to B, with its cross streets or landmarks."
    :halfway_or_name(short, long) =>
      "That could go all the way from \"{long}\", or halfway from \"{short}\". "
        + "Write a cross street's name in full, or add a landmark with another name."
    :either_half => "That stretch could start at either end, so there's no telling which half. "
      + "Add a landmark for the end that you mean."
    :halfway_with_house(also) => (also.map(other => "{untraced_text(town, other)}\n    ") else "")
      + "A halfway line can't have a house number at either end. "
      + "Write a range of numbers, like 101 to 149."
  }
}

fn path_text(town: Network, path: [Span]) -> Text {
  path.map(span => "{town.segments[span.segment].id} ({span.start}-{span.end} ft)").join(", ")
}

fn segment_text(town: Network, segment: SegmentIndex) -> Text {
  block = town.segments[segment]
  from = node_text(town, block.start_node, block.street)
  to = node_text(town, block.end_node, block.street)
  "{block.street} segment {block.id} ({from} to {to})"
}

// Names a node by a cross street, if it has one.
fn node_text(town: Network, node: Str, street_name: Str) -> Text {
  own = town.streets_named(street_name)
  crossing = town.streets_at(node).first_where(street => not own.has(street))
  if crossing is some(street) { town.streets[street].name } else { "node {node}" }
}

fn curb_text(town: Network, curb: Curb, start: Feet, end: Feet) -> Text {
  parity = town.parity_on(curb.segment, curb.side).map(each => " ({each.name})") else ""
  "{segment_text(town, curb.segment)}, {curb.side.name}{parity} side, {start}-{end} ft"
}

fn overlaps_on(town: Network, curb: Curb) -> List<Text> {
  pieces.overlaps(town.segments[curb.segment].length, curb.covers).map(overlap => {
    verdict = if overlap.is_conflict { "the schedules conflict" } else { "listed more than once" }
    lines = overlap.covers.map(cover => "\n    line {cover.line}: {cover.schedule}")
    "{curb_text(town, curb, overlap.start, overlap.end)}: {verdict}{lines.join("")}"
  })
}

fn carried_text(town: Network, segment: SegmentIndex) -> Text {
  odd = town.side_with(segment, :odd) else panic("a line swept its odd or even side")
  "{segment_text(town, segment)}: the {odd.name} side is odd"
}

fn jogs_of(town: Network, street: Street) -> List<Text> {
  street.jogs.map(jog => {
    "{segment_text(town, jog)}, {town.segments[jog].length} ft: {street.name} jogs here"
  })
}

// A street with nothing on it takes one entry, so that it doesn't bury the gaps between lines.
fn gaps_on(town: Network, sweeping: Plan, street: Street) -> List<Text> {
  curbs = street.segments.flat_map(segment => sweeping.curbs_of(segment))
  if curbs.all(curb => curb.covers.is_empty()) { return ["{street.name}, the whole street"] }
  curbs.flat_map(curb => {
    gaps = curb.pieces.filter(piece => piece.status is :unscheduled)
    gaps.map(gap => curb_text(town, curb, gap.start, gap.end))
  })
}
