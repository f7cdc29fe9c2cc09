import random
import ./drawing
import ./model { Trial }
import ./model_report
import ./towns

fn report_on(town: Network, list: Str) -> Report { of(town, plan.make(town, list)) }

fn elm_and_ash() -> Network {
  towns.of(["1,Elm St,a,b,500,101,199,100,198", "2,Ash St,b,c,70,,,,"])
}

test "a town that's swept just once has only a summary" {
  list = "Elm, both, whole street, Mon\nAsh, both, whole street, Fri"
  expect report_on(elm_and_ash(), list) == Report {
    text: "Assigned 2 of 2 lines. Curb: 1140 ft scheduled, 0 ft unscheduled, 0 ft in conflict.",
    calls_for_changes: false,
  }
}

test "overlaps and gaps are placed by their cross streets" {
  list = """
    Elm, odd, 101 to 149, Mondays
    Elm, odd, 141 to 159, Fridays
    Elm, odd, 101 to 101, Mon
    """
  expect report_on(elm_and_ash(), list).text == """
    Overlaps (2)
      Elm St segment 1 (node a to Ash St), left (odd) side, 0-10 ft: listed more than once
        line 1: Mondays
        line 3: Mondays
      Elm St segment 1 (node a to Ash St), left (odd) side, 200-250 ft: the schedules conflict
        line 1: Mondays
        line 2: Fridays

    Unswept gaps (3)
      Elm St segment 1 (node a to Ash St), left (odd) side, 300-500 ft
      Elm St segment 1 (node a to Ash St), right (even) side, 0-500 ft
      Ash St, the whole street

    Assigned 3 of 3 lines. Curb: 250 ft scheduled, 840 ft unscheduled, 50 ft in conflict.
    """
}

test "overlaps and refusals call for changes, and gaps don't" {
  line = "Elm, odd, whole street, Mondays\n"
  expect not report_on(elm_and_ash(), line).calls_for_changes
  expect report_on(elm_and_ash(), line + line).calls_for_changes
  expect report_on(elm_and_ash(), "Elm").calls_for_changes
}

test "a carried side is listed once, and only if an odd or even line sweeps its block" {
  town =
    towns.of(["1,Elm St,a,b,50,1,9,,", "2,Elm St,c,b,50,,,,", "3,Elm St,c,d,50,,,,"], ["gate,3,0"])
  list = """
    Elm, odd, 1 to the gate, Mondays
    Elm, even, 1 to the gate, Fridays
    Elm, both, whole street, Fridays
    """
  expect report_on(town, list).text.contains("""
        line 3: Fridays

    Sides taken from neighboring blocks (1)
      Elm St segment 2 (node c to node b): the right side is odd

    Assigned 3 of 3 lines.
    """)
}

fn awkward_town() -> Network {
  towns.of([
    "1,Elm St,a,b,50,1,9,2,8",
    "2,Elm St,b,a,50,9,17,10,18",
    "3,Elm St,c,d,50,21,29,,",
    "4,Elm Ct,a,e,50,,,,",
    "5,Ash St,b,f,50,,,,",
    "6,W 4th St,d,g,50,,,,",
  ])
}

test "each kind of ambiguous line is explained" {
  (line, why) = each(
    ("Elm, odd, whole street", `"Elm" could be Elm St or Elm Ct.`),
    ("Elm St, odd, Elm Ct to Ash", "Two of them are:\n      1 (0-50 ft)\n      2 (0-50 ft)"),
    ("Elm St, odd, 1-11", "Number 9 is on two curbs: Elm St segment 1 (Elm Ct to Ash St) and"),
    ("Elm St, odd, Ash to the end", "or beyond. Name a cross street, a landmark or the dead end"),
    ("Elm St, odd, 4 to Ash", "could mean W 4th St. Write a cross street's name in full, or put #"),
    ("Ash, odd, whole street", "which side is odd on Ash St segment 5 (Elm St to node f)."),
  )
  text = report_on(awkward_town(), "{line}, Mon").text
  expect text.starts_with("Ambiguous lines, not assigned (1)\n  line 1: {line}, Mon\n")
  expect text.contains(why)
}

test "two streets with one name are explained by a number that they share" {
  town = towns.of(["1,Elm St,a,b,50,1,9,2,8", "2,Elm St,c,d,50,11,19,6,18"])
  text = report_on(town, "Elm, odd, whole street, Mon").text
  expect text.starts_with("Ambiguous lines, not assigned (1)\n")
  expect text.contains("number 6 is on Elm St segment 1 (node a to node b) and on Elm St segment 2")
  expect text.contains("Write each part that you mean as from A to B")
}

test "an end that may be at a turning circle is explained, even if a landmark has its name" {
  end = each("the end", "Dead End")
  town = towns.of(["1,Elm St,a,b,50,1,9,,", "2,Elm St,b,b,50,,,,"], ["the end,2,9", "dead end,2,9"])
  text = report_on(town, "Elm, odd, 5 to {end}, Mon").text
  expect text.starts_with("Ambiguous lines, not assigned (1)\n")
  expect text.contains("Elm St has a loop or a turning circle, and \"{end}\" could be there.")
  expect text.contains("Write whole street or a range of house numbers, or add a landmark")
}

test "a name that also fits a place beyond a break is explained" {
  town = towns.of(["1,Elm St,a,b,50,1,9,,", "2,Elm St,c,d,50,,,,"], ["gate,1,9", "gate,2,9"])
  text = report_on(town, "Elm, odd, 5 to the gate, Mon").text
  expect text.starts_with("Ambiguous lines, not assigned (1)\n")
  expect text.contains(`"the gate" fits places on both sides of a jog or a break in Elm St. Write`)
}

test "each other refusal is explained" {
  (line, why) = each(
    ("Elm St, Mon", "Expected a street, a side, a stretch and a schedule"),
    ("Elm St, north, 1-7, Mon", `Can't read "north" as a side.`),
    ("Elm St, odd, uphill, Mon", `Can't read "uphill" as a stretch.`),
    ("Elm St, odd, 1-7, often", `Can't read "often" as one clear schedule.`),
    ("Elm St, odd, 1-7, Mon; Thu, May", "Only some of the days have months"),
    ("Elm St, odd, 1-7, Mon 06-10pm", "The start has a leading zero, as on a 24-hour clock"),
    ("Elm St, odd, 1-7, Tue 2nd Fri", "There's no telling which day those weeks go with."),
    ("Elm St, odd, 1-7, Tue, 2nd, Fri", "There's no telling which day those weeks go with."),
    ("Elm St, odd, 1-7, 3rd & 4th, last Fri", `A comma after "and" may end one list`),
    ("Elm St, odd, 1-7, Mon...Fri", "Those dots may stand for a range."),
    ("Oak, odd, 1-7, Mon", `The network has no street named "Oak".`),
    ("Elm St, odd, Ash to 99, Mon", "Elm St has no number 99."),
    ("Elm St, odd, Ash to Oak, Mon", `"Oak" isn't a cross street, a landmark or an end of Elm St.`),
    (
      "Elm St, odd, Ash to 25, Mon",
      "Elm St doesn't join up between those places. If it jogs there, give --jog",
    ),
    ("Elm St, odd, Ash to Ash, Mon", "That's less than a foot of curb."),
    ("Elm St, odd, 91-99, Mon", "Elm St has none of those numbers."),
  )
  expect report_on(awkward_town(), line).text
    .starts_with("Other lines not assigned (1)\n  line 1: {line}\n    {why}")
}

test "the two ways that only a halfway line can be ambiguous are explained" {
  town = towns.of(["1,Elm St,a,b,50,1,9,,", "2,Ash St,a,b,9,,,,"], ["old,1,5", "old halfway,1,9"])
  (stretch, why) = each(
    ("Ash halfway to Ash", "could start at either end, so there's no telling which half."),
    ("Old Halfway to Ash", `could go all the way from "Old Halfway", or halfway from "Old".`),
  )
  text = report_on(town, "Elm, odd, {stretch}, Mon").text
  expect text.starts_with("Ambiguous lines, not assigned (1)\n") and text.contains(why)
}

// The section that a line is refused in and the reason, or nothing if it's assigned.
fn refusal_of(stretch: Str) -> List<Text> {
  found = report_on(awkward_town(), "Elm St, both, {stretch}, Mon")
  if not found.calls_for_changes { return [] }
  lines = found.text.cut_text("\n\n").0.lines()
  lines.filter(line => not line.starts_with("  line 1")).map(line => "{line}")
}

test "a halfway line is refused as its whole stretch is, and a house number adds advice" {
  advice = "    A halfway line can't have a house number at either end. "
    + "Write a range of numbers, like 101 to 149."
  houses: List<Text> = ["4", "#4", "1", "11", "25", "99"]
  ends = houses + ["Elm Ct", "Ash", "W 4th", "Oak", "the end"]
  (from, to) = (ends[each(0..ends.size)], ends[each(0..ends.size)])
  var expected = refusal_of("from {from} to {to}")
  if houses.has(from) or houses.has(to) {
    if expected.is_empty() { expected.push("Other lines not assigned (1)") }
    expected.push(advice)
  }

  expect refusal_of("from {from} halfway to {to}") == expected
}

test "unsettled sides aren't held against a halfway line with a house number" {
  town = towns.of(["1,Elm St,a,b,50,1,10,,"])
  expect report_on(town, "Elm, odd, 1 halfway to 9, Mon").text.starts_with("Other lines")
}

fn check_drawn_report(seed: Int) -> Text {
  var rng = random.new(seed)
  check_report(drawing.draw_trial(edit rng))
}

// Compares all but the reasons for refusals, which the tests above cover. It returns the report.
fn check_report(trial: Trial) -> Text {
  found = report_on(towns.from_model(trial.town), trial.lines.map(line => line.text()).join("\n"))
  kept =
    found.text.lines().filter(line => not line.starts_with("    ") or line.starts_with("    line "))
  expect (kept.join("\n"), found.calls_for_changes) == model_report.of(trial)
  found.text
}

test "the report has each refused line, overlap and unswept foot, and no others" (seed: Int) {
  _ = check_drawn_report(seed)
}

test "the drawn reports have plenty of each kind of entry" {
  reports = List.filled_by(300, seed => check_drawn_report(seed))
  kinds = [
    "could be",
    "More than one path",
    "on two curbs",
    "which side is",
    "jogs or has a break",
    "turning circle",
    "put # before",
    "Can't read",
    "has no number",
    "isn't a cross street",
    "doesn't join up",
    "less than a foot",
    "none of those numbers",
    "schedules conflict",
    "more than once",
    "the whole street",
  ]
  for kind in kinds { expect reports.count(text => text.contains(kind)) >= 3 }
}

test "the report has each block that's swept by a carried side, and no others" {
  var rng = random.new(1)
  reports = List.filled_by(500, _ => check_report(drawing.draw_bare_trial(edit rng)))
  expect reports.count(text => text.contains("Sides taken")) >= 30
}

test "the report has every jog, crossed or not" (seed: Int) {
  var rng = random.new(seed)
  _ = check_report(drawing.draw_jogging_trial(edit rng))
}

test "the report on halfway lines has just the sides that their halves carry" (seed: Int) {
  var rng = random.new(seed)
  for trial in drawing.draw_halfway_trials(edit rng) { _ = check_report(trial) }
}
