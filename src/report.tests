import ./towns

fn report_on(town: Network, list: Str) -> Report { of(town, plan.make(town, list)) }

fn elm_and_ash() -> Network {
  towns.of(["1,Elm St,a,b,500,101,199,100,198", "2,Ash St,b,c,70,,,,"])
}

test "a town that's swept just once has only a summary" {
  list = "Elm, both, whole street, Mon\nAsh, both, whole street, Fri"
  expect report_on(elm_and_ash(), list) == Report {
    text: "Assigned 2 of 2 lines. Curb: 1140 ft scheduled, 0 ft unscheduled, 0 ft in conflict.",
    calls_for_changes: false,
  }
}

test "overlaps and gaps are placed by their cross streets" {
  list = """
    Elm, odd, 101 to 149, Mondays
    Elm, odd, 141 to 159, Fridays
    Elm, odd, 101 to 101, Mon
    """
  expect report_on(elm_and_ash(), list).text == """
    Overlaps (2)
      Elm St segment 1 (node a to Ash St), left (odd) side, 0-10 ft: listed more than once
        line 1: Mondays
        line 3: Mondays
      Elm St segment 1 (node a to Ash St), left (odd) side, 200-250 ft: the schedules conflict
        line 1: Mondays
        line 2: Fridays

    Unswept gaps (3)
      Elm St segment 1 (node a to Ash St), left (odd) side, 300-500 ft
      Elm St segment 1 (node a to Ash St), right (even) side, 0-500 ft
      Ash St, the whole street

    Assigned 3 of 3 lines. Curb: 250 ft scheduled, 840 ft unscheduled, 50 ft in conflict.
    """
}

test "overlaps and refusals call for changes, and gaps don't" {
  line = "Elm, odd, whole street, Mondays\n"
  expect not report_on(elm_and_ash(), line).calls_for_changes
  expect report_on(elm_and_ash(), line + line).calls_for_changes
  expect report_on(elm_and_ash(), "Elm").calls_for_changes
}

fn awkward_town() -> Network {
  towns.of([
    "1,Elm St,a,b,50,1,9,2,8",
    "2,Elm St,b,a,50,9,17,10,18",
    "3,Elm St,c,d,50,21,29,,",
    "4,Elm Ct,a,e,50,,,,",
    "5,Ash St,b,f,50,,,,",
  ])
}

test "each kind of ambiguous line is explained" {
  (line, why) = each(
    ("Elm, odd, whole street", `"Elm" could be Elm St or Elm Ct.`),
    ("Elm St, odd, Elm Ct to Ash", "Two of them are:\n      1 (0-50 ft)\n      2 (0-50 ft)"),
    ("Elm St, odd, 1-11", "Number 9 is on two curbs: Elm St segment 1 (Elm Ct to Ash St) and"),
    ("Ash, odd, whole street", "which side is odd on Ash St segment 5 (Elm St to node f)."),
  )
  text = report_on(awkward_town(), "{line}, Mon").text
  expect text.starts_with("Ambiguous lines, not assigned (1)\n  line 1: {line}, Mon\n")
  expect text.contains(why)
}

test "each other refusal is explained" {
  (line, why) = each(
    ("Elm St, Mon", "Expected a street, a side, a stretch and a schedule"),
    ("Elm St, north, 1-7, Mon", `Can't read "north" as a side.`),
    ("Elm St, odd, uphill, Mon", `Can't read "uphill" as a stretch.`),
    ("Elm St, odd, 1-7, often", `Can't read "often" as one clear schedule.`),
    ("Oak, odd, 1-7, Mon", `The network has no street named "Oak".`),
    ("Elm St, odd, Ash to 99, Mon", "Elm St has no number 99."),
    ("Elm St, odd, Ash to Oak, Mon", `"Oak" isn't a cross street, a landmark or an end of Elm St.`),
    ("Elm St, odd, Ash to 25, Mon", "Elm St doesn't join up between those places."),
    ("Elm St, odd, Ash to Ash, Mon", "That's less than a foot of curb."),
    ("Elm St, odd, 91-99, Mon", "Elm St has none of those numbers."),
  )
  expect report_on(awkward_town(), line).text
    .starts_with("Other lines not assigned (1)\n  line 1: {line}\n    {why}")
}
