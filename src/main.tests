// These tests run the real main on a simulated machine.
import server/scenarios { CommandResult, check_all_or_nothing, read_file, run_command, write_file }
import ./towns

const spec_line = "Elm Street, odd side, from First to the bridge, second Tuesdays\n"
const command = "streets.csv list.txt --landmarks landmarks.csv"
const records_header = "segment,street,side,parity,from_ft,to_ft,status,schedule,lines\n"

fn with_tool(scene: fn()) {
  files = [
    ("streets.csv", towns.example_streets),
    ("landmarks.csv", towns.example_landmarks),
    ("list.txt", spec_line),
    ("curbs.csv", "last year's records\n"),
  ]
  scenarios.run(main, autostart: false, files: files.map(x => (x.0, x.1.bytes)), scene)
}

fn refused(message: Str) -> CommandResult {
  CommandResult { exit_code: 2, stderr: "curbs: {message}\n" }
}

// Runs the tool, and checks all of its records and its exit code. The tables are given without
// their headers, and `records` may leave out unswept blocks, as `with_unswept_blocks` says. The
// report has to start with `opening`, which has at least its whole first line, and to have each
// phrase of `mentions` that many times.
fn expect_run(
  streets: Str,
  list: Str,
  records: Str,
  exit_code: Int,
  opening: Str,
  mentions: [(Str, Int)] = [],
  landmarks: Str? = none,
  jog: Int? = none,
) {
  with_tool(() => {
    write_file("streets.csv", towns.header + streets)
    write_file("list.txt", list)
    var arguments = "streets.csv list.txt"
    if landmarks is some(rows) {
      write_file("landmarks.csv", "name,segment,offset_ft\n{rows}")
      arguments += " --landmarks landmarks.csv"
    }

    if jog is some(feet) { arguments += " --jog {feet}" }
    ran = run_command(arguments)
    expect ran.stdout == records_header + with_unswept_blocks(streets, records)
    expect ran.exit_code == exit_code
    expect ran.stderr.starts_with(opening) and ran.stderr.lines()[0] == opening.lines()[0]
    for (phrase, count) in mentions { expect (phrase, ran.stderr.count(phrase)) == (phrase, count) }
  })
}

// Puts in the rows of each block that `records` leaves out. Such a block has no odd or even side,
// and both of its curbs are unscheduled from end to end, as those of most cross streets are.
fn with_unswept_blocks(streets: Str, records: Str) -> Text {
  given = records.lines()
  var rows = "", next = 0
  for block in streets.lines() {
    [id, street, _, _, length, ..] = block.split(',').list() else panic("a block has nine cells")
    first = next
    while given.get(next) is some(row) and row.starts_with("{id},") {
      rows += "{row}\n"
      next += 1
    }

    if next > first { continue }
    for side in ["left", "right"] { rows += "{id},{street},{side},,0,{length},unscheduled,,\n" }
  }

  expect next == given.size
  rows
}

// The command: its options, its files and its exit codes.

test "the spec's example" with scenarios {
  with_tool(() => {
    ran = run_command(command)
    expect ran.exit_code == 0
    expect ran.stdout.lines()[1..6] == [
      "E1,Elm St,left,odd,0,500,scheduled,second Tuesdays,1",
      "E1,Elm St,right,even,0,500,unscheduled,,",
      "E2,Elm St,left,even,0,400,unscheduled,,",
      "E2,Elm St,right,odd,0,150,unscheduled,,",
      "E2,Elm St,right,odd,150,400,scheduled,second Tuesdays,1",
    ]
    expect ran.stderr.ends_with("750 ft scheduled, 6350 ft unscheduled, 0 ft in conflict.\n")

    expect run_command("{command} --out curbs.csv") == CommandResult { stderr: ran.stderr }
    expect read_file("curbs.csv") == ran.stdout
  })
}

const readme: Str = embed "../README.md"
const example_list: Str = embed "../example/list.txt"

fn is_shown_in_readme(text: Str) -> Bool {
  indented = text.lines().map(line => if line.is_empty() { "\n" } else { "    {line}\n" })
  readme.contains("\n\n{indented.join("")}\n")
}

test "README.md's example runs as shown, and its two changes mend the list" with scenarios {
  with_tool(() => {
    write_file("list.txt", example_list)
    ran = run_command(command)
    expect ran.exit_code == 1 and is_shown_in_readme(example_list)
    expect is_shown_in_readme(ran.stdout) and is_shown_in_readme(ran.stderr)

    mended = example_list.replace("from First to Second", "1 to 50").replace("from 140", "from 150")
    expect is_shown_in_readme(mended.lines()[4]) and is_shown_in_readme(mended.lines()[6])
    write_file("list.txt", mended)
    expect run_command(command).exit_code == 0
  })
}

test "columns may come in any order, with quotes, extras and CR LF endings" with scenarios {
  with_tool(() => {
    columns =
      "street,ward,length_ft,segment,to_node,from_node,right_from,right_to,left_from,left_to"
    write_file("streets.csv", "{columns}\r\n\"King, Jr. Blvd\",3,250,K1,b,a,2,48,0,0\r\n")
    line = "King Jr Boulevard, odd side, whole street, last Fridays"
    write_file("list.txt", "# Ward 3\r\n\r\n{line}\r\n")
    ran = run_command("streets.csv list.txt")
    expect ran.stdout.lines()[1..] == [
      `K1,"King, Jr. Blvd",left,odd,0,250,scheduled,last Fridays,3`,
      `K1,"King, Jr. Blvd",right,even,0,250,unscheduled,,`,
    ]
    expect ran.exit_code == 0 and ran.stderr.starts_with("Unswept gaps (1)\n")
  })
}

test "the records are still written when a line is refused" with scenarios {
  with_tool(() => {
    clean = run_command(command)
    write_file("list.txt", spec_line + "Oak, odd, First to Second, Mondays\n")
    ran = run_command(command)
    expect ran.exit_code == 1 and ran.stdout == clean.stdout
    expect ran.stderr.starts_with("Ambiguous lines, not assigned (1)\n  line 2: Oak")
  })
}

test "the report passes none of the list's control characters to the terminal" with scenarios {
  with_tool(() => {
    write_file("list.txt", "Elm\u{1b}[2J\tSt\n")
    expect run_command(command).stderr.contains("line 1: Elm\u{fffd}[2J\tSt\n")
  })
}

test "--jog takes a whole number of feet, and nothing else" with scenarios {
  with_tool(() => {
    streets = "E1,Elm St,1,2,400,,,,\nE2,Elm St,4,3,300,,,,\nS1,2nd Ave,2,3,1,,,,"
    write_file("streets.csv", towns.header + streets)
    write_file("list.txt", "")
    listed = "Jogs (1)\n  2nd Ave segment S1 (Elm St to Elm St), 1 ft: Elm St jogs here\n"
    for (option, is_jog) in [
      ("", false),
      ("--jog 0", false),
      ("--jog 1", true),
      ("--jog 99999999999999999999", true),
    ] {
      ran = run_command("streets.csv list.txt {option}")
      expect ran.exit_code == 0 and ran.stderr.starts_with(listed) == is_jog
    }

    for option in ["--jog 60.5", "--jog -1", "--jog 60ft", "--jog 1e2", "--jog=", "--jog"] {
      ran = run_command("streets.csv list.txt {option}")
      expect ran.exit_code == 2 and ran.stdout == "" and ran.stderr.contains("--jog")
    }
  })
}

test "bad input leaves the old records alone" with scenarios {
  with_tool(() => {
    expect run_command("x list.txt -o curbs.csv") == refused("x: no such file or folder")
    expect run_command("list.txt streets.csv -o curbs.csv")
      == refused("list.txt: line 1: there's no column named segment")
    write_file("list.txt", [u8(0xff)])
    expect run_command("{command} -o curbs.csv") == refused("list.txt: isn't UTF-8 text")
    write_file("landmarks.csv", "name,segment,offset_ft\ngate,Z9,0\n")
    expect run_command("{command} -o curbs.csv")
      == refused("landmarks.csv: line 2: the network has no segment Z9")
    expect read_file("curbs.csv") == "last year's records\n"
  })
}

test "a segment that's listed twice is bad input" with scenarios {
  with_tool(() => {
    streets = "E1,Elm St,a,b,400,101,199,100,198\nE1,Elm St,b,c,300,201,299,200,298\n"
    write_file("streets.csv", towns.header + streets)
    expect run_command("streets.csv list.txt")
      == refused("streets.csv: line 3: segment E1 is listed twice")
  })
}

test "the records never overwrite an input" with scenarios {
  input = each("streets.csv", "list.txt", "landmarks.csv")
  with_tool(() => {
    expect run_command("{command} -o ./{input}") == refused("--out would overwrite {input}")
  })
}

test "records that can't be written have their own exit code" with scenarios {
  with_tool(() => {
    expect run_command("{command} -o nowhere/curbs.csv").exit_code == 3
  })
}

test "whatever fails, the records are the old ones or the new ones" with scenarios {
  with_tool(() => check_all_or_nothing("{command} -o curbs.csv"))
}

test "a reader that goes away ends the tool with 141" with scenarios {
  with_tool(() => {
    process = scenarios.start_command(command)
    process.close_output()
    expect process.wait_for_exit(1m) == 141
  })
}

// Schedules.

test "overlapping lines conflict only if their schedules differ" with scenarios {
  streets = """
    E1,Elm St,a,b,400,101,199,100,198
    """
  list = """
    Elm, odd, 101 to 149, Mondays
    Elm, odd, 141 to 199, Fridays
    Elm, even, 100 to 158, Mon; Thu
    Elm, even, 150 to 178, Thursdays and Mondays
    """
  records = """
    E1,Elm St,left,odd,0,160,scheduled,Mondays,1
    E1,Elm St,left,odd,160,200,conflict,,1 2
    E1,Elm St,left,odd,200,400,scheduled,Fridays,2
    E1,Elm St,right,even,0,320,scheduled,Mondays and Thursdays,3 4
    E1,Elm St,right,even,320,400,unscheduled,,
    """
  expect_run(streets, list, records, exit_code: 1, opening: "Overlaps (2)")
}

test "commas part days and weeks, and a dot ends an abbreviation" with scenarios {
  streets = """
    E1,Elm St,a,b,400,101,199,100,198
    """
  list = """
    Elm, odd, 101 to 149, 2nd, last Fri
    Elm, odd, 151 to 199, Mon, last Fri
    Elm, even, 100 to 148, Tue, 2nd Fri
    Elm, even, 150 to 198, Wed. 10 p.m.-2a.m., Apr.-Nov.
    Elm, both, whole street, second last Friday
    Elm, both, whole street, every second Tuesday
    """
  records = """
    E1,Elm St,left,odd,0,200,scheduled,second and last Fridays,1
    E1,Elm St,left,odd,200,400,scheduled,Mondays and last Fridays,2
    E1,Elm St,right,even,0,200,scheduled,Tuesdays and second Fridays,3
    E1,Elm St,right,even,200,400,scheduled,"Wednesdays, 22:00-02:00, April to November",4
    """
  expect_run(streets, list, records, exit_code: 1, opening: "Other lines not assigned (2)")
}

test "months on only some days are refused" with scenarios {
  streets = """
    E1,Elm St,1,2,400,101,199,100,198
    """
  list = """
    Elm Street, odd side, 101 to 149, Mon 8-10am; Thu 1-3pm, April to November
    Elm Street, odd side, 151 to 199, Thu 1-3pm, April to November; Mon 8-10am
    Elm Street, even side, 100 to 148, Mon 8-10am, January to December; Thu 1-3pm, April to November
    Elm Street, even side, 150 to 198, Mon; Thu 1-3pm
    """
  records = """
    E1,Elm St,left,odd,0,400,unscheduled,,
    E1,Elm St,right,even,0,200,scheduled,"Mondays, 08:00-10:00, January to December; Thursdays, 13:00-15:00, April to November",3
    E1,Elm St,right,even,200,400,scheduled,"Mondays; Thursdays, 13:00-15:00",4
    """
  expect_run(streets, list, records, exit_code: 1, opening: "Other lines not assigned (2)")
}

test "a 24-hour start with a pm end is refused" with scenarios {
  streets = """
    E1,Elm St,1,2,400,101,199,100,198
    """
  list = """
    Elm Street, odd side, 101 to 149, Mon 06:00-10pm
    Elm Street, odd side, 151 to 199, Mon 01:00-03:00pm
    Elm Street, even side, 100 to 148, Mon 6:00-10pm
    Elm Street, even side, 150 to 198, Mon 06:00-10am
    """
  records = """
    E1,Elm St,left,odd,0,400,unscheduled,,
    E1,Elm St,right,even,0,200,scheduled,"Mondays, 18:00-22:00",3
    E1,Elm St,right,even,200,400,scheduled,"Mondays, 06:00-10:00",4
    """
  expect_run(streets, list, records, exit_code: 1, opening: "Other lines not assigned (2)")
}

test "weeks that come after their day are refused" with scenarios {
  streets = """
    E1,Elm St,a,b,400,101,199,100,198
    """
  list = """
    Elm Street, odd side, whole street, Tuesdays, first and third, and Fridays
    Elm Street, odd side, whole street, Tuesdays 1st & 3rd, Fridays
    Elm Street, odd side, whole street, Tue 2nd and Fri 8-10am
    Elm Street, odd side, whole street, Tue 2nd Fri
    Elm Street, even side, 100 to 148, Tuesdays and 1st & 3rd Fridays
    Elm Street, even side, 150 to 198, 1st Mon 3rd Thu
    """
  records = """
    E1,Elm St,left,odd,0,400,unscheduled,,
    E1,Elm St,right,even,0,200,scheduled,Tuesdays and first and third Fridays,5
    E1,Elm St,right,even,200,400,scheduled,first Mondays and third Thursdays,6
    """
  expect_run(streets, list, records, exit_code: 1, opening: "Other lines not assigned (4)")
}

test "cross streets after a comma aren't taken for weeks" with scenarios {
  streets = """
    E1,Elm St,a,b,400,101,199,100,198
    E2,Elm St,b,c,400,201,299,200,298
    E3,Elm St,c,d,400,301,399,300,398
    A1,First Ave,a,w,100,,,,
    A2,Second Ave,b,x,100,,,,
    A3,Third Ave,c,y,100,,,,
    A4,Fourth Ave,d,z,100,,,,
    """
  list = """
    Elm Street, odd side, between First and Second, Third and Fourth, Mondays
    Elm Street, odd side, between First and Second, Third and Fourth, second Tuesdays
    Elm Street, even side, between First and Second, third and fourth Mondays
    Elm Street, even side, between Third and Fourth, first, third, and fifth Mondays
    """
  records = """
    E1,Elm St,left,odd,0,400,unscheduled,,
    E1,Elm St,right,even,0,400,scheduled,third and fourth Mondays,3
    E2,Elm St,left,odd,0,400,unscheduled,,
    E2,Elm St,right,even,0,400,unscheduled,,
    E3,Elm St,left,odd,0,400,unscheduled,,
    E3,Elm St,right,even,0,400,scheduled,"first, third and fifth Mondays",4
    """
  expect_run(streets, list, records, exit_code: 1, opening: "Other lines not assigned (2)")
}

test "a range that's written with dots is refused" with scenarios {
  streets = """
    E1,Elm St,a,b,400,101,199,100,198
    """
  list = """
    Elm Street, odd side, whole street, Mon...Fri
    Elm Street, odd side, whole street, Mon..Fri
    Elm Street, odd side, whole street, Mon. . .Fri
    Elm Street, odd side, whole street, 1st..3rd Mon
    Elm Street, even side, 100 to 148, Mon. Fri.
    Elm Street, even side, 150 to 198, Mon.-Fri.
    """
  records = """
    E1,Elm St,left,odd,0,400,unscheduled,,
    E1,Elm St,right,even,0,200,scheduled,Mondays and Fridays,5
    E1,Elm St,right,even,200,400,scheduled,"Mondays, Tuesdays, Wednesdays, Thursdays and Fridays",6
    """
  expect_run(streets, list, records, exit_code: 1, opening: "Other lines not assigned (4)")
}

// House numbers.

test "a range sweeps in front of its houses, unless it may be cut short" with scenarios {
  streets = """
    E1,Elm St,a,b,400,101,199,100,198
    E2,Elm St,c,b,100,204,200,205,201
    E3,Elm St,c,d,300,301,399,,
    """
  list = """
    Elm, even, the 100 block, Tuesdays
    Elm, odd, 201 to 201, Mondays
    Elm, both sides, the 300 block, Fridays
    Elm, odd, 101-49, Wednesdays
    """
  records = """
    E1,Elm St,left,odd,0,400,unscheduled,,
    E1,Elm St,right,even,0,400,scheduled,Tuesdays,1
    E2,Elm St,left,even,0,100,unscheduled,,
    E2,Elm St,right,odd,0,67,unscheduled,,
    E2,Elm St,right,odd,67,100,scheduled,Mondays,2
    E3,Elm St,left,odd,0,300,scheduled,Fridays,3
    E3,Elm St,right,even,0,300,unscheduled,,
    """
  expect_run(streets, list, records, exit_code: 1, opening: "Other lines not assigned (1)")
}

test "numbers that may be cross streets are refused" with scenarios {
  streets = """
    E1,Elm St,1,2,500,1,9,2,10
    E2,Elm St,2,3,400,11,49,12,50
    A5,5 Ave,2,4,200,,,,
    A9,W 9th Ave,3,5,200,,,,
    K1,Oak Rd,1,6,100,,,,
    """
  list = """
    Elm Street, odd side, from 5 to 9, Mondays
    Elm Street, odd side, 5-9, Tuesdays
    Elm Street, odd side, from 5 to Oak, Fridays
    Elm Street, even side, from #5 to 9, Thursdays
    """
  records = """
    E1,Elm St,left,odd,0,500,unscheduled,,
    E1,Elm St,right,even,0,200,unscheduled,,
    E1,Elm St,right,even,200,400,scheduled,Thursdays,4
    E1,Elm St,right,even,400,500,unscheduled,,
    E2,Elm St,left,odd,0,400,unscheduled,,
    E2,Elm St,right,even,0,400,unscheduled,,
    """
  expect_run(streets, list, records, exit_code: 1, opening: "Ambiguous lines, not assigned (3)")
}

test "numbers are houses if one has a #, or isn't a cross street's" with scenarios {
  streets = """
    E1,Elm St,1,2,500,1,9,2,10
    E2,Elm St,2,3,400,11,49,12,50
    A5,5 Ave,2,4,200,,,,
    A9,W 9th Ave,3,5,200,,,,
    K1,Oak Rd,1,6,100,,,,
    """
  list = """
    Elm Street, odd side, 5 to 49, Mondays
    Elm Street, even side, from #5 to Oak, Thursdays
    """
  records = """
    E1,Elm St,left,odd,0,200,unscheduled,,
    E1,Elm St,left,odd,200,500,scheduled,Mondays,1
    E1,Elm St,right,even,0,300,scheduled,Thursdays,2
    E1,Elm St,right,even,300,500,unscheduled,,
    E2,Elm St,left,odd,0,400,scheduled,Mondays,1
    E2,Elm St,right,even,0,400,unscheduled,,
    """
  expect_run(streets, list, records, exit_code: 0, opening: "Unswept gaps (6)")
}

test "the whole of two streets with one name is refused" with scenarios {
  streets = """
    E1,Elm St,1,2,400,101,199,100,198
    E2,Elm St,4,3,300,98,2,101,1
    F1,1st Ave,1,5,200,,,,
    S1,2nd Ave,2,6,200,,,,
    """
  list = """
    Elm Street, even side, whole street, Mondays
    Elm Street, odd side, from First to Second, Tuesdays
    """
  records = """
    E1,Elm St,left,odd,0,400,scheduled,Tuesdays,2
    E1,Elm St,right,even,0,400,unscheduled,,
    E2,Elm St,left,even,0,300,unscheduled,,
    E2,Elm St,right,odd,0,300,unscheduled,,
    """
  expect_run(streets, list, records, exit_code: 1, opening: "Ambiguous lines, not assigned (1)")
}

// Blocks with no numbers.

test "a bridge takes its sides from its neighbors" with scenarios {
  streets = """
    E1,Elm St,1,2,400,101,199,100,198
    E2,Elm St,3,2,200,,,,
    E3,Elm St,3,4,300,301,399,300,398
    F1,1st Ave,1,5,200,,,,
    """
  list = """
    Elm Street, odd side, from First to the bridge, second Tuesdays
    Elm Street, even side, 100 to 398, Mondays
    """
  records = """
    E1,Elm St,left,odd,0,400,scheduled,second Tuesdays,1
    E1,Elm St,right,even,0,400,scheduled,Mondays,2
    E2,Elm St,left,even,0,200,unscheduled,,
    E2,Elm St,right,odd,0,50,unscheduled,,
    E2,Elm St,right,odd,50,200,scheduled,second Tuesdays,1
    E3,Elm St,left,odd,0,300,unscheduled,,
    E3,Elm St,right,even,0,300,scheduled,Mondays,2
    """
  opening = "Sides taken from neighboring blocks (1)\n  Elm St segment E2 "
  expect_run(streets, list, records, exit_code: 0, opening, landmarks: "the bridge,E2,50")
}

test "sides stay unsettled if the neighbors disagree, or one has no odd side" with scenarios {
  streets = """
    E1,Elm St,1,2,400,101,199,100,198
    E2,Elm St,2,3,200,,,,
    E3,Elm St,3,4,300,300,398,301,399
    A1,Ash St,5,6,100,1,10,,
    A2,Ash St,6,7,100,,,,
    A3,Ash St,7,8,100,21,29,20,28
    """
  list = """
    Elm Street, odd side, whole street, Mondays
    Ash Street, both sides, whole street, Fridays
    """
  records = """
    E1,Elm St,left,odd,0,400,unscheduled,,
    E1,Elm St,right,even,0,400,unscheduled,,
    E2,Elm St,left,,0,200,unscheduled,,
    E2,Elm St,right,,0,200,unscheduled,,
    E3,Elm St,left,even,0,300,unscheduled,,
    E3,Elm St,right,odd,0,300,unscheduled,,
    A1,Ash St,left,,0,100,scheduled,Fridays,2
    A1,Ash St,right,,0,100,scheduled,Fridays,2
    A2,Ash St,left,,0,100,scheduled,Fridays,2
    A2,Ash St,right,,0,100,scheduled,Fridays,2
    A3,Ash St,left,odd,0,100,scheduled,Fridays,2
    A3,Ash St,right,even,0,100,scheduled,Fridays,2
    """
  expect_run(streets, list, records, exit_code: 1, opening: "Ambiguous lines, not assigned (1)")
}

test "sides carry along a run of blocks, as far as a fork" with scenarios {
  streets = """
    E1,Elm St,1,2,400,101,199,,
    E2,Elm St,3,2,200,,,,
    E3,Elm St,3,4,150,0,0,0,0
    E4,Elm St,4,5,100,,,,
    E5,Elm St,4,6,100,200,298,201,299
    F1,1st Ave,1,7,200,,,,
    S1,2nd Ave,4,8,200,,,,
    """
  list = """
    Elm Street, even side, from First to Second, Mondays
    Elm Street, odd side, whole street, Tuesdays
    """
  records = """
    E1,Elm St,left,odd,0,400,unscheduled,,
    E1,Elm St,right,even,0,400,scheduled,Mondays,1
    E2,Elm St,left,even,0,200,scheduled,Mondays,1
    E2,Elm St,right,odd,0,200,unscheduled,,
    E3,Elm St,left,odd,0,150,unscheduled,,
    E3,Elm St,right,even,0,150,scheduled,Mondays,1
    E4,Elm St,left,,0,100,unscheduled,,
    E4,Elm St,right,,0,100,unscheduled,,
    E5,Elm St,left,even,0,100,unscheduled,,
    E5,Elm St,right,odd,0,100,unscheduled,,
    """
  opening = "Ambiguous lines, not assigned (1)"
  mentions = [("Sides taken from neighboring blocks (2)\n", 1)]
  expect_run(streets, list, records, exit_code: 1, opening, mentions)
}

// Ends, loops and breaks.

test "a dead end is still found, and so is the end of a street in one part" with scenarios {
  streets = """
    E1,Elm St,2,1,400,198,100,199,101
    E2,Elm St,3,4,300,201,299,200,298
    F1,1st Ave,1,5,200,2,48,1,49
    """
  list = """
    Elm Street, odd side, from First to the dead end, Mondays
    First Avenue, even side, from Elm to the end, Fridays
    """
  records = """
    E1,Elm St,left,even,0,400,unscheduled,,
    E1,Elm St,right,odd,0,400,scheduled,Mondays,1
    E2,Elm St,left,odd,0,300,unscheduled,,
    E2,Elm St,right,even,0,300,unscheduled,,
    F1,1st Ave,left,even,0,200,scheduled,Fridays,2
    F1,1st Ave,right,odd,0,200,unscheduled,,
    """
  expect_run(streets, list, records, exit_code: 0, opening: "Unswept gaps (4)")
}

test "the end of a street that jogs is refused" with scenarios {
  streets = """
    E1,Elm St,1,2,400,101,199,100,198
    E2,Elm St,3,4,300,201,299,200,298
    F1,1st Ave,1,5,200,,,,
    S1,2nd Ave,2,3,60,,,,
    """
  list = """
    Elm Street, odd side, from First to the end, Mondays
    Elm Street, even side, whole street, Tuesdays
    """
  records = """
    E1,Elm St,left,odd,0,400,unscheduled,,
    E1,Elm St,right,even,0,400,scheduled,Tuesdays,2
    E2,Elm St,left,odd,0,300,unscheduled,,
    E2,Elm St,right,even,0,300,scheduled,Tuesdays,2
    """
  expect_run(streets, list, records, exit_code: 1, opening: "Ambiguous lines, not assigned (1)")
}

test "the end of a street with a turning circle is refused" with scenarios {
  streets = """
    E1,Elm St,a,b,400,101,199,100,198
    E2,Elm St,b,c,300,201,249,200,248
    E3,Elm St,c,c,150,251,259,,
    M1,Main St,a,x,100,,,,
    F1,First Ave,b,y,100,,,,
    """
  list = """
    Elm Street, odd side, from First to the end, Mondays
    Elm Street, odd side, from First halfway to the end, Tuesdays
    Elm Street, even side, whole street, Fridays
    """
  records = """
    E1,Elm St,left,odd,0,400,unscheduled,,
    E1,Elm St,right,even,0,400,scheduled,Fridays,3
    E2,Elm St,left,odd,0,300,unscheduled,,
    E2,Elm St,right,even,0,300,scheduled,Fridays,3
    E3,Elm St,left,odd,0,150,unscheduled,,
    E3,Elm St,right,even,0,150,scheduled,Fridays,3
    """
  expect_run(streets, list, records, exit_code: 1, opening: "Ambiguous lines, not assigned (2)")
}

test "the dead end is refused where two blocks make a turning circle" with scenarios {
  streets = """
    E1,Elm St,a,b,400,101,199,100,198
    E2,Elm St,b,c,300,201,249,200,248
    E3,Elm St,c,d,75,251,255,,
    E4,Elm St,c,d,75,,,259,257
    F1,First Ave,b,y,100,,,,
    """
  list = """
    Elm Street, odd side, from the dead end to First, Mondays
    Elm Street, even side, 100 to 198, Fridays
    """
  records = """
    E1,Elm St,left,odd,0,400,unscheduled,,
    E1,Elm St,right,even,0,400,scheduled,Fridays,2
    E2,Elm St,left,odd,0,300,unscheduled,,
    E2,Elm St,right,even,0,300,unscheduled,,
    E3,Elm St,left,odd,0,75,unscheduled,,
    E3,Elm St,right,even,0,75,unscheduled,,
    E4,Elm St,left,even,0,75,unscheduled,,
    E4,Elm St,right,odd,0,75,unscheduled,,
    """
  expect_run(streets, list, records, exit_code: 1, opening: "Ambiguous lines, not assigned (1)")
}

test "a loop that another street meets refuses the end, but not the dead end" with scenarios {
  streets = """
    E1,Elm St,a,b,400,101,199,100,198
    E2,Elm St,b,c,300,201,249,200,248
    E3,Elm St,c,d,75,251,255,,
    E4,Elm St,c,d,75,,,259,257
    F1,First Ave,b,y,100,,,,
    S1,Second Ave,d,z,100,,,,
    """
  list = """
    Elm Street, odd side, from the dead end to First, Mondays
    Elm Street, even side, from the end to First, Fridays
    """
  records = """
    E1,Elm St,left,odd,0,400,scheduled,Mondays,1
    E1,Elm St,right,even,0,400,unscheduled,,
    E2,Elm St,left,odd,0,300,unscheduled,,
    E2,Elm St,right,even,0,300,unscheduled,,
    E3,Elm St,left,odd,0,75,unscheduled,,
    E3,Elm St,right,even,0,75,unscheduled,,
    E4,Elm St,left,even,0,75,unscheduled,,
    E4,Elm St,right,odd,0,75,unscheduled,,
    """
  expect_run(streets, list, records, exit_code: 1, opening: "Ambiguous lines, not assigned (1)")
}

test "a name that fits a second place beyond a break is refused" with scenarios {
  streets = """
    E1,Elm St,a,b,400,101,199,100,198
    E2,Elm St,b,c,400,201,299,200,298
    E3,Elm St,d,e,400,301,399,300,398
    O1,Oak Ct,a,x,100,,,,
    F1,First Ave,b,y,100,,,,
    O2,Oak Ave,e,z,100,,,,
    """
  landmarks = """
    the bridge,E1,100
    the bridge,E3,200
    the tracks,E2,400
    the tracks,E3,0
    """
  list = """
    Elm Street, odd side, from First to Oak, Mondays
    Elm Street, odd side, from Oak halfway to First, Mondays
    Elm Street, odd side, from First to the bridge, Mondays
    Elm Street, even side, from First to Oak Ct, Tuesdays
    Elm Street, even side, from First to the tracks, Wednesdays
    Elm Street, even side, from the dead end to Oak Ave, Thursdays
    """
  records = """
    E1,Elm St,left,odd,0,400,unscheduled,,
    E1,Elm St,right,even,0,400,scheduled,Tuesdays,4
    E2,Elm St,left,odd,0,400,unscheduled,,
    E2,Elm St,right,even,0,400,scheduled,Wednesdays,5
    E3,Elm St,left,odd,0,400,unscheduled,,
    E3,Elm St,right,even,0,400,scheduled,Thursdays,6
    """
  opening = "Ambiguous lines, not assigned (3)"
  expect_run(streets, list, records, exit_code: 1, opening, landmarks: landmarks, jog: 500)
}

test "two landmarks named the dead end count as any other two do" with scenarios {
  streets = """
    E1,Elm St,a,b,400,101,199,100,198
    E2,Elm St,c,d,300,201,299,200,298
    F1,First Ave,a,x,100,,,,
    """
  landmarks = """
    the dead end,E1,400
    the dead end,E2,20
    """
  list = """
    Elm, odd, from First to the dead end, Mondays
    Elm, even, from First to 148, Tuesdays
    """
  records = """
    E1,Elm St,left,odd,0,400,unscheduled,,
    E1,Elm St,right,even,0,200,scheduled,Tuesdays,2
    E1,Elm St,right,even,200,400,unscheduled,,
    E2,Elm St,left,odd,0,300,unscheduled,,
    E2,Elm St,right,even,0,300,unscheduled,,
    """
  opening = "Ambiguous lines, not assigned (1)"
  expect_run(streets, list, records, exit_code: 1, opening, landmarks: landmarks)
}

// Jogs.

test "a line runs through a jog to the end" with scenarios {
  streets = """
    E1,Elm St,1,2,400,101,199,100,198
    E2,Elm St,4,3,300,298,200,299,201
    F1,1st Ave,1,5,200,,,,
    S1,2nd Ave,2,3,60,,,,
    S2,2nd Ave,3,6,200,2,48,1,49
    """
  list = """
    Elm Street, odd side, from First to the end, Mondays
    Elm Street, even side, from First to Second, Tuesdays
    Second Avenue, odd side, whole street, Fridays
    """
  records = """
    E1,Elm St,left,odd,0,400,scheduled,Mondays,1
    E1,Elm St,right,even,0,400,scheduled,Tuesdays,2
    E2,Elm St,left,even,0,300,unscheduled,,
    E2,Elm St,right,odd,0,300,scheduled,Mondays,1
    S1,2nd Ave,left,even,0,60,unscheduled,,
    S1,2nd Ave,right,odd,0,60,scheduled,Fridays,3
    S2,2nd Ave,left,even,0,200,unscheduled,,
    S2,2nd Ave,right,odd,0,200,scheduled,Fridays,3
    """
  opening = """
    Sides taken from neighboring blocks (1)
      2nd Ave segment S1 (Elm St to Elm St): the right side is odd

    Jogs (1)
      2nd Ave segment S1 (Elm St to Elm St), 60 ft: Elm St jogs here

    Unswept gaps (4)
    """
  expect_run(streets, list, records, exit_code: 0, opening, jog: 60)
}

test "a block that's a foot too long isn't a jog, and both refusals mention --jog" with scenarios {
  streets = """
    E1,Elm St,1,2,400,101,199,100,198
    E2,Elm St,4,3,300,298,200,299,201
    F1,1st Ave,1,5,200,,,,
    S1,2nd Ave,2,3,60,,,,
    S2,2nd Ave,3,6,200,2,48,1,49
    """
  list = """
    Elm Street, odd side, from First to the end, Mondays
    Elm Street, even side, from First to Second, Tuesdays
    Second Avenue, odd side, whole street, Fridays
    Elm Street, odd side, from First to 249, Thursdays
    """
  records = """
    E1,Elm St,left,odd,0,400,unscheduled,,
    E1,Elm St,right,even,0,400,scheduled,Tuesdays,2
    E2,Elm St,left,even,0,300,unscheduled,,
    E2,Elm St,right,odd,0,300,unscheduled,,
    S1,2nd Ave,left,even,0,60,unscheduled,,
    S1,2nd Ave,right,odd,0,60,scheduled,Fridays,3
    S2,2nd Ave,left,even,0,200,unscheduled,,
    S2,2nd Ave,right,odd,0,200,scheduled,Fridays,3
    """
  opening = "Ambiguous lines, not assigned (1)"
  mentions = [("--jog", 2), ("Jogs", 0)]
  expect_run(streets, list, records, exit_code: 1, opening, mentions, jog: 59)
}

test "there's no jog between parts that share a house number" with scenarios {
  streets = """
    E1,Elm St,1,2,400,101,199,100,198
    E2,Elm St,3,4,300,201,299,200,298
    E3,Elm St,5,6,300,299,399,300,398
    F1,1st Ave,1,7,200,,,,
    S1,2nd Ave,3,2,60,,,,
    T1,3rd Ave,4,5,40,,,,
    """
  list = """
    Elm Street, odd side, from First to 249, Mondays
    Elm Street, even side, from First to the dead end, Tuesdays
    Elm Street, even side, from First to the end, Fridays
    """
  records = """
    E1,Elm St,left,odd,0,400,scheduled,Mondays,1
    E1,Elm St,right,even,0,400,unscheduled,,
    E2,Elm St,left,odd,0,150,scheduled,Mondays,1
    E2,Elm St,left,odd,150,300,unscheduled,,
    E2,Elm St,right,even,0,300,unscheduled,,
    E3,Elm St,left,odd,0,300,unscheduled,,
    E3,Elm St,right,even,0,300,unscheduled,,
    """
  opening = "Ambiguous lines, not assigned (1)"
  mentions = [("Jogs (1)\n  2nd Ave segment S1 ", 1)]
  expect_run(streets, list, records, exit_code: 1, opening, mentions, jog: 100)
}

test "a jog can make a line ambiguous, and carries no sides" with scenarios {
  streets = """
    E1,Elm St,1,2,400,101,199,100,198
    E2,Elm St,2,3,300,201,299,200,298
    E3,Elm St,4,5,250,,,,
    F1,1st Ave,1,6,200,,,,
    S1,2nd Ave,3,4,60,,,,
    T1,3rd Ave,5,7,200,,,,
    O1,Oak Cir,2,5,900,,,,
    """
  list = """
    Elm Street, both sides, from First to Oak, Mondays
    Elm Street, odd side, from First to Third, Tuesdays
    Elm Street, both sides, from 249 to Third, Fridays
    """
  records = """
    E1,Elm St,left,odd,0,400,unscheduled,,
    E1,Elm St,right,even,0,400,unscheduled,,
    E2,Elm St,left,odd,0,144,unscheduled,,
    E2,Elm St,left,odd,144,300,scheduled,Fridays,3
    E2,Elm St,right,even,0,144,unscheduled,,
    E2,Elm St,right,even,144,300,scheduled,Fridays,3
    E3,Elm St,left,,0,250,scheduled,Fridays,3
    E3,Elm St,right,,0,250,scheduled,Fridays,3
    """
  opening = "Ambiguous lines, not assigned (2)"
  expect_run(streets, list, records, exit_code: 1, opening, jog: 100)
}

// Halfway lines.

test "a line stops halfway along a block" with scenarios {
  streets = """
    E1,Elm St,a,b,400,101,199,100,198
    F1,First Ave,a,ax,100,,,,
    S1,Second Ave,b,bx,100,,,,
    """
  list = """
    Elm Street, odd side, from First halfway to Second, Mondays
    """
  records = """
    E1,Elm St,left,odd,0,200,scheduled,Mondays,1
    E1,Elm St,left,odd,200,400,unscheduled,,
    E1,Elm St,right,even,0,400,unscheduled,,
    """
  expect_run(streets, list, records, exit_code: 0, opening: "Unswept gaps (4)")
}

test "halves from opposite ends meet, over several blocks" with scenarios {
  streets = """
    E1,Elm St,a,b,400,101,199,100,198
    E2,Elm St,b,c,300,201,299,200,298
    E3,Elm St,c,d,200,301,399,300,398
    F1,First Ave,a,ax,100,,,,
    S1,Second Ave,b,bx,100,,,,
    T1,Third Ave,c,cx,100,,,,
    U1,Fourth Ave,d,dx,100,,,,
    """
  list = """
    Elm, both sides, First HALFWAY to Fourth, Mondays
    Elm, both sides, from Fourth halfway to First, Thursdays
    """
  records = """
    E1,Elm St,left,odd,0,400,scheduled,Mondays,1
    E1,Elm St,right,even,0,400,scheduled,Mondays,1
    E2,Elm St,left,odd,0,50,scheduled,Mondays,1
    E2,Elm St,left,odd,50,300,scheduled,Thursdays,2
    E2,Elm St,right,even,0,50,scheduled,Mondays,1
    E2,Elm St,right,even,50,300,scheduled,Thursdays,2
    E3,Elm St,left,odd,0,200,scheduled,Thursdays,2
    E3,Elm St,right,even,0,200,scheduled,Thursdays,2
    """
  expect_run(streets, list, records, exit_code: 0, opening: "Unswept gaps (4)")
}

test "node ids settle a middle foot, and a crescent has no one half" with scenarios {
  streets = """
    E1,Elm St,9,10,301,101,199,100,198
    F1,First Ave,9,x,100,,,,
    S1,Second Ave,10,y,100,,,,
    C1,Ash Cres,p,q,500,1,49,2,48
    M1,Main St,p,q,200,,,,
    """
  list = """
    Elm, odd, from First halfway to Second, Mondays
    Elm, odd, from Second halfway to First, Thursdays
    Ash, odd, from Main to Main, Fridays
    Ash, even, from Main halfway to Main, Fridays
    """
  records = """
    E1,Elm St,left,odd,0,150,scheduled,Mondays,1
    E1,Elm St,left,odd,150,301,scheduled,Thursdays,2
    E1,Elm St,right,even,0,301,unscheduled,,
    C1,Ash Cres,left,odd,0,500,scheduled,Fridays,3
    C1,Ash Cres,right,even,0,500,unscheduled,,
    """
  expect_run(streets, list, records, exit_code: 1, opening: "Ambiguous lines, not assigned (1)")
}

test "a jog adds no length to a half" with scenarios {
  streets = """
    E1,Elm St,a,b,300,101,199,100,198
    S1,Second Ave,b,j,60,,,,
    E2,Elm St,j,c,500,201,299,200,298
    F1,First Ave,a,ax,100,,,,
    T1,Third Ave,c,cx,100,,,,
    """
  list = """
    Elm, even side, from First halfway to Third, Fridays
    """
  records = """
    E1,Elm St,left,odd,0,300,unscheduled,,
    E1,Elm St,right,even,0,300,scheduled,Fridays,1
    E2,Elm St,left,odd,0,500,unscheduled,,
    E2,Elm St,right,even,0,100,scheduled,Fridays,1
    E2,Elm St,right,even,100,500,unscheduled,,
    """
  expect_run(streets, list, records, exit_code: 0, opening: "Jogs (1)", jog: 60)
}

test "a half may start at a landmark or the end" with scenarios {
  streets = """
    E1,Elm St,a,b,400,101,199,100,198
    E2,Elm St,b,c,200,,,,
    F1,First Ave,a,ax,100,,,,
    """
  list = """
    Elm, odd side, from the school halfway to the dead end, Mondays
    Elm, even side, from the end halfway to First, Tuesdays
    """
  records = """
    E1,Elm St,left,odd,0,100,unscheduled,,
    E1,Elm St,left,odd,100,350,scheduled,Mondays,1
    E1,Elm St,left,odd,350,400,unscheduled,,
    E1,Elm St,right,even,0,300,unscheduled,,
    E1,Elm St,right,even,300,400,scheduled,Tuesdays,2
    E2,Elm St,left,odd,0,200,unscheduled,,
    E2,Elm St,right,even,0,200,scheduled,Tuesdays,2
    """
  opening = "Sides taken from neighboring blocks (1)"
  expect_run(streets, list, records, exit_code: 0, opening, landmarks: "the school,E1,100")
}

test "a line may start at Halfway Road" with scenarios {
  streets = """
    E1,Elm St,a,b,400,101,199,100,198
    E2,Elm St,b,c,300,201,299,200,298
    F1,First Ave,a,ax,100,,,,
    H1,Halfway Rd,b,bx,100,,,,
    S1,Second Ave,c,cx,100,,,,
    """
  list = """
    Elm, odd side, from Halfway to Second, Mondays
    Elm, even side, from Halfway halfway to First, Tuesdays
    """
  records = """
    E1,Elm St,left,odd,0,400,unscheduled,,
    E1,Elm St,right,even,0,200,unscheduled,,
    E1,Elm St,right,even,200,400,scheduled,Tuesdays,2
    E2,Elm St,left,odd,0,300,scheduled,Mondays,1
    E2,Elm St,right,even,0,300,unscheduled,,
    """
  expect_run(streets, list, records, exit_code: 0, opening: "Unswept gaps (6)")
}

test "unsettled sides refuse only the half that takes them in" with scenarios {
  streets = """
    E1,Elm St,a,b,300,101,199,100,198
    E2,Elm St,b,c,300,201,249,251,299
    F1,First Ave,a,ax,100,,,,
    T1,Third Ave,c,cx,100,,,,
    """
  list = """
    Elm, odd side, from First halfway to Third, Mondays
    Elm, odd side, from Third halfway to First, Thursdays
    """
  records = """
    E1,Elm St,left,odd,0,300,scheduled,Mondays,1
    E1,Elm St,right,even,0,300,unscheduled,,
    E2,Elm St,left,,0,300,unscheduled,,
    E2,Elm St,right,,0,300,unscheduled,,
    """
  opening = "Ambiguous lines, not assigned (1)\n  line 2: {list.lines()[1]}"
  expect_run(streets, list, records, exit_code: 1, opening)
}

test "a halfway line with a house number is told to use a range" with scenarios {
  streets = """
    E1,Elm St,a,b,400,101,199,100,198
    F1,First Ave,a,ax,100,,,,
    S1,Second Ave,b,bx,100,,,,
    """
  list = """
    Elm, odd side, from 121 halfway to Second, Mondays
    Elm, even side, from First halfway to #160, Tuesdays
    """
  records = """
    E1,Elm St,left,odd,0,400,unscheduled,,
    E1,Elm St,right,even,0,400,unscheduled,,
    """
  opening = "Other lines not assigned (2)"
  mentions = [("Write a range of numbers", 2)]
  expect_run(streets, list, records, exit_code: 1, opening, mentions)
}

test "a halfway line is ambiguous if its stretch is, even beyond the half" with scenarios {
  streets = """
    E1,Elm St,a,b,400,101,199,100,198
    E2,Elm St,b,c,200,201,299,200,298
    E3,Elm St,b,c,300,301,399,300,398
    F1,First Ave,a,ax,100,,,,
    T1,Third Ave,c,cx,100,,,,
    """
  list = """
    Elm, both sides, from First halfway to Third, Mondays
    """
  records = """
    E1,Elm St,left,odd,0,400,unscheduled,,
    E1,Elm St,right,even,0,400,unscheduled,,
    E2,Elm St,left,odd,0,200,unscheduled,,
    E2,Elm St,right,even,0,200,unscheduled,,
    E3,Elm St,left,odd,0,300,unscheduled,,
    E3,Elm St,right,even,0,300,unscheduled,,
    """
  expect_run(streets, list, records, exit_code: 1, opening: "Ambiguous lines, not assigned (1)")
}
