# curbs

`curbs` is a command that turns a town's street sweeping list into a schedule for each side of each
block, ready for a mapping system. A line of the list looks like this:

    Elm Street, odd side, from First to the bridge, second Tuesdays

The command traces each line through your street network, works out left and right from the address
ranges, and cuts blocks where the schedule changes. It reports overlaps and unswept gaps. When it
finds that a line could mean more than one thing, it refuses that line and says why. There are a few
[known limits](#known-limits) to what it can notice.

The tracing and the cutting are proved to follow their rules. Reading the files and writing the
results are only tested. [A later section](#whats-proved-and-whats-tested) says just what's proved.

## An example
The folder example/ has a network of eight blocks, a landmark for the bridge, and this list:

    # Street, side, stretch, schedule
    Elm Street, odd side, from First to the bridge, second Tuesdays
    Elm Street, odd side, from the bridge to the dead end, first and third Fridays
    Elm Street, even side, 100 to 148, Mondays 8-10am
    Elm Street, even side, from 140 to Third, Thursdays 8-10am
    First Avenue, both sides, whole street, Wednesdays, April to November
    Oak Circle, both sides, from First to Second, last Fridays

From the top of the project, build the program with the Stet toolchain and run it:

    stet build
    tmp/main example/streets.csv example/list.txt --landmarks example/landmarks.csv

It writes these [records](#the-records) to standard output:

    segment,street,side,parity,from_ft,to_ft,status,schedule,lines
    E1,Elm St,left,odd,0,500,scheduled,second Tuesdays,2
    E1,Elm St,right,even,0,200,scheduled,"Mondays, 08:00-10:00",4
    E1,Elm St,right,even,200,250,conflict,,4 5
    E1,Elm St,right,even,250,500,scheduled,"Thursdays, 08:00-10:00",5
    E2,Elm St,left,even,0,400,scheduled,"Thursdays, 08:00-10:00",5
    E2,Elm St,right,odd,0,150,scheduled,first and third Fridays,3
    E2,Elm St,right,odd,150,400,scheduled,second Tuesdays,2
    E3,Elm St,left,odd,0,300,scheduled,first and third Fridays,3
    E3,Elm St,right,even,0,300,unscheduled,,
    F1,1st Ave,left,even,0,350,scheduled,"Wednesdays, April to November",6
    F1,1st Ave,right,odd,0,350,scheduled,"Wednesdays, April to November",6
    S1,2nd Ave,left,even,0,350,unscheduled,,
    S1,2nd Ave,right,odd,0,350,unscheduled,,
    T1,3rd Ave,left,even,0,350,unscheduled,,
    T1,3rd Ave,right,odd,0,350,unscheduled,,
    O1,Oak Cir,left,odd,0,500,unscheduled,,
    O1,Oak Cir,right,even,0,500,unscheduled,,
    O2,Oak Cir,left,odd,0,800,unscheduled,,
    O2,Oak Cir,right,even,0,800,unscheduled,,

It writes this report to standard error, and exits with 1 because the list needs changes:

    Ambiguous lines, not assigned (1)
      line 7: Oak Circle, both sides, from First to Second, last Fridays
        More than one path fits. Two of them are:
          O1 (0-500 ft)
          O2 (0-800 ft)

    Overlaps (1)
      Elm St segment E1 (1st Ave to 2nd Ave), right (even) side, 200-250 ft: the schedules conflict
        line 4: Mondays, 08:00-10:00
        line 5: Thursdays, 08:00-10:00

    Unswept gaps (4)
      Elm St segment E3 (3rd Ave to node 4), right (even) side, 0-300 ft
      2nd Ave, the whole street
      3rd Ave, the whole street
      Oak Cir, the whole street

    Assigned 5 of 6 lines. Curb: 2750 ft scheduled, 4300 ft unscheduled, 50 ft in conflict.

Line 7 is refused because Oak Circle is a loop, so there are two ways from First to Second. Say
which you mean by its house numbers. For the shorter way, O1, change the line to this:

    Oak Circle, both sides, 1 to 50, last Fridays

Lines 4 and 5 conflict because both cover numbers 140 to 148. If those are swept on Mondays, change
line 5 to this:

    Elm Street, even side, from 150 to Third, Thursdays 8-10am

With both changes, all six lines are assigned and the command exits with 0.

## Running it

    tmp/main NETWORK LIST [--landmarks FILE] [--jog FEET] [--out FILE]

The records go to standard output, or to the file that `--out` names. The report goes to standard
error, so add `2> report.txt` to keep it. Add `--jog 60` to follow streets across [jogs](#jogs) of
up to 60 feet.

| Exit code | Meaning |
|-|-|
| 0 | Every line was assigned, and none overlap. There may be gaps. |
| 1 | The records were written, but a line wasn't assigned or some lines overlap. |
| 2 | An option or an input file is wrong. Nothing was written. |
| 3 | The records or the report couldn't be written. |

## The network
The network is a CSV file with a row for each block, which is also called a segment. It needs these
columns, in any order, and any others are ignored.

| Column | Holds |
|-|-|
| `segment` | The block's id |
| `street` | The street's name |
| `from_node`, `to_node` | Ids for where its drawing starts and ends. Blocks meet where they share a node. |
| `length_ft` | Its length in whole feet |
| `left_from`, `left_to`, `right_from`, `right_to` | Each curb's house numbers at `from_node` and at `to_node`. Both are blank or 0 if it has none. |

Landmarks are optional, in a CSV file with the columns `name`, `segment` and `offset_ft`. Left,
right and all distances are as seen from `from_node`.

## The list
Each line is `street, side, stretch, schedule`. Blank lines and those that start with `#` are skipped.

- **Street.** Case doesn't matter, nor do the usual abbreviations of street types and directions.
  `First` will do for `1st Ave`, unless it could be another street, such as `N 1st St`.
  Leave out any comma that's in a name.
- **Side.** Write `odd side`, `even side` or `both sides`.
- **Stretch.** Write `from A to B` or `between A and B`, where each end is a cross street, a
  landmark, a house number, `the end` or `the dead end`. You can also write `whole street`,
  [`from A halfway to B`](#stopping-halfway), or a range of numbers such as `101 to 149`, `101-149`
  or `the 100 block`.
- **Schedule.** Give the days, and then hours and months if you like, as in `second Tuesdays`,
  `1st & 3rd Fri`, `Mon-Fri 8-10am` or `Wednesdays, 22:00-02:00, April to November`. Put a semicolon
  between days that have different hours, and repeat any months on each side of it.

`The end` is any place where the street stops, other than a jog's corner. `The dead end` is one that
no other street meets. A range of numbers covers only the curb in front of them, so a bridge or a
park on the way is reported as a gap. `101-49` is refused, since it may end at 149.

Two lines with different schedules on one curb don't add up. That curb is marked as a conflict, and
gets neither. So if a curb is swept twice, put both schedules on one line. Lines that overlap with
the same schedule are assigned, and still reported. A refused line sweeps nothing, so curb that only
it might cover is reported as a gap.

If a line has more than one path, as on a loop or where a cross street jogs, write it as a range of
house numbers, or add a landmark for the corner that you mean.

## Wordings that are refused
These wordings can mean two things, so they're refused. A *part* of a street is a set of its
blocks that join up through its own blocks. A street that jogs, or is broken by a railway, has
several.

- **`the end` of a street in several parts,** unless jogs join them all. Set `--jog`, or name a
  cross street, a landmark or `the dead end`, with a line for each part, or write a range of house
  numbers.
- **`the end` of a street with a loop,** of one of its own blocks or several, such as a drawn
  turning circle. So is `the dead end`, if there's such a loop that no other street meets. Both hold
  even if a landmark has that name. Write `whole street` or a range of numbers, or add a landmark
  with another name, such as `the circle` where the loop begins.
- **A name with a second place beyond a break,** as in `from First to Oak` where Oak Ct is one way
  and Oak Ave is past a railway. It's ambiguous if it fits several cross streets or landmarks on the
  street, and some can be reached from the other end, across any [jogs](#jogs), while some can't. A
  cross street is reached if any of its corners is. A landmark that stands exactly at a dead end, as
  `the tracks` may, raises no doubt by being out of reach. Write the cross street's name in full, or
  give each landmark its own name.
- **Months on only some days,** as in `Mon 8-10am; Thu 1-3pm, April to November`. Give months in
  every piece between semicolons, and write `January to December` for one that's all year.
- **Numbers that may be cross streets,** as in `from 5 to 9`, `5-9` or `from 5 to Oak`, where each
  number is that of a street that meets this one, such as 5 Ave, Fifth Ave or W 9th St. Write
  `#5 to #9` or `#5 to 9` for house numbers, and `5 Ave to W 9th St` for the streets.
- **`whole street`, if two parts share a house number** on either side, since they may be two
  streets with one name. Write `from A to B` for each part that you mean, with its cross streets or
  landmarks. If the parts share no number, `whole street` covers them all.
- **A 24-hour start with a pm end,** as in `06:00-10pm` or `06-10pm`, where the start has a leading
  zero and no am or pm. Write `6am-10pm`, `6-10pm` or `06:00-22:00`.
- **Weeks that may follow their day.** That's where a comma, `and`, `&` or slash parts them from the
  day after, as in `Tuesdays, first and third, and Fridays`, or where a week directly follows a day
  that has no weeks, as in `Tue 2nd Fri`. Put weeks directly before their day, as in
  `1st & 3rd Tuesdays and every Friday`, `Tuesdays and 1st & 3rd Fridays` or `1st Mon 3rd Thu`.
- **A comma anywhere after an `and` or `&` in one list of weeks,** since some may be cross streets,
  as in `between First and Second, Third and Fourth, second Tuesdays`. Give each stretch its own
  line, and write weeks as in `third and fourth Mondays` or `first, third, and fifth Mondays`.
- **Two or more dots between two words of a schedule,** spaced or not, as in `Mon...Fri` or
  `1st..3rd Mon`. Write `Mon-Fri` or `1st, 2nd and 3rd Mon`. One dot just ends a word, so
  `Mon. Fri.` is two days, and `Mon.-Fri.` is five.

## Stopping halfway
Two routes can share a stretch, with each turning back in the middle:

    Elm Street, odd side, from First halfway to Second, Mondays
    Elm Street, odd side, from Second halfway to First, Thursdays

`from A halfway to B` is the half of `from A to B` that begins at A. It's measured in feet along the
street, where a jog adds nothing, and both curbs are cut straight across. Case doesn't matter, and
`from` may be left out. There's no form with `between`.

- A and B may each be a cross street, a landmark, `the end` or `the dead end`. A house number is
  refused, so write a range of numbers.
- Whatever refuses `from A to B` refuses its halves, except that unsettled sides matter only on the
  half's own blocks. The report lists a carried side only where the half sweeps it.
- The two halves meet exactly. If the length is odd, one of them is a foot longer. Node ids decide
  which, so it doesn't depend on how blocks are drawn or listed.
- The line is ambiguous if the stretch could start at either end, as `from Main halfway to Main`
  could on a crescent. Add a landmark for the end that you mean.
- A name is still a name, so `from Halfway to Second` goes all the way from Halfway Rd, and
  `from Old Halfway to Second` from Old Halfway Rd. The second is ambiguous if Old Rd crosses too.

## Blocks with no numbers
A curb with no numbers, as along a park, is the opposite of the one across the street.

A block with no numbers on either curb, such as a bridge, takes its sides from its neighbors. From
each of its ends, its own street is followed, through any more such blocks, to the first that has
numbers. The odd side stays on the same hand of someone driving through.

Nothing is found that way if the street first stops, forks or comes back round, and sides never
carry across a jog. One block found is enough. The sides stay unsettled if none is found, if one
that's found has no odd side itself, or if the two disagree. An odd or even line over that block is
then refused.

Carried sides count for `whole street` and `from A to B`, and show in the records and the report,
swept or not. Under "Sides taken from neighboring blocks", the report lists each such block that an
odd or even line sweeps, with its odd side.

## Jogs
A street jogs where it stops at a cross street, and starts again a little way along it. With
`--jog FEET`, a *jog* is a single block of another street, at most that long, that joins an end of
one of the street's parts to an end of another. It's no jog if those two parts share a house number.
FEET is a whole number, and is 0 by default, which allows no jogs.

- A path may cross any number of its street's jogs, and may begin or finish with one. A jog's curbs
  belong to the other street, and get nothing from that line.
- Paths that differ only in jogs are one stretch, so `from First to Second` is clear where Elm jogs
  at Second. Second's own line `to Elm` still has two corners to choose from.
- A line is ambiguous if crossing a jog gives it a second, different stretch. So a larger `--jog`
  can refuse a line that a smaller one assigns.
- `The end` is allowed where jogs join all of a street's parts, unless one has a loop. A jog's
  corners aren't `the end`.

Under "Jogs", the report lists every jog, crossed or not, with its length and the street that jogs
there. Neither this list nor that of carried sides affects the exit code.

## The records
The records are CSV, with a row for each piece of each curb, as in [the example](#an-example).
`side` is `left` or `right`, and `parity` says whether that's the odd or the even side. It's blank
if the block's sides are unsettled. The piece runs from `from_ft` to `to_ft`.

`status` is `scheduled`, `unscheduled`, or `conflict` where lines give different schedules. `lines`
has the numbers of the list's lines that cover any of the piece.

## Known limits
In each of these cases the program may do something that you didn't mean, and it gives no warning.

- **A short name that's a direction.** `West` is taken for West St, though West Cove crosses too.
  Write the name in full, as `West St` or `West Cove`.
- **A number that touches a bracket, a slash or an en dash.** A cross street's number is missed in
  `Main St (Route 9)`, `US 1/9` and `US–9`, so `from 9 to Oak` starts at a house. Write the street's
  name as the network has it, as in `from US 1/9 to Oak`.
- **Cross streets after a comma.** In `from First to Second, Third, second Tuesdays`, Third becomes
  a week of the month. `Third/Fourth` becomes two. Give each stretch its own line.
- **A week between two days.** `Tuesdays, 2nd Fri` gives the week to Friday. If it's the Tuesday's,
  write `2nd Tuesdays and every Friday`.
- **A house number that's repeated beyond a break.** At a path's end it raises no doubt, and the
  house that can be reached is taken. Name a cross street or a landmark, with a line for each part
  of the street.
- **A dead end or a corner beyond a break.** `The dead end`, or a single cross street, means only
  the places that can be reached from the other end of the stretch. Write a line for each part of
  the street, or set `--jog` if the break is a jog.
- **A range whose second number is cut short.** `97-03` is 3 to 97, and `201 to 49` is 49 to 201.
  Write both numbers in full, as in `97-103` or `201 to 249`.
- **Medians.** A divided road's median curb counts as the opposite of the curb across from it, so
  `odd side, whole street` also sweeps the median of the even roadway. Write a range of house
  numbers, which covers only the curb in front of them.
- **A curb with 0 at one end.** A curb numbered 500 to 0 has 251 houses. If the 0 stands for
  "unknown", put the real number in the network, or leave both numbers blank.
- **Page breaks.** A form feed doesn't end a line, so whatever follows one in a comment is skipped
  too. Start a new line at each page break, or take the page breaks out.
- **Two files of landmarks.** A second `--landmarks` replaces the first, which `--out` can then
  overwrite. Put all of the landmarks in one file, and give the option once.

## What's proved, and what's tested
Once the files have been read, these things are proved for every run that finishes:
- Each curb's pieces cover its length in whole feet, with no gaps or overlaps.
- Each foot has the schedule that its lines agree on, or is marked as a conflict or as unscheduled.
- A line is assigned only if the places that its names fit leave just one stretch. It then sweeps
  that stretch, or its half of it, on the side that it asks for.
- If blocks are drawn backward and the same jogs are found, a line that's still assigned sweeps the
  same curb.

Part of the third rule is checked on every call, as the full list below explains. What isn't on that
list is only tested. That includes reading the files and the wording of each line, finding jogs,
refusing the [wordings above](#wordings-that-are-refused), not refusing a line that's clear, and
writing the records and the report.

`stet prove --thorough` checks the proofs, and `stet test --thorough --scripts` runs the tests.

### The proofs in detail
The proofs cover every run that finishes. They start from the network, the jogs that were found in
it and each line as it was read, and end at the pieces that the records and the report are written
from. So they don't show that a line was read as its writer meant it, or which spellings are the
same name or the same schedule. Some lines are [known to be assigned wrongly](#known-limits).

Below, a name *fits* the street that has it as its full name. If none does, it fits each street that
has it before a usual type such as St or Ave. `The end` fits a node with just one of the street's
block ends, other than a jog's corner, so it doesn't fit a turning circle.

- **Cover.** Both curbs of every segment are cut into pieces that cover their length in whole feet,
  with no gaps or overlaps.
- **Schedules.** Each foot has the schedule that the assigned lines covering it agree on. It's in
  conflict if they disagree, and unscheduled if there are none. A curb is cut only where that
  changes.
- **Nothing goes missing.** Every line but blanks and comments is either given at least a foot of
  curb, or is refused and given none. The overlaps found on a curb are just the feet that are
  covered more than once.
- **No guesswork among the places that a name fits.** A line is assigned only if its street's name
  fits just one street. Then, on the side that it asks for:
  - `whole street` gets all of that street.
  - A range of numbers gets just the feet in front of those houses, and only if no two curbs share
    one of them. A curb's houses are taken to share its length evenly.
  - `from A to B` gets a path that joins those places along that street and its jogs, with the lot
    of any house at an end. Every other path between places that the names fit covers the same
    ground, or none. Once both places are found, the search for a path fails only if there's no such
    stretch, or more than one.
  - `from A halfway to B` gets the half of that one stretch that's nearer to A along it, and only if
    the stretch can't start at its other end. Node ids decide who gets a middle foot. If a place on
    the street is itself called `A halfway`, the line goes all the way from there, or is refused if
    A is a place too.
- **Halves.** A halfway line sweeps nothing outside the stretch from A to B. If it and
  `from B halfway to A` are both assigned for the same side, they sweep all of that side of the
  stretch, and no foot twice.
- **Sides.** A side is called odd or even exactly when the block's own numbers settle it, or, if it
  has none, [its neighbors'](#blocks-with-no-numbers) do. On a block with numbers, an odd line sweeps
  only in front of odd houses, or across from even ones where a curb has none. On a block without,
  at least one numbered neighbor was found, and the line sweeps the hand that's odd on each of them.
  Likewise for an even line.
- **Its own street.** No line sweeps a foot of a street that it doesn't name, even across a jog.
- **Reversal.** If any segments are drawn backward, with their landmarks left on the same ground and
  the same jogs found, a line that's assigned in both drawings sweeps the same feet of the same
  curbs in both.

Three things behind "No guesswork" are checked on every call. If a check fails, the run panics and
writes no records. That this never happens is only tested.
- Where the first two paths found cover the same ground, or one covers none, a fuller search settles
  whether there's a second stretch.
- No jog or other start gives a shortcut into a stretch that's halved.
- No block of a stretch that's halved is a loop by itself.

### The tests in detail
Thousands of generated towns are checked foot by foot against a slow model that tries every path.
They have loops, breaks, dead ends, jogs, runs of blocks with no numbers, short names that fit two
streets, and landmarks on other streets. None of the following is proved.

- **Refusals.** The generated towns check that a clear line isn't refused, and that reversing a
  drawing doesn't change which lines are. Examples check that a refusal gives the right reason.
- **Halves.** The generated towns check which halfway lines are refused, and that halves meet when
  the two lines call an end by different names, such as `First` and `the end`. Examples check that
  a refused half gives its whole stretch's reason.
- **Jogs and the order of rows.** The generated towns check that the jogs are found, whichever way
  blocks are drawn, and whether they join all of a street's parts. They also check that the order of
  the rows changes neither what's swept nor what's refused.
- **Similar names and overlaps.** The generated towns check that a short name is refused when it
  only resembles another street's, as `Main` does `N Main St`. They also check that a line is never
  counted twice on one foot, as an overlap with itself.
- **Refused wordings.** Tests check that the wordings listed above are refused, and that lines like
  them aren't. The generated towns cover `the end`, loops, places beyond a break, numbered cross
  streets and parts that share a house number. Generated schedules cover the months, hours, weeks
  and dots. Finding the number in a street's name is checked on examples.
- **The records and the report.** For the generated towns, the records' columns are compared with
  the model's, and so is the report's list of refused lines, overlaps, carried sides, jogs and gaps,
  and its totals. The explanation under each refused line is checked on examples.
- **Reading schedules.** Generated ones, in varied wordings, have to keep their days, hours and
  months. Those that repeat a weekly day, or lack a range's end, have to be refused. Other unclear
  wordings are checked on examples.
- **Reading everything else.** The proofs take as given how the files are read, how the list is
  split into lines, how the rest of each line is read, and which spellings are the same name. Line
  endings, ranges of numbers and directions in names are checked on generated input, and the rest on
  examples.
- **Finishing.** Only tests show that a run finishes without a panic. The scripts in test/ try
  networks of 96,000 blocks.

## How long it takes
- A network of 96,000 blocks with a list of 96,000 lines takes about 4 seconds and 110 MB.
- Each line's time grows with its own street, to about 12 ms where 20,000 blocks share one name, or
  under a second for `the dead end` if they never meet.
- A street of 96,000 blocks with no numbers takes about a second. A network of that size that jogs
  at every corner, with a line for each curb of those streets, takes about 10 seconds.
- The search is repeated for each corner that a name fits, so one line takes most of a minute if
  48,000 parts of its street all jog along the cross street that it names.
- A halfway line takes up to about twice as long as its whole stretch, unless that's a ring which is
  closed by a whole grid of jogs. One such line took a minute with 7 by 7 corners, and a larger grid
  would take far longer.

## Finding your way in the code
NOTES.md has the rules that must always hold, and the smaller rules that this page leaves out. The
modules in src/ do these jobs, and each one's tests are beside it.

| Job | Modules |
|-|-|
| Running the command | `main` |
| Reading the network | `tables`, `network`, `segment` and `names` |
| Working out a street's parts, jogs and carried sides | `groups`, `parts`, `jogs` and `carrying` |
| Reading a line | `description` and `schedule` |
| Tracing a line, with its checks in order | `tracing` |
| Refusing wordings that can mean two things | `refusals` and `breaks` |
| Finding places, and the stretch between them | `places`, `searching` and `paths` |
| Halving a stretch | `halfway`, `direction` and `halves` |
| Choosing curb by its side or its house numbers | `curb_spans` and `ranges` |
| Applying the list, and cutting the curbs | `plan` and `pieces` |
| Writing the results | `records` and `report` |

For the claims, `meaning` says what a line means, `road` what a path is, `halves` where its middle
is, and `carrying` which side is odd. `reversal` has the claim on blocks that are drawn
backward, and the longer arguments are in src/proofs/.

The slow model is in src/model.tests and src/model_report.tests. src/drawing.tests generates the
towns, and src/trials.tests compares the program with the model on them.
