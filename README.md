# curbs

Turns a street sweeping list, with lines such as

    Elm Street, odd side, from First to the bridge, second Tuesdays

into a schedule for each side of each block. It traces each line through your street network, works
out left and right from the address ranges, and cuts blocks where the schedule changes. It reports
overlaps, unswept gaps and lines that could mean more than one thing, and never guesses at those.

## Running it

    stet build
    tmp/main example/streets.csv example/list.txt --landmarks example/landmarks.csv

The records go to standard output, or to the file that `--out` names. The report goes to standard
error, so add `2> report.txt` to keep it. The example has one ambiguous line and one conflict.

| Exit code | Meaning |
|-|-|
| 0 | Every line was assigned, and none overlap. There may be gaps. |
| 1 | The records were written, but a line wasn't assigned or some lines overlap. |
| 2 | An option or an input file is wrong. Nothing was written. |
| 3 | The records couldn't be written. |

## The network
A CSV file with a row for each block, and these columns in any order. Others are ignored.

| Column | Holds |
|-|-|
| `segment` | The block's id |
| `street` | The street's name |
| `from_node`, `to_node` | Ids for where its drawing starts and ends. Blocks meet where they share a node. |
| `length_ft` | Its length in whole feet |
| `left_from`, `left_to`, `right_from`, `right_to` | Each curb's house numbers at `from_node` and at `to_node`. Both are blank or 0 if it has none. |

Landmarks are optional, in a CSV file with the columns `name`, `segment` and `offset_ft`. Left,
right and all distances are as seen from `from_node`.

## The list
Each line is `street, side, stretch, schedule`. Blank lines and those that start with `#` are skipped.

- **Street.** Case and the usual abbreviations don't matter, and `First` will do for `1st Ave`.
  Leave out any comma that's in a name.
- **Side.** `odd side`, `even side` or `both sides`.
- **Stretch.** `from A to B` or `between A and B`, where each end is a cross street, a landmark, a
  house number, `the end` or `the dead end`. Or a range of numbers, as in `101 to 149`, `101-149` or
  `the 100 block`. Or `whole street`.
- **Schedule.** Days, then hours and months if you like: `second Tuesdays`, `1st & 3rd Fri`,
  `Mon-Fri 8-10am`, `Wednesdays, 22:00-02:00, April to November`. Put a semicolon between days that
  have different hours.

If a line has more than one path, as on a loop or where a cross street jogs, write it as a range of
house numbers, or add a landmark for the corner that you mean.

## The records
A row of CSV for each piece of each curb, such as these from the example:

    segment,street,side,parity,from_ft,to_ft,status,schedule,lines
    E1,Elm St,right,even,0,200,scheduled,"Mondays, 08:00-10:00",4
    E1,Elm St,right,even,200,250,conflict,,4 5
    E1,Elm St,right,even,250,500,scheduled,"Thursdays, 08:00-10:00",5

`status` is `scheduled`, `unscheduled`, or `conflict` where lines give different schedules. `lines`
has the numbers of the list's lines that cover any of the piece.

## What's proved, and what's tested
Proved, for every run that finishes:
- Both curbs of every segment are cut into pieces that cover their length in whole feet, with no
  gaps or overlaps.
- Given the stretches that were traced onto a curb, each foot has the schedule that they agree on,
  is in conflict if they disagree, and is unscheduled if there are none. The curb is cut only where
  that changes.
- A side is called odd or even exactly when the address ranges settle it.
- Reversing a segment's drawing changes neither which curb is odd or even, nor which feet are in
  front of a range of house numbers.

Only tested:
- Tracing a line to its curbs, refusing the ambiguous ones, and that reversing a drawing leaves the
  final records the same on the ground. These are checked foot by foot on thousands of generated
  towns, against a slow model that tries every path.
- Reading the files, names and schedules, and writing the records and the report.
- Size. A network of 96,000 segments with a list of 96,000 lines takes about 4 seconds and 100 MB.
