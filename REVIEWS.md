# Reviews
Two of the bugs below are still open: the first review's 3 (`West`) and the second's 3 (`Route 9`).
The lines of the other five are now refused.

## 2027-01-08, at e617250
Three bugs. In each, a line is assigned wrongly or by a guess, with no warning and exit code 0.

### What was tried
- 42,000 random towns with loops, jogs, bridges, landmarks and reversed blocks, against a new model
  that tries every path foot by foot. Of 1.27 million `from A to B` and halfway lines, 159,000 were
  assigned, 60,000 of them halfway. The same lines were refused and the same feet swept, with no
  panic. The model follows NOTES.md, so it can't show that a rule there is wrong.
- Some 40 schedules, 25 stretches and 14 pairs of similar street names, by hand.
- Files that are empty, cut short, doubled or in UTF-16, or have byte-order marks, CR endings or
  ragged rows. The largest lengths and house numbers. `--out` through links, onto an input and onto
  a folder. The records piped back in. None of these showed a bug.
- 96,000 blocks with 96,000 lines: 4 s, or 8 s as halfway lines with `--jog 500`, or 11 s where
  24,000 landmarks share one name.

### Bugs, worst first
Each network below has this header, and is run as `tmp/main streets.csv list.txt`.

    segment,street,from_node,to_node,length_ft,left_from,left_to,right_from,right_to

**1. Weeks that are written after their day go to the next day.**

    E1,Elm St,a,b,400,101,199,100,198

    Elm Street, odd side, whole street, Tuesdays, first and third, and Fridays

- Right: first and third Tuesdays and every Friday, or else a refusal, as `Tue 1st & 3rd` gets by
  itself. Nothing here says "first and third Fridays" (NOTES.md, rules 3 and 4).
- Seen: the curb is scheduled for `Tuesdays and first and third Fridays`, so both days are wrong.
  `Tuesdays 1st & 3rd, Fridays` gets the same, and `Tue 2nd and Fri 8-10am` becomes
  `Tuesdays and second Fridays, 08:00-10:00`.

**2. "To the end" goes the wrong way on a cul-de-sac whose turning circle is drawn.**

    E1,Elm St,a,b,400,101,199,100,198
    E2,Elm St,b,c,300,201,249,200,248
    E3,Elm St,c,c,150,251,259,,
    M,Main St,a,x,100,,,,
    F,First Ave,b,y,100,,,,

    Elm Street, odd side, from First to the end, Mondays

- Right: refused as ambiguous, as it is without E3. Elm leaves Main, crosses First and stops at the
  circle, which is the likelier "end". SPEC.md rules out guesswork, and NOTES.md says that "the end"
  is any place where the street stops.
- Seen: it sweeps E1, from First back to Main, and nothing toward the circle.
  `from First halfway to the end` likewise sweeps 200-400 ft of E1.

**3. A short name that's a direction is taken for one of two streets.**

    E1,Elm St,a,b,400,101,199,100,198
    E2,Elm St,b,c,300,201,299,200,298
    O,Oak St,a,x,100,,,,
    A,West St,b,y,100,,,,
    B,West Cove,c,z,100,,,,

    Elm Street, odd side, from Oak to West, Mondays
    West, both sides, whole street, Tuesdays

- Right: both lines are ambiguous, as they are with Main St and Main Cove. NOTES.md says so of a
  short name that's also another street's without its last word.
- Seen: both are assigned as if they said West St. So is `North`, with North St and North Plaza.

### For the owner to decide
README.md or NOTES.md names each of these rules or gaps, but they could hurt. These lines are
assigned with no warning:
- **Medians.** Where a divided road is drawn as two roadways, each with numbers on its outer curb,
  `odd side, whole street` also sweeps the median curb of the even roadway.
- **`The dead end` beyond a jog.** If Elm has a dead end each way from First, and jogs before one,
  `from First to the dead end` takes the other. It's refused only once `--jog` takes in the jog.
- **`201 to 49`** sweeps 49 to 201, though it may be short for 201 to 249. `201-49` is refused.
- **A range over two streets with one name.** `101-299` sweeps part of each Elm St if the numbers
  that they share are all below 100, though `whole street` would be refused.
- **Similar names that raise no doubt.** `A` is taken for A St where Avenue A crosses too, `Fifth`
  for 5th St beside 5 Ave, `21st` for 21st St beside Twenty-First Ave, `St Paul` for St Paul Ct
  beside Saint Paul Ave, and `Main` for Main Ct beside Main St Ext. E Row and East Row are one street.
- **Hours.** `11:30-01:00` runs until 1 at night, `10:00-11pm` starts at 22:00, and in
  `Mon; Thu 1-3pm` the Mondays have no hours.

And these are of other kinds:
- A town that has already made up a landmark named `Second halfway` now has
  `from Second halfway to Old` refused as ambiguous. The ticket says that other wordings keep their
  answers. The same goes for Old Halfway Rd where Old Rd crosses too.
- One halfway line on a ring that's closed by a 7-by-7 grid of jogs took 75 s. No real town seems
  likely to have one.

Two more aren't written down anywhere:
- A curb numbered 500 to 0 is read as 251 houses, though 500 to a blank is refused. If the 0 stands
  for "unknown", `even side, 500-598` gets 2 of its 400 feet.
- A page break (form feed) doesn't end a line. If nothing else separates a comment from the line
  after it, that line is skipped without being reported.

## 2027-01-08, second review, at 873a19d
Four more bugs. In each, a line is assigned wrongly or by a guess, with no warning and exit code 0.
The code hasn't changed since the review above.

### What was tried
- Ranges of numbers, a house at one end, `whole street` and overlapping lines, on 15,000 random
  streets with loops, breaks, bridges, mixed numbers and lots under a foot, against a new
  foot-by-foot model. Of 67,900 lines, 26,800 were assigned. The records, refused lines, overlaps,
  count of gaps, totals and exit codes all agreed. This model follows NOTES.md too.
- By hand: names that fit a place on each side of a break, commas in a stretch, punctuation in
  numbered streets, and some 30 schedules.
- Options that are repeated or come first, input from pipes, and output that can't be written.
- A county of 200 towns with the same street names (90,000 blocks, 4,000 lines): 3 s. One curb with
  10,000 lines, one line 1,000 times, and a divided road of 300 blocks: under a second each.

### Bugs, worst first
The networks have the header above, and are run in the same way.

**1. A name that fits two cross streets is taken for one, if the other is beyond a jog or a break.**

    E1,Elm St,a,b,400,101,199,100,198
    E2,Elm St,b,c,400,201,299,200,298
    E3,Elm St,d,e,400,301,399,300,398
    A,Oak Ct,a,x,100,,,,
    F,First Ave,b,y,100,,,,
    S,Second Ave,c,d,60,,,,
    B,Oak Ave,e,z,100,,,,

    Elm Street, odd side, from First to Oak, Mondays

- Right: ambiguous, since Oak Ct is one way from First and Oak Ave is the other. NOTES.md says so of
  a short name that's also another street's without its last word, where that street crosses at
  another corner. The line is refused if Oak Ave is renamed N Oak Ave or Oak Cove.
- Seen: it sweeps E1, toward Oak Ct. `--jog 60` gets it refused. But without row S, as at a railway,
  it's assigned even with `--jog 500`, and so is `from First halfway to Oak`. Two landmarks named
  `the bridge`, on E1 and E3, go the same way. The first review saw this only for `the dead end`.

**2. Cross streets after a comma become weeks of the month.**

    E1,Elm St,a,b,400,101,199,100,198
    E2,Elm St,b,c,400,201,299,200,298
    E3,Elm St,c,d,400,301,399,300,398
    A,First Ave,a,w,100,,,,
    B,Second Ave,b,x,100,,,,
    C,Third Ave,c,y,100,,,,
    D,Fourth Ave,d,z,100,,,,

    Elm Street, odd side, between First and Second, Third and Fourth, Mondays

- Right: refused. Third and Fourth cross Elm, so it may well mean two blocks on every Monday
  (NOTES.md, rule 3). `from First to Second, Third to Fourth, Mondays` is refused.
- Seen: E1 gets `third and fourth Mondays`, and E3 gets nothing. With `second Tuesdays` in place of
  `Mondays`, E1 gets `second, third and fourth Tuesdays`.

**3. A cross street's number is missed if a bracket, a slash or an en dash touches it.**

    E1,Elm St,a,b,400,1,99,2,98
    E2,Elm St,b,c,400,101,199,100,198
    R,Main St (Route 9),b,x,100,,,,
    O,Oak St,c,y,100,,,,

    Elm Street, odd side, from 9 to Oak, Mondays

- Right: ambiguous, as it is with plain `Route 9`. NOTES.md says that any numeral in a street's name
  counts as its number.
- Seen: 9 is taken for a house, so it sweeps 32-400 ft of E1 as well as E2. The same happens with
  `Route 9/Main St`, `US 1/9` and `US–9`.

**4. A range of days that's written with dots loses its middle.** On bug 2's network:

    Elm Street, odd side, whole street, Mon...Fri

- Right: Monday to Friday, or else a refusal, as `Mon…Fri` gets with a one-character ellipsis.
- Seen: `Mondays and Fridays`. `Mon..Fri` gets the same.

### For the owner to decide
Each of these exits with 0. README.md or NOTES.md gives the rule behind all but the last.
- **`Both sides` may sweep one.** `both sides, the 300 block` leaves out a curb with no numbers, as
  along a park. `both sides, 101 to 149` and `151 to 199` leave out numbers 100 and 150. These show
  only among the gaps.
- **A full name raises no doubt.** `Main Street, odd side, whole street` stops where Main St goes on
  as N Main St.
- **A street whose name starts with `#`.** A line for `#5 Rd` is skipped as a comment.
- **`97-03`** sweeps 3 to 97, though it may be short for 97 to 103.
- **`--landmarks` given twice** uses only the second file. A name that's in both is then no longer
  ambiguous, and `--out` will overwrite the first file.
