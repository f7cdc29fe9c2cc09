# Notes

## Rules that must always hold
1. Each curb's pieces cover its length in whole feet, with no gaps or overlaps, counting the pieces
   that are marked unscheduled. A curb is cut only where its schedule changes.
2. Neither the direction in which blocks were drawn nor the order of their rows changes which side
   is swept, which feet of it, or which lines are refused.
3. A line that could mean more than one thing is reported, and none of it is assigned. That includes
   the wordings that README.md lists, and a line whose other meaning lies at a turning circle, or at
   another cross street or landmark beyond a break. README.md's known limits are the exceptions.
4. A foot of curb has a schedule only if a line gives it that schedule and no line gives it another.
5. Nothing goes missing quietly: every line is assigned or reported, and so is every foot of curb.
6. No line sweeps a foot of a street that it doesn't name, even where it crosses a jog.
7. A carried odd side never contradicts a numbered block that was found for it.
8. A halfway line sweeps nothing outside the stretch from A to B. Two that are assigned for the same
   side, from opposite ends, meet exactly: together they sweep all of it, and no foot twice.
9. A day gets only the weeks that are written directly before it, and a range never loses its
   middle.

## Other rules
Neither SPEC.md nor README.md gives these.

### The list and the report
- A line of the list may end with LF, CR LF or CR, or with a word processor's line break.
- A block on which two streets jog is a jog of each, and is listed under "Jogs" once for each.

### House numbers and sides
- Lot lines round down, measured from a curb's lowest number. A curb such as 1 to 10, with one odd
  end and one even, has every number in turn.
- If both of a block's curbs are odd, both are even, or either has both kinds of number, its sides
  are unsettled. An odd or even line over it is refused.
- A house at one end of a path brings its whole lot, and the far curb is cut straight across from
  it.
- A range of numbers may run past those that exist.

### Names
- A short name is ambiguous if it's also another street's without its directions or its last word,
  so "Main" isn't taken for Main Ct if there's a N Main St or a Main Cove. Nor is it taken for
  those. At an end of a stretch, such a street counts only if it crosses at some other corner. A
  name that's only directions raises no such doubt, so "West" is West St even beside West Cove.
- A direction that's a street's own name has to be spelled as in the network, since S St NW isn't
  South St NW. That also goes for "West" in "West Avenue N", and in "West Court" with no "Street".
- Ordinals in names are understood as words up to "twentieth". "Saint" isn't "St", "Mount" isn't
  "Mt" and "N.W." isn't "NW", so those have to be spelled as in the network.
- A numeral that's a word of a street's name counts as its number, and so does an ordinal, in words
  up to "ninety-ninth". So "from 5 to Oak" is refused where Route 5 or 5 Mile Rd crosses, as it is
  for 5th Ave. A hyphen or a "#" parts words, as in US-9, but a bracket, a slash or an en dash
  doesn't. So Main St (Route 9), US 1/9 and US–9 have no number, and nor do Five Points Rd and
  5A Ave.
- A landmark is a single point. A name that's listed twice on one street, with or without "the", may
  be either point.

### Paths, ends and breaks
- A path passes no point twice. Every place that a name fits is tried, and a path with no length,
  such as one of jogs alone, is left out. So "from Main to Main" is the whole of a crescent, and
  "from First to the end" is clear if First is the other end.
- On a street whose parts aren't all joined by jogs, "the end" is refused even if a landmark has
  that name. Unless that or a loop refuses the line, a landmark named "the end" or "the dead end"
  counts wherever it is.
- Two landmarks named "the dead end" count as any other two do. So if a break lies between them, the
  line is refused unless the far one is at a real dead end.
- Where both ends fit several cross streets or landmarks, reach is judged from each of them. So
  "from Oak to Oak" is ambiguous if Oak Ct crosses twice and Oak Ave is beyond a break.
- A ring that's closed only by a jog isn't a loop of the street's own, so it refuses neither end.
- Only the two parts that a jog joins have to share no house number. Parts that share one may still
  be joined by way of a third.

### Halfway lines
- Of the two nodes of a middle foot's block, the one whose id sorts first as text wins, so "10"
  beats "9". The foot goes to the half that comes from that node. The other half of a one-foot
  stretch has no length, and is refused.
- Where "Old" is a place on the street, "from Old Halfway to Second" is ambiguous even if "Old
  Halfway" only resembles a cross street, such as N Old Halfway Rd.
- A halfway line with a house number is told to use a range, once its street is found. If "from A to
  B" would be refused too, for anything but unsettled sides, that reason comes first, and decides
  the report's section.

### Schedules
- Only a leading zero marks a start as on the 24-hour clock, so "10:00-11pm" is an hour, from 22:00,
  with no warning.
- "Every second Tuesday", "first Mondays and Thursdays", "second last Friday" and "1:00-3:00" are
  refused as unclear. "Second Tuesdays", "first Mondays and every Thursday", "second and last
  Friday" and "1-3pm" aren't.
- A schedule is refused if it names a weekly day again for the same hours and months, as "Mon-Fri
  daily" and "Tuesdays, second Tuesday of the month" do.
- A week can't directly follow a run of days, as in "Mon-Fri 2nd Sat" or "weekdays 2nd Sat". A comma
  is enough to part a week from the day before it, and a dot isn't.
- Dots between two words count together across other punctuation, so "Mon.-.Fri" is refused. Those
  before a schedule's first word or after its last are ignored.
- Hours stop at a semicolon, so in "Mon; Thu 1-3pm" the Mondays have none.
- A range of days, hours or months needs two different ends, so "Sunday to Sunday" and "from April"
  are refused.
- Two schedules are the same if they have the same days for the same hours and months, so "Mon; Thu"
  is "Mondays and Thursdays". Ranges aren't added up: "January to December" differs from no months,
  and "Mon 8-9am; Mon 9-10am" from "Mon 8-10am".
