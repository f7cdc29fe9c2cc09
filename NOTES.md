# Notes

## Open questions
- "The dead end" raises no doubt about places beyond a break, but what of two landmarks that have
  that name? Today they count as any other two landmarks do, so the line is refused if the far one
  isn't at a real dead end.

## Rules that must always hold
1. Each curb's pieces cover its length in whole feet, with no gaps or overlaps, counting the pieces
   that are marked unscheduled.
2. Neither the direction in which blocks were drawn nor the order of their rows changes which side
   is swept, which feet of it, or which lines are refused.
3. A description that could mean more than one thing is reported, and none of it is assigned. That
   includes the wordings that README.md lists.
4. A foot of curb has a schedule only if a line gives it that schedule and no line gives it another.
5. Nothing goes missing quietly: every line is assigned or reported, and so is every foot of curb.
6. A block is cut only where its schedule changes.
7. No line sweeps a foot of a street that it doesn't name, even where it crosses a jog.
8. A carried odd side never contradicts a numbered block that was found for it.
9. Two assigned lines for the same side that come halfway from opposite ends of a stretch meet
   exactly: together they sweep all of it, and no foot twice.
10. A halfway line sweeps nothing outside the stretch from A to B.
11. A day gets only the weeks that are written directly before it, and a range never loses its
    middle.
12. A line is never assigned just because its other meaning lies at a turning circle, or at another
    cross street or landmark beyond a break, apart from the limits that README.md gives.

## Other rules
- Two lines with different schedules on one curb don't add up. That stretch is marked as a conflict
  and gets neither. A curb that's swept twice has both schedules on one line.
- A line that needs the odd or even side of a block whose sides are unsettled is reported, and none
  of it is assigned.
- A block on which two streets jog is a jog of each, and is listed under "Jogs" once for each.
- Only the two parts that a jog joins have to share no house number. Parts that share one may still
  be joined by way of a third.
- "101 to 399" covers the curb in front of those numbers. A bridge or a park on the way, which has
  no numbers, is reported as a gap.
- A line of the list may end with LF, CR LF or CR, or with a word processor's line break.
- A curb's house numbers share its length evenly. Lot lines round down, measured from the lowest
  number. A range such as 1 to 10, with one odd end and one even, has every number in turn.
- A curb with no numbers is the opposite of the one across the street. If both curbs are odd, both
  are even, or either has both kinds of number, the block has no odd or even side.
- A house at one end of a path brings its whole lot, and the far curb is cut straight across from
  it.
- A range of numbers may run past those that exist. It's ambiguous if two curbs share one of them.
- "101-49" is refused, since it may end at 149. "101 to 49" is 49 to 101.
- A path stays on its own street and that street's jogs, and passes no point twice. Every place that
  a name fits is tried, and a path with no length, such as one of jogs alone, is left out. So "from
  Main to Main" is the whole of a crescent, and "from First to the end" is clear if First is the
  other end.
- "The end" is any place where the street stops, other than a jog's corner. "The dead end" is one
  that no other street meets. On a street whose parts aren't all joined by jogs, "the end" is
  refused even if a landmark has that name. Unless that or a loop refuses the line, a landmark with
  either name counts wherever it is.
- A ring that's closed only by a jog isn't a loop of the street's own, so it refuses neither end.
- Where both ends fit several cross streets or landmarks, reach is judged from each of them. So
  "from Oak to Oak" is ambiguous if Oak Ct crosses twice and Oak Ave is beyond a break.
- If a stretch is an odd number of feet, its middle foot goes to one half. Of the two nodes of that
  foot's block, it's the half that comes from the one whose id sorts first as text, so "10" beats
  "9". The other half of a one-foot stretch has no length, and is refused.
- A halfway line is ambiguous if the stretch can be driven from A to B in either direction, as in
  "from Main halfway to Main" on a crescent, or "from the end halfway to the end".
- "From Old Halfway to Second" is the whole stretch if "Old Halfway" is a place on the street. It's
  ambiguous if "Old" is a place there, and "Old Halfway" is one too or resembles a cross street.
- A halfway line with a house number is told to use a range, once its street is found. If "from A to
  B" would be refused too, for anything but unsettled sides, that reason comes first, and decides
  the report's section.
- A landmark is a single point. A name that's listed twice on one street, with or without "the", may
  be either point.
- A street's full name beats another's short one: "Broadway" isn't Broadway Terrace if there's a
  Broadway. A line's own street has to be the only one that its name fits.
- A short name is ambiguous if it's also another street's without its directions or its last word,
  so "Main" isn't taken for Main Ct if there's a N Main St or a Main Cove. Nor is it taken for
  those. At an end of a stretch, such a street counts only if it crosses at some other corner.
- A direction that's a street's own name has to be spelled as in the network, since S St NW isn't
  South St NW. That also goes for "West" in "West Avenue N", and in "West Court" with no "Street".
- Ordinals in names are understood as words up to "twentieth". "Saint" isn't "St", "Mount" isn't
  "Mt" and "N.W." isn't "NW", so those have to be spelled as in the network.
- Any numeral in a street's name counts as its number, and so does any ordinal, in words up to
  "ninety-ninth". So "from 5 to Oak" is refused where Route 5 or 5 Mile Rd crosses, as it is for
  5th Ave. Five Points Rd and 5A Ave have no number.
- Only a leading zero marks a start as on the 24-hour clock, so "10:00-11pm" is an hour, from 22:00,
  with no warning.
- "Every second Tuesday", "first Mondays and Thursdays", "second last Friday" and "1:00-3:00" are
  refused as unclear. "Second Tuesdays", "first Mondays and every Thursday", "second and last
  Friday" and "1-3pm" aren't.
- A schedule is refused if it names a weekly day again for the same hours and months, as "Mon-Fri
  daily" and "Tuesdays, second Tuesday of the month" do.
- A week can't directly follow a run of days either, as in "Mon-Fri 2nd Sat" or "weekdays 2nd Sat".
  A comma is enough to part them, as in "Tue, 2nd Fri", and a dot isn't.
- Dots between two words count together across other punctuation, so "Mon.-.Fri" is refused. Those
  before a schedule's first word or after its last are ignored.
- Hours stop at a semicolon, so in "Mon; Thu 1-3pm" the Mondays have none.
- A range of days, hours or months needs two different ends, so "Sunday to Sunday" and "from April"
  are refused.
- Two schedules are the same if they have the same days for the same hours and months, so "Mon; Thu"
  is "Mondays and Thursdays". Ranges aren't added up: "January to December" differs from no months,
  and "Mon 8-9am; Mon 9-10am" from "Mon 8-10am".
- Lines that overlap with the same schedule are assigned, and still reported.
- Curb that only a refused line might cover stays unscheduled, and is reported as a gap.
