# Notes

## Open questions
SPEC.md doesn't settle these. Each has the cautious answer for now.

- **Do two lines with different schedules on one curb add up?** No. That stretch is marked as a
  conflict and gets neither. A curb that's swept twice has both schedules on one line.
- **May a block with no address ranges take its odd side from its neighbors?** No. A line that
  needs the odd or even side of such a block is reported, and none of it is assigned.
- **Does "101 to 399" include a bridge or a park on the way, which has no numbers?** No. It covers
  the curb in front of those numbers, and the rest is reported as a gap.

## Rules that must always hold
1. Each curb's pieces cover its length in whole feet, with no gaps or overlaps, counting the pieces
   that are marked unscheduled.
2. Reversing the direction in which a street was drawn never changes which side is swept, or which
   feet of it.
3. A description that could mean more than one thing is reported, and none of it is assigned.
4. A foot of curb has a schedule only if a line gives it that schedule and no line gives it another.
5. Nothing goes missing quietly: every line is assigned or reported, and so is every foot of curb.
6. A block is cut only where its schedule changes.
