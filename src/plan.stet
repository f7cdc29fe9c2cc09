// Applies the whole list to the network.
import unicode
import ./curb_spans { CurbSpan }
import ./description { Sides, Unreadable }
import ./network { Network, SegmentIndex }
import ./pieces { Cover, Piece }
import ./refusals { Untraced }
import ./segment { Side }
import ./tracing

pub type Reason = unreadable(Unreadable) | untraced(Untraced)

// A line of the list that wasn't assigned to any curb.
pub data Refusal { line: Int, text: Text, reason: Reason }

data Assignment { line: Int, sides: Sides, schedule: Text, curbs: List<CurbSpan> }

pub data Curb { segment: SegmentIndex, side: Side, covers: List<Cover>, pieces: List<Piece> }

pub data Plan {
  curbs: List<Curb>,
  assigned_count: Size,
  refusals: List<Refusal>,
  // The blocks that an odd or even line sweeps by sides that were taken from their neighbors.
  carried: List<SegmentIndex>,
}

// The network's curbs are numbered in order, with each segment's left one first.
fn curb_index(segment: SegmentIndex, side: Side) -> Int {
  2 * segment + if side is :left { 0 } else { 1 }
}

pub fn Plan.curbs_of(self, segment: SegmentIndex) -> [Curb] {
  @curbs[curb_index(segment, :left)..=curb_index(segment, :right)]
}

spec fn is_skipped(written: Str) -> Bool {
  unicode.trim(written).is_empty() or unicode.trim(written).starts_with("#")
}

spec fn is_traced(town: Network, written: Str) -> Bool {
  description.read(unicode.trim(written)) returns wanted and tracing.curbs_of(town, wanted) succeeds
}

// Whether this line of the list is traced onto this curb, with the cover's feet and schedule.
spec fn is_traced_to(
  town: Network,
  written: Str,
  segment: SegmentIndex,
  side: Side,
  cover: Cover,
) -> Bool {
  description.read(unicode.trim(written)) returns wanted
    and tracing.curbs_of(town, wanted) returns curbs
    and cover.schedule == wanted.schedule
    and any curb in curbs { is_cover_of(curb, segment, side, cover) }
}

spec fn is_cover_of(curb: CurbSpan, segment: SegmentIndex, side: Side, cover: Cover) -> Bool {
  curb.span.segment == segment
    and curb.side == side
    and curb.span.start == cover.start
    and curb.span.end == cover.end
}

// What old Macs and word processors put in place of LF. Each comes before any that's part of it.
const other_line_endings: List<Text> = [
  "\r\r\n",
  "\r\n",
  "\r",
  "\u{b}",
  "\u{85}",
  "\u{2028}",
  "\u{2029}",
]

pub fn make(town: Network, list: Str) -> Plan {
  var text: Text = list
  for ending in other_line_endings { text = text.replace(ending, "\n") }
  apply_lines(town, text.lines())
}

fn apply_lines(town: Network, lines: [Str]) -> Plan {
  // Both curbs of every segment are there once, and each is covered from end to end.
  claim result.curbs.size == 2 * town.segments.size
  claim every index, curb in result.curbs {
    curb.segment == index / 2
      and (curb.side is :left) == (index % 2 == 0)
      and pieces.is_tiling(curb.pieces, town.segments[index / 2].length)
  }

  // A curb has the stretches that were traced onto it, and no others.
  claim every curb in result.curbs {
    every cover: Cover {
      curb.covers.has(cover)
        == (1 <= cover.line <= lines.size
          and not is_skipped(lines[cover.line - 1])
          and is_traced_to(town, lines[cover.line - 1], curb.segment, curb.side, cover))
    }
  }

  // Each foot's status follows from those, and a curb is cut only where that changes.
  claim every curb in result.curbs { pieces.follow(curb.pieces, curb.covers) }

  // The lines that can't be traced are refused, and every line is counted.
  claim every line: Int {
    result.refusals.any(refusal => refusal.line == line)
      == (1 <= line <= lines.size
        and not is_skipped(lines[line - 1])
        and not is_traced(town, lines[line - 1]))
  }

  claim result.assigned_count + result.refusals.size
    == lines.count(written => not is_skipped(written))

  var assignments = List<Assignment>(), refusals = List<Refusal>()
  for index, written in lines {
    invariant assignments.size + refusals.size == lines[..index].count(each => not is_skipped(each))
    invariant every number: Int {
      refusals.any(refusal => refusal.line == number)
        == (1 <= number <= index
          and not is_skipped(lines[number - 1])
          and not is_traced(town, lines[number - 1]))
    }

    invariant every segment: SegmentIndex {
      every side: Side {
        every cover: Cover {
          is_assigned(assignments, segment, side, cover)
            == (1 <= cover.line <= index
              and not is_skipped(lines[cover.line - 1])
              and is_traced_to(town, lines[cover.line - 1], segment, side, cover))
        }
      }
    }

    text = unicode.trim(written)
    if text.is_empty() or text.starts_with("#") { continue }
    line = index + 1
    assignments.push(assign(town, line, text) catch reason {
      refusals.push(Refusal { line, text, reason })
      continue
    })
  }

  Plan {
    curbs: cut_curbs(town, assignments),
    assigned_count: assignments.size,
    refusals,
    carried: carried_blocks(town, assignments),
  }
}

fn carried_blocks(town: Network, assignments: [Assignment]) -> List<SegmentIndex> {
  var blocks = Set<SegmentIndex>()
  for assignment in assignments {
    if assignment.sides is :both { continue }
    for curb in assignment.curbs {
      if not town.segments[curb.span.segment].has_numbers() { blocks.add(curb.span.segment) }
    }
  }

  blocks.keys().sorted()
}

fn assign(town: Network, line: Int, text: Str) -> Assignment {
  wanted = description.read(text) catch e { fail Reason.unreadable(e) }
  curbs = tracing.curbs_of(town, wanted) catch e { fail Reason.untraced(e) }
  Assignment { line, sides: wanted.sides, schedule: wanted.schedule, curbs }
}

spec fn is_assigned(
  assignments: [Assignment],
  segment: SegmentIndex,
  side: Side,
  cover: Cover,
) -> Bool {
  any assignment in assignments {
    cover.line == assignment.line
      and cover.schedule == assignment.schedule
      and any curb in assignment.curbs { is_cover_of(curb, segment, side, cover) }
  }
}

// Each curb's covers, in the order of `curb_index`.
fn covers_by_curb(town: Network, assignments: [Assignment]) -> List<List<Cover>> {
  claim result.size == 2 * town.segments.size
  claim every at, own in result {
    every cover: Cover {
      own.has(cover) == is_assigned(assignments, at / 2, side_at(at), cover)
    }
  }

  var covers = List.filled(2 * town.segments.size, List<Cover>())
  for done, assignment in assignments {
    invariant every at, own in covers {
      every cover: Cover {
        own.has(cover) == is_assigned(assignments[..done], at / 2, side_at(at), cover)
      }
    }

    for count, CurbSpan { span, side } in assignment.curbs {
      invariant every at, own in covers {
        every cover: Cover {
          own.has(cover)
            == (is_assigned(assignments[..done], at / 2, side_at(at), cover)
              or (cover.line == assignment.line
                and cover.schedule == assignment.schedule
                and any curb in assignment.curbs[..count] {
                  is_cover_of(curb, at / 2, side_at(at), cover)
                }))
        }
      }

      covers[curb_index(span.segment, side)].push(Cover {
        start: span.start,
        end: span.end,
        line: assignment.line,
        schedule: assignment.schedule,
      })
    }
  }

  covers
}

spec fn side_at(index: Int) -> Side {
  if index % 2 == 0 { :left } else { :right }
}

fn cut_curbs(town: Network, assignments: [Assignment]) -> List<Curb> {
  claim result.size == 2 * town.segments.size
  claim every index, curb in result {
    curb.segment == index / 2
      and curb.side == side_at(index)
      and pieces.is_tiling(curb.pieces, town.segments[index / 2].length)
      and pieces.follow(curb.pieces, curb.covers)
      and every cover: Cover {
        curb.covers.has(cover) == is_assigned(assignments, curb.segment, curb.side, cover)
      }
  }

  covers = covers_by_curb(town, assignments)
  var curbs = List<Curb>()
  for segment, block in town.segments {
    for side in Side.all {
      own = covers[curb_index(segment, side)]
      curbs.push(Curb { segment, side, covers: own, pieces: pieces.cut(block.length, own) })
    }
  }

  curbs
}
