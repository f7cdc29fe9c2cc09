// Applies the whole list to the network.
import unicode
import ./description { Unreadable }
import ./network { Network, SegmentIndex }
import ./pieces { Cover, Piece }
import ./segment { Side }
import ./tracing { CurbSpan, Untraced }

pub type Reason = unreadable(Unreadable) | untraced(Untraced)

// A line of the list that wasn't assigned to any curb.
pub data Refusal { line: Int, text: Text, reason: Reason }

data Assignment { line: Int, schedule: Text, curbs: List<CurbSpan> }

pub data Curb { segment: SegmentIndex, side: Side, covers: List<Cover>, pieces: List<Piece> }

pub data Plan { curbs: List<Curb>, assigned_count: Size, refusals: List<Refusal> }

// The network's curbs are numbered in order, with each segment's left one first.
fn curb_index(segment: SegmentIndex, side: Side) -> Int {
  2 * segment + if side is :left { 0 } else { 1 }
}

pub fn Plan.curbs_of(self, segment: SegmentIndex) -> [Curb] {
  @curbs[curb_index(segment, :left)..=curb_index(segment, :right)]
}

pub fn make(town: Network, list: Str) -> Plan {
  // Both curbs of every segment are there once, and each is covered from end to end.
  claim result.curbs.size == 2 * town.segments.size
  claim every index, curb in result.curbs {
    curb.segment == index / 2
      and (curb.side is :left) == (index % 2 == 0)
      and pieces.is_tiling(curb.pieces, town.segments[index / 2].length)
  }

  var assignments = List<Assignment>(), refusals = List<Refusal>()
  for index, written in list.trim_prefix("\u{feff}").lines() {
    text = unicode.trim(written)
    if text.is_empty() or text.starts_with("#") { continue }
    line = index + 1
    assignments.push(assign(town, line, text) catch reason {
      refusals.push(Refusal { line, text, reason })
      continue
    })
  }

  Plan { curbs: cut_curbs(town, assignments), assigned_count: assignments.size, refusals }
}

fn assign(town: Network, line: Int, text: Str) -> Assignment {
  wanted = description.read(text) catch e { fail Reason.unreadable(e) }
  curbs = tracing.curbs_of(town, wanted) catch e { fail Reason.untraced(e) }
  Assignment { line, schedule: wanted.schedule, curbs }
}

fn cut_curbs(town: Network, assignments: [Assignment]) -> List<Curb> {
  var covers = List.filled(2 * town.segments.size, List<Cover>())
  for assignment in assignments {
    for CurbSpan { span, side } in assignment.curbs {
      covers[curb_index(span.segment, side)].push(Cover {
        start: span.start,
        end: span.end,
        line: assignment.line,
        schedule: assignment.schedule,
      })
    }
  }

  var curbs = List<Curb>()
  for segment, block in town.segments {
    for side in Side.all {
      own = covers[curb_index(segment, side)]
      curbs.push(Curb { segment, side, covers: own, pieces: pieces.cut(block.length, own) })
    }
  }

  curbs
}
