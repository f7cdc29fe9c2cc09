// Cuts one curb into pieces, wherever its schedule changes.

// A distance along a segment, from the end where its drawing starts.
pub type Feet = Int where it >= 0

// What one line of the list asks for on one curb. It includes foot `start` and stops before `end`.
pub data Cover { start: Feet, end: Feet, line: Int, schedule: Text }

pub type Status = unscheduled | scheduled(Text) | conflict

pub data Piece { start: Feet, end: Feet, status: Status }

// The pieces run from 0 to `length`, each has some length, and each starts where the last ended.
pub spec fn is_tiling(pieces: [Piece], length: Int) -> Bool {
  if pieces.size == 0 { return length == 0 }
  pieces[0].start == 0
    and pieces[pieces.size - 1].end == length
    and (every piece in pieces { piece.start < piece.end })
    and (every i in 1..pieces.size { pieces[i - 1].end == pieces[i].start })
}

// Whether the list gives this foot this status.
pub spec fn is_status_of(status: Status, covers: [Cover], foot: Int) -> Bool {
  match status {
    :unscheduled => every cover in covers { not (cover.start <= foot < cover.end) }
    :scheduled(schedule) => (any cover in covers { cover.start <= foot < cover.end })
      and (every cover in covers {
        if cover.start <= foot < cover.end { cover.schedule == schedule }
      })
    :conflict => any a in covers {
      any b in covers {
        a.start <= foot < a.end and b.start <= foot < b.end and a.schedule != b.schedule
      }
    }
  }
}

// Each foot has the status that the covers give it, and neighboring pieces differ.
pub spec fn follow(pieces: [Piece], covers: [Cover]) -> Bool {
  (every piece in pieces {
    every foot in piece.start..piece.end { is_status_of(piece.status, covers, foot) }
  }) and every i in 1..pieces.size { pieces[i - 1].status != pieces[i].status }
}

fn Cover.includes(self, foot: Feet) -> Bool { @start <= foot < @end }

fn status_at(covers: [Cover], foot: Feet) -> Status {
  claim is_status_of(result, covers, foot)

  first = covers.first_where(cover => cover.includes(foot)) else return :unscheduled
  is_disputed = covers.any(cover => cover.includes(foot) and cover.schedule != first.schedule)
  if is_disputed { :conflict } else { :scheduled(first.schedule) }
}

// The next place after `foot` where a cover starts or ends, or else the end of the curb.
fn next_boundary(covers: [Cover], foot: Feet, length: Feet) -> Feet {
  require foot < length
  claim foot < result <= length
  claim every cover in covers {
    not (foot < cover.start < result) and not (foot < cover.end < result)
  }

  var next = length
  for cover in covers {
    if foot < cover.start < next { next = cover.start }
    if foot < cover.end < next { next = cover.end }
  }

  next
}

pub fn cut(length: Feet, covers: [Cover]) -> List<Piece> {
  claim is_tiling(result, length)
  claim follow(result, covers)

  var pieces = List<Piece>(), start: Feet = 0
  while start < length {
    end = next_boundary(covers, start, length)
    status = status_at(covers, start)
    if pieces.size > 0 and pieces[pieces.size - 1].status == status {
      pieces[pieces.size - 1].end = end
    } else {
      pieces.push(Piece { start, end, status })
    }

    start = end
  }

  pieces
}

// A stretch of curb that's covered by the same two or more lines throughout.
pub data Overlap { start: Feet, end: Feet, covers: List<Cover>, is_conflict: Bool }

// Each of its feet has just its covers, and is in conflict if it says so.
spec fn Overlap.is_true_of(self, covers: [Cover]) -> Bool {
  @start < @end and @covers.size > 1 and every foot in @start..@end {
    @is_conflict == is_status_of(:conflict, covers, foot) and every cover: Cover {
      @covers.has(cover) == (covers.has(cover) and cover.start <= foot < cover.end)
    }
  }
}

pub fn overlaps(length: Feet, covers: [Cover]) -> List<Overlap> {
  claim every overlap in result { overlap.is_true_of(covers) }
  claim every foot in 0..length {
    (covers.count(cover => cover.start <= foot < cover.end) > 1)
      == any overlap in result { overlap.start <= foot < overlap.end }
  }

  var found = List<Overlap>(), start: Feet = 0
  while start < length {
    end = next_boundary(covers, start, length)
    here = covers.filter(cover => cover.includes(start))
    if here.size > 1 {
      is_conflict = status_at(here, start) is :conflict
      found.push(Overlap { start, end, covers: here, is_conflict })
    }

    start = end
  }

  found
}
