fn cover(start: Feet, end: Feet, schedule: Str, line: Int = 1) -> Cover {
  Cover { start, end, line, schedule }
}

test "a curb that nothing covers is one unscheduled piece" {
  expect cut(300, []) == [Piece { start: 0, end: 300, status: :unscheduled }]
}

test "a curb is cut where its schedule changes, and nowhere else" {
  covers = [cover(200, 250, "Fri"), cover(0, 100, "Mon"), cover(100, 150, "Mon")]
  expect cut(300, covers) == [
    Piece { start: 0, end: 150, status: :scheduled("Mon") },
    Piece { start: 150, end: 200, status: :unscheduled },
    Piece { start: 200, end: 250, status: :scheduled("Fri") },
    Piece { start: 250, end: 300, status: :unscheduled },
  ]
}

test "where two schedules disagree, neither wins" {
  covers = [cover(0, 200, "Mon", line: 1), cover(150, 300, "Fri", line: 2)]
  expect cut(300, covers).map(piece => piece.status)
    == [:scheduled("Mon"), :conflict, :scheduled("Fri")]
  expect overlaps(300, covers) == [Overlap { start: 150, end: 200, covers, is_conflict: true }]
}

test "lines that agree overlap without a conflict" {
  covers = [cover(0, 300, "Mon", line: 1), cover(10, 20, "Mon", line: 2)]
  expect cut(300, covers) == [Piece { start: 0, end: 300, status: :scheduled("Mon") }]
  expect overlaps(300, covers) == [Overlap { start: 10, end: 20, covers, is_conflict: false }]
}

type Mark = Int where 0 <= it <= 8

test "a foot is in an overlap just when several lines cover it" (drawn: List<(Mark, Mark, Bool)>) {
  covers = drawn.map(((a, b, is_monday)) => {
    cover(min(a, b), max(a, b), if is_monday { "Mon" } else { "Fri" })
  })

  found = overlaps(8, covers)
  for foot in 0..8 {
    expected = covers.filter(each => each.start <= foot and foot < each.end)
    here = found.filter(overlap => overlap.start <= foot and foot < overlap.end)
    expect here.size == if expected.size > 1 { 1 } else { 0 }
    for overlap in here {
      expect overlap.covers == expected
      expect overlap.is_conflict == expected.any(each => each.schedule != expected[0].schedule)
    }
  }
}
