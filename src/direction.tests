import ./paths { Span }
import ./towns

fn nodes(names: Str) -> Set<Point> { Set.of(names.words().map(name => Point.node(name))) }

// The legs run from p to q. Each of a, b and x is the end of another part of Elm Street.
fn is_reversible(jogs: Str, starts: Str, goals: Str) -> Bool {
  var rows: List<Text> = ["E,Elm St,p,q,90,,,,"]
  for end in ["a", "b", "x"] { rows.push("{end},Elm St,{end},{end}2,90,,,,") }
  for jog in jogs.words() { rows.push("{jog},Ash St,{jog[..1]},{jog[1..]},9,,,,") }
  leg = Step { from: :node("p"), span: Span { segment: 0, start: 0, end: 90 }, to: :node("q") }
  course = Course { legs: [leg], starts: nodes(starts), goals: nodes(goals) }
  course.is_reversible(towns.of(rows.map(row => row[..]), jog: 9), 0)
}

test "a stretch is reversible if it has a start and a goal at each end, or a jog away" {
  expect is_reversible("", starts: "p q", goals: "p q")
  expect is_reversible("ap qb", starts: "p b", goals: "a q")
  expect not is_reversible("", starts: "p q", goals: "q")
  expect not is_reversible("qb", starts: "p b", goals: "a q")
}

test "a ring is reversible if jogs lead from the start and to the goal at both of its ends" {
  expect is_reversible("ap qb aq pb", starts: "a", goals: "b")
  expect is_reversible("px xq", starts: "p q", goals: "x")
}

test "a ring isn't reversible if the way back would pass a corner twice" {
  expect not is_reversible("px xq", starts: "p", goals: "q")
  expect not is_reversible("pa ab bq", starts: "a", goals: "b")
  expect not is_reversible("ap qb xa xb xp xq", starts: "a", goals: "b")
}
