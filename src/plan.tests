import random
import ./drawing
import ./towns

test "a line that's refused changes nothing, and the rest go on" {
  good = "Elm, odd, First to Second, Mondays"
  sweeping =
    make(towns.example(), "\u{feff}# Ward 1\r\n{good}\r\n\r\nOak, odd, First to Second, Fri\r\nElm")
  expect sweeping.assigned_count == 1
  expect sweeping.refusals.map(refusal => refusal.line) == [4, 5]
  expect sweeping.curbs == make(towns.example(), "\n{good}").curbs
}

test "an empty network has no curbs" {
  sweeping = make(towns.of([]), "Elm, odd, whole street, Mondays")
  expect sweeping.curbs.is_empty() and sweeping.refusals.size == 1
}

test "a comment doesn't hide the lines after it, in a list with CR line endings" {
  sweeping = make(towns.example(), "# Ward 1\rElm, odd, whole street, Mondays\rElm\r")
  expect sweeping.assigned_count == 1
  expect sweeping.refusals.map(refusal => refusal.line) == [3]
}

const endings: List<Text> = [
  "\n",
  "\r\n",
  "\r\r\n",
  "\r",
  "\u{b}",
  "\u{85}",
  "\u{2028}",
  "\u{2029}",
]

test "a list means the same however each of its lines ends" (seed: Int) {
  var rng = random.new(seed)
  trial = drawing.draw_trial(edit rng)
  lines = trial.lines.flat_map(line => [["# Ward 1", " "][rng.below(2)], line.text()])
  mixed = lines.map(line => line + endings[rng.below(endings.size)]).join("")
  town = towns.from_model(trial.town)
  expect make(town, mixed) == make(town, lines.join("\n"))
}
