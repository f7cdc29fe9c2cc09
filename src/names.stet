// Compares names the way that people write them, so that "First Avenue" is "1st Ave.".
import unicode

const street_types: Map<Text, Text> = Map.of_pairs([
  ("alley", "aly"),
  ("avenue", "ave"),
  ("av", "ave"),
  ("boulevard", "blvd"),
  ("circle", "cir"),
  ("court", "ct"),
  ("crescent", "cres"),
  ("drive", "dr"),
  ("highway", "hwy"),
  ("lane", "ln"),
  ("loop", "loop"),
  ("parkway", "pkwy"),
  ("place", "pl"),
  ("road", "rd"),
  ("square", "sq"),
  ("street", "st"),
  ("terrace", "ter"),
  ("trail", "trl"),
  ("way", "way"),
])

const directions: Map<Text, Text> = Map.of_pairs([
  ("north", "n"),
  ("south", "s"),
  ("east", "e"),
  ("west", "w"),
  ("northeast", "ne"),
  ("northwest", "nw"),
  ("southeast", "se"),
  ("southwest", "sw"),
])

const ordinals: Map<Text, Text> = Map.of_pairs([
  ("first", "1st"),
  ("second", "2nd"),
  ("third", "3rd"),
  ("fourth", "4th"),
  ("fifth", "5th"),
  ("sixth", "6th"),
  ("seventh", "7th"),
  ("eighth", "8th"),
  ("ninth", "9th"),
  ("tenth", "10th"),
  ("eleventh", "11th"),
  ("twelfth", "12th"),
  ("thirteenth", "13th"),
  ("fourteenth", "14th"),
  ("fifteenth", "15th"),
  ("sixteenth", "16th"),
  ("seventeenth", "17th"),
  ("eighteenth", "18th"),
  ("nineteenth", "19th"),
  ("twentieth", "20th"),
])

const tens: Map<Text, Int> = Map.of_pairs([
  ("twenty", 20),
  ("thirty", 30),
  ("forty", 40),
  ("fifty", 50),
  ("sixty", 60),
  ("seventy", 70),
  ("eighty", 80),
  ("ninety", 90),
])

const short_street_types: Set<Text> = Set.of(street_types.values())
const short_directions: Set<Text> = Set.of(directions.values())

// The words of a phrase in lower case, without periods, commas or apostrophes.
pub fn words(phrase: Str) -> List<Text> {
  var plain = ""
  for char in unicode.name_key(phrase).chars {
    if char is '\'' | '’' { continue }
    plain.push_char(if char is '.' | ',' or char.is_space() { ' ' } else { char })
  }

  plain.words().map(word => "{word}")
}

// Two names are the same if they have the same key.
pub fn key(name: Str) -> Text {
  claim result == key_of(name)

  key_of_words(words(name))
}

fn key_of_words(written: [Text]) -> Text {
  var parts = written.map(word => street_types.get(word) else ordinals.get(word) else word)
  own_name = find_direction_as_name(parts)
  for i, edit word in parts {
    if i != own_name and directions.get(word) is some(short) { word = short }
  }

  parts.join(" ")
}

fn is_direction(word: Str) -> Bool { directions.has(word) or short_directions.has(word) }

// If a name has only directions and a street type, one of them is the street's own name. That one
// isn't abbreviated, since S St NW isn't South St NW.
fn find_direction_as_name(parts: [Text]) -> Int? {
  other = parts.find_where(word => not is_direction(word)) else return parts.size - 1
  is_only_type =
    short_street_types.has(parts[other]) and parts[other + 1..].all(word => is_direction(word))
  if not is_only_type { return none }
  if other == 0 { 1 } else { other - 1 }  // It comes before the type, except as in "Avenue N".
}

// The key that a street goes by for short, as "1st" for "1st ave", if it ends in a street type.
pub fn short_key(street_key: Str) -> Str? {
  (rest, some(last)) = street_key.cut_last(' ') else return none
  if short_street_types.has(last) { rest } else { none }
}

// What else people may call a street, by leaving off its directions or its last word, as "main" for
// "n main st" or "main cove". These are too loose to assign a line by, but they put one in doubt.
pub fn loose_keys(street_key: Str) -> List<Text> {
  parts = street_key.words().list()
  first = parts.find_where(word => not is_direction(word)) else return []
  last = parts.find_last_where(word => not is_direction(word)) else panic("there's a first")
  var keys = List<Text>()
  for start in 0..=first {
    for end in max(start + 1, last)..=last + 1 { keys.push(parts[start..end].join(" ")) }
  }

  keys.filter(key => key != street_key and key != short_key(street_key))
}

// The numbers in a street's name, as 5 for "w 5th st" or "route 5", and 21 for "twenty-first ave".
pub fn numbers_in(street_key: Str) -> List<Int> {
  var numbers = List<Int>(), tens_before = 0
  for word in street_key.split_in(ascii_set(" -#")) {
    if read_number(word) is some(number) {
      numbers.push(if number < 10 { tens_before + number } else { number })
    }

    tens_before = tens.get(word) else 0
  }

  numbers
}

// Reads "5", "5th", "fifth" or "fiftieth".
fn read_number(word: Str) -> Int? {
  if word.strip_suffix("ieth") is some(stem) { return tens.get("{stem}y") }
  numeral: Str = ordinals.get(word) else word
  digit_count = numeral.skip(0, ascii_set("0123456789"))
  if numeral[digit_count..] is not "" | "st" | "nd" | "rd" | "th" { return none }
  numeral[..digit_count].to_int()
}

// "The bridge" and "bridge" are the same landmark.
pub fn landmark_key(name: Str) -> Text {
  claim result == landmark_key_of(name)

  key_of_words(without_the(words(name)))
}

fn without_the(written: [Text]) -> [Text] {
  if written is ["the", _, ..] { written[1..] } else { written }
}

// Claims use these two in place of `key` and `landmark_key`, since a proof knows nothing about a
// call that could run out of memory. To a proof, an optional result is just none then.
pub spec fn key_of(name: Str) -> Text {
  opaque
  key_if_any(name) else ""
}

pub spec fn landmark_key_of(name: Str) -> Text {
  opaque
  landmark_key_if_any(name) else ""
}

fn key_if_any(name: Str) -> Text? { key_of_words(words(name)) }
fn landmark_key_if_any(name: Str) -> Text? { key_of_words(without_the(words(name))) }
