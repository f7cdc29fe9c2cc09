test "case, punctuation and abbreviations don't matter" {
  expect key("First Avenue") == key(" 1ST  Ave.")
  expect key("North Main Street") == key("N. Main St")
  expect key("St. Mary’s Road") == key("St Marys Rd")
  expect key("Martin Luther King, Jr. Blvd") == key("martin luther king jr boulevard")
  expect key("CAÑADA Way") == key("Cañada\u{a0}way")
  expect landmark_key("The Bridge") == landmark_key("bridge")
  expect landmark_key("the West Circle") == landmark_key("West Circle")
}

test "different streets keep different keys" {
  expect key("Elm Street") != key("Elm Court")
  expect key("N Main St") != key("S Main St")
  expect key("E Street") != key("East Street")
  expect key("Avenue N") != key("Avenue North")
  expect landmark_key("the E Loop") != landmark_key("the East Loop")
}

test "a street's type can be left off" {
  expect short_key(key("First Avenue")) == key("First")
  expect short_key(key("Court Street")) == key("Court")
  expect short_key(key("East Street")) == key("East")
  expect short_key(key("North Main Street")) == key("N Main")
  expect short_key(key("Broadway")) is none
  expect short_key(key("Avenue B")) is none
}

test "a street's loose names leave off its directions or its last word" {
  expect loose_keys(key("North Main Street")) == ["main", "main st"]
  expect loose_keys(key("South St NW")) == ["south", "south st", "st"]
  expect loose_keys(key("Elm Hill Cove")) == ["elm hill"]
  expect loose_keys(key(each("Elm Hill Road", "Broadway", "North"))).is_empty()
}

test "a street's number is found however it's written" {
  five = each("5 Ave", "5th Ave", "Fifth Ave", "W 5th St", "5TH ST. NW", "Route #5", "I-5", "Fifth")
  expect numbers_in(key(five)) == [5]
  expect numbers_in(key(each("21st St", "Twenty-First St", "East Twenty First Street"))) == [21]
  spelled = ["Second St", "Third St", "Twentieth St", "Fortieth St", "Ninety-Ninth St"]
  expect spelled.flat_map(name => numbers_in(key(name))) == [2, 3, 20, 40, 99]
  expect numbers_in(key(each("Elm St", "Oak Rd", "Row5 St", "5A Ave", "Forty Oaks Dr"))).is_empty()
}

test "names that are built from parts have the same key just when the parts are the same" {
  around = [["", ""], ["North", "N"], ["West", "W."], ["Southeast", "SE"]]
  own_names = ["Main", "Court", "St Marys", "Park Lane", "North", "N", "West", "W", "South", "S"]
  types = [["Street", "St"], ["Avenue", "Ave"], ["Court", "Ct"]]
  var keys = Set<Text>()
  for before in around {
    for own in own_names {
      for kind in types {
        for after in around {
          in_full = key("{before[0]} {own} {kind[0]} {after[0]}")
          for i in 0..8 {
            written = "{before[i % 2]} {own} {kind[i / 2 % 2]} {after[i / 4]}"
            expect (written, key(written)) == (written, in_full)
          }

          expect (in_full, keys.add(in_full)) == (in_full, true)
        }
      }
    }
  }
}
