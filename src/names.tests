test "case, punctuation and abbreviations don't matter" {
  expect key("First Avenue") == key(" 1ST  Ave.")
  expect key("North Main Street") == key("N. Main St")
  expect key("St. Mary’s Road") == key("St Marys Rd")
  expect key("Martin Luther King, Jr. Blvd") == key("martin luther king jr boulevard")
  expect key("CAÑADA Way") == key("Cañada\u{a0}way")
  expect landmark_key("The Bridge") == landmark_key("bridge")
  expect landmark_key("the West Circle") == landmark_key("West Circle")
}

test "different streets keep different keys" {
  expect key("Elm Street") != key("Elm Court")
  expect key("N Main St") != key("S Main St")
  expect key("E Street") != key("East Street")
  expect key("Avenue N") != key("Avenue North")
  expect landmark_key("the E Loop") != landmark_key("the East Loop")
}

test "a street's type can be left off" {
  expect short_key(key("First Avenue")) == key("First")
  expect short_key(key("Court Street")) == key("Court")
  expect short_key(key("East Street")) == key("East")
  expect short_key(key("North Main Street")) == key("N Main")
  expect short_key(key("Broadway")) is none
  expect short_key(key("Avenue B")) is none
}
