import ./towns

test "segments are gathered into streets" {
  town = towns.example()
  expect town.streets.map(street => street.name)
    == ["Elm St", "1st Ave", "2nd Ave", "3rd Ave", "Oak Cir"]
  expect town.streets[0].segments == [0, 1, 2]
  expect town.segments[1].left == Addresses { at_start: 298, at_end: 200 }
  expect town.segments[2].right is none
  expect town.landmarks_named("Bridge") == [:along(segment: 1, offset: 150)]
}

test "a full name is preferred to a short one" {
  town = towns.of([
    "1,Elm St,a,b,9,,,,",
    "2,Elm Ct,b,c,9,,,,",
    "3,Broadway,c,d,9,,,,",
    "4,Broadway Ter,d,e,9,,,,",
  ])
  expect town.streets_named("Elm Street") == [0]
  expect town.streets_named("Elm") == [0, 1]
  expect town.streets_named("Broadway") == [2]
  expect town.streets_named("Elm Road").is_empty()
}

test "a spreadsheet's export is read, with its own order and extra columns" {
  town = read_network(
    "\u{feff}Street,SEGMENT,ward,from_node,to_node,length_ft,left_from,left_to,right_from,right_to"
      + "\r\nElm St, 7 ,3,a,b,90,0,0,2,8\r\n,,,,,,,,,\r\n"
  )
  expect town.segments.map(segment => (segment.id, segment.left)) == [("7", none)]
}

test "a landmark at a segment's end is at its node" {
  town = towns.of(["1,Elm St,a,b,9,,,,", "2,Elm St,b,c,9,,,,"], ["gate,1,9", "gate,2,0"])
  expect town.landmarks_named("the gate") == [:node("b")]
}

test "a bad network is refused, with its line" {
  (row, message) = each(
    ("1,Oak St,b,c,9,,,,", "segment 1 is listed twice"),
    ("2,.,b,c,9,,,,", "street is blank"),
    ("2,Oak St,,c,9,,,,", "from_node is blank"),
    ("2,Oak St,b,c,0,,,,", "length_ft can't be 0"),
    ("2,Oak St,b,c,9.5,,,,", `length_ft has to be a whole number, and not "9.5"`),
    ("2,Oak St,b,c,99999999999999999999,,,,", "length_ft is too large"),
    ("2,Oak St,b,c,9,1,,,", "left_to is blank"),
    ("2,Oak St,b,c,9,,,-2,8", `right_from has to be a whole number, and not "-2"`),
  )
  expect towns.of(["1,Elm St,a,b,9,,,,", row]) fails BadTable(e)
    and e == BadTable { line: 3, message }
}

test "a missing column or a short row is refused" {
  expect read_network("segment,name\n") fails BadTable {
    line: 1,
    message: "there's no column named street",
  }

  expect read_network("") fails BadTable { line: 1, .. }
  expect towns.of(["1,Elm St"]) fails BadTable { line: 2, .. }
}

test "a landmark has to be on a segment" {
  expect towns.of(["1,Elm St,a,b,9,,,,"], ["gate,2,0"]) fails BadTable {
    line: 2,
    message: "the network has no segment 2",
  }

  expect towns.of(["1,Elm St,a,b,9,,,,"], ["gate,1,10"]) fails BadTable {
    line: 2,
    message: "offset_ft is past the segment's end, at 9 ft",
  }
}
