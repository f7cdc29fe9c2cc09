import ./description
import ./towns

fn traced(town: Network, where_to_sweep: Str) -> List<Text> {
  curbs_of(town, description.read("{where_to_sweep}, Mondays")).map(curb => {
    "{town.segments[curb.span.segment].id} {curb.side.name} {curb.span.start}-{curb.span.end}"
  })
}

test "the odd side is followed across a block that was drawn backward" {
  stretch = each("from First to the bridge", "between the bridge and 1st Avenue")
  expect traced(towns.example(), "Elm Street, odd side, {stretch}")
    == ["E1 left 0-500", "E2 right 150-400"]
}

test "a whole street includes a curb with no houses" {
  expect traced(towns.example(), "Elm, even, whole street")
    == ["E1 right 0-500", "E2 left 0-400", "E3 right 0-300"]
}

test "a house at either end brings its whole lot" {
  town = towns.example()
  expect traced(town, "Elm, odd, First to 149") == ["E1 left 0-250"]
  expect traced(town, "Elm, odd, 151 to Second") == ["E1 left 250-500"]
  expect traced(town, "Elm, both, First to 101") == ["E1 left 0-10", "E1 right 0-10"]
}

test "a range covers the curb in front of its numbers" {
  town = towns.example()
  expect traced(town, "Elm, odd, 150 to 250") == ["E1 left 250-500", "E2 right 200-400"]
  expect traced(town, "Elm, both, 300 block") == ["E3 left 0-300"]
  expect traced(town, "Elm, even, 300 block") fails Untraced.no_such_numbers(_)
}

test "the end is used only if there's one that it can be" {
  town = towns.example()
  expect traced(town, "Elm, odd, Third to the dead end") == ["E3 left 0-300"]
  expect traced(town, "Elm, odd, First to the end").size == 3
  expect traced(town, "Elm, odd, Third to the end") fails Untraced.several_paths(_, _)
}

test "a loop has two ways round, but its numbers have one" {
  town = towns.example()
  expect traced(town, "Oak, odd, First to Second") fails Untraced.several_paths(_, _)
  expect traced(town, "Oak, odd, First to #1") fails Untraced.several_paths(_, _)
  expect traced(town, "Oak, odd, 1 to 49") == ["O1 left 0-500"]
}

test "both ways round a loop are the same stretch if it's all one house's lot" {
  town = towns.of(["1,Elm St,a,a,90,1,1,2,4"], ["gate,1,30"])
  expect traced(town, "Elm, odd, 1 to the gate") == ["1 left 0-90"]
  expect traced(town, "Elm, even, 2 to the gate") fails Untraced.several_paths(_, _)
}

test "a cross street that's met twice is ambiguous, unless it's both ends" {
  town = towns.of([
    "1,Elm St,a,b,40,1,3,2,4",
    "2,Elm St,b,c,90,5,9,6,8",
    "3,Main St,a,x,9,,,,",
    "4,Main St,b,y,9,,,,",
    "5,Ash St,c,z,9,,,,",
  ])
  expect traced(town, "Elm, odd, Main to Ash") fails Untraced.several_paths(_, _)
  expect traced(town, "Elm, odd, Main to Main") == ["1 left 0-40"]
  expect traced(town, "Elm, odd, Ash to Ash") fails Untraced.no_length
}

test "a name that fits two things is ambiguous" {
  town = towns.of(
    ["1,Elm St,a,b,90,1,9,2,8", "2,Elm Ct,a,x,9,,,,", "3,Park Ave,b,y,9,,,,"],
    ["the park,1,30", "hydrant,1,10", "hydrant,1,20"],
  )
  expect traced(town, "Elm, odd, whole street") fails Untraced.several_streets(_, _)
  expect traced(town, "Elm St, odd, Elm to Park") fails Untraced.several_paths(_, _)
  expect traced(town, "Elm St, odd, Elm to hydrant") fails Untraced.several_paths(_, _)
  expect traced(town, "Elm St, odd, Elm to the park") == ["1 left 0-30"]
  expect traced(town, "Elm St, odd, Elm to Park Ave") == ["1 left 0-90"]
}

test "a landmark that's listed with and without its article may be either point" {
  town = towns.of(
    ["1,Elm St,a,b,90,1,9,2,8", "2,Park Ave,a,y,9,,,,"],
    ["the West Circle,1,30", "West Circle,1,60"],
  )
  expect traced(town, "Elm, odd, Park to West Circle") fails Untraced.several_paths(_, _)
}

test "what isn't on the street isn't found" {
  town = towns.example()
  expect traced(town, "Ash, odd, whole street") fails Untraced.unknown_street("Ash")
  place = each("Third", "the bridge", "101", "the dead end", "Oak")
  expect traced(town, "Oak, odd, First to {place}") fails Untraced.unknown_place(_, _)
}

test "a path doesn't leave its street to cross a break" {
  town =
    towns.of(["1,Elm St,a,b,9,1,9,,", "2,Ash St,b,c,9,,,,", "3,Elm St,c,d,9,11,19,,"], ["gate,3,9"])
  expect traced(town, "Elm, odd, 1 to the gate") fails Untraced.no_path(_)
  expect traced(town, "Elm, odd, 1 to 19") == ["1 left 0-9", "3 left 0-9"]
}

test "a street in several parts has no one end, however that's spelled" {
  town = towns.of(["1,Elm St,a,b,9,1,9,,", "2,Ash St,a,c,9,,,,", "3,Elm St,c,d,9,11,19,,"])
  stretch = each("1 to the end", "from The End to 19", "between Ash and end", "Pine to the end")
  expect traced(town, "Elm, odd, {stretch}") fails Untraced.end_of_parts(0)
}

test "blocks that are listed out of order are one part if they join up" {
  town = towns.of([
    "1,Elm St,a,b,9,1,9,,",
    "2,Elm St,d,c,9,29,21,,",
    "3,Elm St,c,b,9,19,11,,",
    "4,Ash St,a,x,9,,,,",
  ])
  expect traced(town, "Elm, odd, Ash to the end").size == 3
}

test "a number may be a cross street's, but not its own street's or one's that doesn't meet it" {
  town = towns.of([
    "1,7th St,a,b,50,1,9,,",
    "2,Fifth Ave,a,x,9,,,,",
    "3,W 9th St,y,b,9,,,,",
    "4,3 Ave,x,z,9,,,,",
  ])
  expect traced(town, "7th St, odd, between 9 and 5") fails Untraced.numbered_streets([2, 1])
  expect traced(town, "7th St, odd, 5 to W 9th") fails Untraced.numbered_streets([1])
  expect traced(town, "7th St, odd, 5 to 7") == ["1 left 20-40"]
  expect traced(town, "7th St, odd, 3 to 5") == ["1 left 10-30"]
}

test "a block with no odd side stops the whole line" {
  town = towns.of(["1,Elm St,a,b,9,1,9,2,8", "2,Elm St,b,c,9,,,,", "3,Elm St,c,d,9,11,20,,"])
  expect traced(town, "Elm, odd, whole street") fails Untraced.unknown_side(1, :odd)
  expect traced(town, "Elm, odd, 1 to 19") fails Untraced.unknown_side(2, :odd)
  expect traced(town, "Elm, both, whole street").size == 6
}

test "a number that's on two blocks is ambiguous" {
  town = towns.of(["1,Elm St,a,b,50,1,9,2,8", "2,Elm St,b,c,50,9,17,10,18"])
  expect traced(town, "Elm, odd, 1 to 11") fails Untraced.repeated_number(9, 0, 1)
  expect traced(town, "Elm, odd, 1 to 7") == ["1 left 0-40"]
  expect traced(town, "Elm, even, 1 to 18").size == 2
}

test "a lot that's less than a foot wide isn't passed off as assigned" {
  town = towns.of(["1,Elm St,a,b,10,1,999,,"])
  expect traced(town, "Elm, odd, 1 to 3") fails Untraced.no_length
}

test "a direction is abbreviated unless it's the street's own name" {
  town = towns.of([
    "1,S St NW,a,b,9,,,,",
    "2,South St NW,c,d,9,,,,",
    "3,W Court St,e,f,9,,,,",
    "4,West Court Street,f,g,9,,,,",
  ])
  expect traced(town, "S Street Northwest, both, whole street") == ["1 left 0-9", "1 right 0-9"]
  expect traced(town, "West Court Street, both, whole street")
    == ["3 left 0-9", "3 right 0-9", "4 left 0-9", "4 right 0-9"]
}

test "a short name isn't taken for one street when it may be another" {
  other = each("N Oak St", "Oak St NW", "Oak Cove")
  town = towns.of([
    "1,Elm St,a,b,9,1,9,,",
    "2,Elm St,b,c,9,11,19,,",
    "3,Ash St,a,x,9,1,9,,",
    "4,Oak Ct,b,y,9,1,9,,",
    "5,{other},c,z,9,1,9,,",
  ])
  expect traced(town, "Oak, odd, whole street") fails Untraced.several_streets("Oak", [2, 3])
  expect traced(town, "Elm, odd, Ash to Oak") fails Untraced.several_streets("Oak", [2, 3])
  expect traced(town, "Elm, odd, Ash to Oak Ct") == ["1 left 0-9"]
}

// Elm St jogs from b to c, along 2nd Ave.
fn jogging_town(more: [Str] = []) -> Network {
  var rows: List<Str> = [
    "E1,Elm St,a,b,400,101,199,100,198",
    "E2,Elm St,d,c,300,298,200,299,201",
    "F1,1st Ave,a,x,200,,,,",
    "S1,2nd Ave,b,c,60,,,,",
    "S2,2nd Ave,c,y,200,2,48,1,49",
    "T1,3rd Ave,d,z,200,,,,",
  ]
  rows.extend(more)
  towns.of(rows, jog: 60)
}

test "a path crosses a jog, and sweeps none of it" {
  expect traced(jogging_town(), "Elm, odd, First to Third") == ["E1 left 0-400", "E2 right 0-300"]
  expect traced(jogging_town(), "Elm, odd, Second to Second") fails Untraced.no_length
}

test "a jog's corners are one place for the street that jogs, and two for the cross street" {
  town = jogging_town()
  expect traced(town, "Elm, odd, First to Second") == ["E1 left 0-400"]
  expect traced(town, "Elm, odd, Second to Third") == ["E2 right 0-300"]
  expect traced(town, "Second, odd, the dead end to Elm") fails Untraced.several_paths(_, _)
}

test "paths that differ only in jogs are one stretch, but don't hide another" {
  twin = "S3,2nd Ave,c,b,50,,,,"
  expect traced(jogging_town([twin]), "Elm, odd, First to Third").size == 2
  bypass = ["E3,Elm St,p,q,90,,,,", "A1,Ash St,b,p,9,,,,", "A2,Ash St,q,c,9,,,,", twin]
  expect traced(jogging_town(bypass), "Elm, odd, First to Third") fails Untraced.several_paths(_, _)
}

test "the end is beyond the jogs, if they join every part" {
  line = "Elm, odd, First to the end"
  expect traced(jogging_town(), line) == ["E1 left 0-400", "E2 right 0-300"]
  expect traced(jogging_town(["E3,Elm St,p,q,90,,,,"]), line) fails Untraced.end_of_parts(0)
  expect traced(jogging_town(["A1,Ash St,d,a,9,,,,"]), line) fails Untraced.unknown_place(_, _)
}

test "a halfway line covers the half that begins at its first place" {
  expect traced(towns.example(), "Elm, odd, from First halfway to the bridge") == ["E1 left 0-375"]
  expect traced(towns.example(), "Elm, odd, the bridge halfway to First")
    == ["E1 left 375-500", "E2 right 150-400"]
  town = jogging_town(["S3,2nd Ave,c,b,50,,,,"])
  expect traced(town, "Elm, odd, the end halfway to First") == ["E1 left 350-400", "E2 right 0-300"]
  expect traced(town, "Elm, odd, Second halfway to Third") == ["E2 right 150-300"]
}

test "a stretch that could start at either end has no one half" {
  town = towns.of(["1,Elm St,a,b,40,1,3,2,4", "2,Main St,a,b,9,,,,"])
  (from, to) = (each("Main", "the end"), each("Main", "the end"))
  expect traced(town, "Elm, odd, {from} to {to}") == ["1 left 0-40"]
  expect traced(town, "Elm, odd, {from} halfway to {to}") fails Untraced.either_half
  ring = jogging_town(["A1,Ash St,d,a,9,,,,"])
  expect traced(ring, "Elm, odd, Second halfway to Second") fails Untraced.either_half
}

test "only one half of a one-foot stretch is assigned" {
  town = towns.of(["1,Elm St,a,b,1,1,1,,", "2,Ash St,a,x,9,,,,"])
  expect traced(town, "Elm, odd, Ash halfway to the end") == ["1 left 0-1"]
  expect traced(town, "Elm, odd, the end halfway to Ash") fails Untraced.no_length
}

fn crossed_by(first: Str, second: Str) -> Network {
  rows: List<Text> = [
    "1,Elm St,a,b,40,1,9,,",
    "2,Elm St,b,c,20,11,19,,",
    "3,{first},a,x,9,,,,",
    "4,{second},b,y,9,,,,",
    "5,Oak St,c,z,9,,,,",
  ]
  towns.of(rows.map(row => row[..]), ["the halfway,2,0"])
}

test "a name that ends with halfway is still a name" {
  town = crossed_by("Ash St", "Old Halfway Rd")
  stretch = each("from Old Halfway to Oak", "old halfway to 19", "from the halfway to Oak")
  expect traced(town, "Elm, odd, {stretch}") == ["2 left 0-20"]
  expect traced(town, "Elm, odd, Old Halfway halfway to Oak") == ["2 left 0-10"]
}

test "a line is ambiguous if halfway may or may not be part of a name" {
  town = crossed_by("Old Rd", each("Old Halfway Rd", "N Old Halfway Rd"))
  expect traced(town, "Elm, odd, Old Halfway to Oak") fails Untraced.halfway_or_name(
    "Old",
    "Old Halfway",
  )
  expect traced(town, "Elm, odd, Old Rd halfway to Oak") == ["1 left 0-30"]
}

test "a line is ambiguous if it may start at a landmark or halfway from a turning circle" {
  town = towns.of(
    ["1,Elm St,a,b,40,1,9,,", "2,Elm St,b,b,20,,,,", "3,Oak St,a,x,9,,,,"],
    ["dead end halfway,1,20"],
  )
  expect traced(town, "Elm, odd, the dead end halfway to Oak") fails Untraced.halfway_or_name(_, _)
}

// A railway breaks Elm St between c and d. 1st Ave crosses at b.
fn railway_town(more: [Str], landmarks: [Str] = []) -> Network {
  var rows: List<Str> = [
    "1,Elm St,a,b,40,1,9,,",
    "2,Elm St,b,c,40,11,19,,",
    "3,Elm St,d,e,40,21,29,,",
    "4,1st Ave,b,w,9,,,,",
  ]
  rows.extend(more)
  towns.of(rows, landmarks)
}

test "a cross street is reached if any of its corners is" {
  town = railway_town(["5,Oak Ave,a,e,99,,,,", "6,Oak Ct,a,x,9,,,,"])
  expect traced(town, "Elm, odd, First to Oak") == ["1 left 0-40"]
}

test "a landmark beyond a break raises doubt unless it stands exactly at a dead end" {
  (line, near) = ("Elm, odd, First to the tracks", each("tracks,2,40", "tracks,2,30"))
  expect traced(railway_town([], [near, "tracks,3,0"]), line).size == 1
  town = railway_town(["5,Oak Ave,e,x,9,,,,"], [near, each("tracks,3,1", "tracks,3,40")])
  expect traced(town, line) fails Untraced.name_beyond_break(0, "the tracks")
}

test "a place beyond a break isn't reached just because both ends name it" {
  town = railway_town(["5,Oak Ct,a,b,99,,,,", "6,Oak Ave,e,x,9,,,,"])
  expect traced(town, "Elm, odd, Oak to Oak") fails Untraced.name_beyond_break(0, "Oak")
  expect traced(town, "Elm, odd, Oak Ct to Oak Ct") == ["1 left 0-40"]
}

test "a line with several faults is refused for the one that's checked first" {
  town = railway_town(
    ["5,Elm St,e,e,9,,,,", "6,5th Ave,a,v,9,,,,", "7,Oak Ct,a,x,9,,,,", "8,Oak Cove,c,y,9,,,,"],
    ["gate,1,10", "gate,1,20", "gate,3,10", "end halfway,1,5"],
  )
  expect traced(town, "Elm, odd, the end halfway to 5") fails Untraced.halfway_or_name(_, _)
  expect traced(town, "Elm, odd, the end to 5") fails Untraced.numbered_streets(_)
  expect traced(town, "Elm, odd, the dead end to the end") fails Untraced.end_of_parts(_)
  expect traced(town, "Elm, odd, Pine to the dead end") fails Untraced.end_at_loop(_, _)
  expect traced(town, "Elm, odd, Oak to Pine") fails Untraced.unknown_place(_, _)
  expect traced(town, "Elm, odd, the gate to Oak") fails Untraced.several_streets(_, _)
  expect traced(town, "Elm, odd, First to the gate") fails Untraced.name_beyond_break(_, _)
}
