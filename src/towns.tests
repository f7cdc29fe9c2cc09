// Networks for the tests of several modules.
import ./jogs
import ./model { Town }
import ./network { Network }
import ./pieces { Feet }
import ./tables

pub const header =
  "segment,street,from_node,to_node,length_ft,left_from,left_to,right_from,right_to\n"

pub const example_streets: Str = embed "../example/streets.csv"
pub const example_landmarks: Str = embed "../example/landmarks.csv"

pub fn example() -> Network {
  var town = tables.read_network(example_streets)
  tables.read_landmarks(example_landmarks, edit town)
  town
}

pub fn of(rows: [Str], landmarks: [Str] = [], jog: Feet = 0) -> Network {
  var town = tables.read_network(header + rows.join("\n"))
  tables.read_landmarks("name,segment,offset_ft\n" + landmarks.join("\n"), edit town)
  jogs.add_to(edit town, jog)
  town
}

pub fn from_model(town: Town) -> Network {
  var rows = List<Text>()
  for i, block in town.blocks {
    ranges = block.ranges.map(range => range.map(((a, b)) => "{a},{b}") else ",").join(",")
    rows.push("{i},{block.street},{block.from},{block.to},{block.length},{ranges}")
  }

  landmarks = town.landmarks.map(each => "{each.name},{each.block},{each.offset}")
  of(rows.map(row => row[..]), landmarks.map(row => row[..]), town.jog)
}
