// Networks for the tests of several modules.
import ./jogs
import ./network { Network }
import ./pieces { Feet }
import ./tables

pub const header =
  "segment,street,from_node,to_node,length_ft,left_from,left_to,right_from,right_to\n"

pub const example_streets: Str = embed "../example/streets.csv"
pub const example_landmarks: Str = embed "../example/landmarks.csv"

pub fn example() -> Network {
  var town = tables.read_network(example_streets)
  tables.read_landmarks(example_landmarks, edit town)
  town
}

pub fn of(rows: [Str], landmarks: [Str] = [], jog: Feet = 0) -> Network {
  var town = tables.read_network(header + rows.join("\n"))
  tables.read_landmarks("name,segment,offset_ft\n" + landmarks.join("\n"), edit town)
  jogs.add_to(edit town, jog)
  town
}
