// Finds each street's jogs: the short blocks of other streets that join its parts end to end.
import ./network { Network, SegmentIndex, StreetIndex }
import ./parts { Numbers, parts_of }
import ./pieces { Feet }

pub fn add_to(edit town: Network, max_length: Feet) {
  var short_by_start = Map<Text, List<SegmentIndex>>()
  for index, block in town.segments {
    if block.length <= max_length {
      short_by_start.get_or_insert(block.start_node, []).push(index)
    }
  }

  if short_by_start.is_empty() { return }
  for street in 0..town.streets.size { town.set_jogs(street, find(town, street, short_by_start)) }
}

fn find(
  town: Network,
  street: StreetIndex,
  short_by_start: Map<Text, List<SegmentIndex>>,
) -> List<SegmentIndex> {
  parts = parts_of(town, street)
  if parts.size == 1 { return [] }
  part_by_end = parts_by_end(town, street, parts)
  numbers = parts.map(part => Numbers.on(town, part))
  var jogs = List<SegmentIndex>(), is_shared = Map<(Size, Size), Bool>()
  for node, near in part_by_end {
    short = short_by_start.get(node) else continue
    for index in short {
      far = part_by_end.get(town.segments[index].end_node) else continue
      if far == near { continue }  // This also rules out the street's own blocks.
      if not is_shared.get_or_insert_by((near, far), () => numbers[near].overlap(numbers[far])) {
        jogs.push(index)
      }
    }
  }

  jogs.sorted()
}

// Each node that has just one of the street's block ends, and the part that it's in.
fn parts_by_end(
  town: Network,
  street: StreetIndex,
  parts: [List<SegmentIndex>],
) -> Map<Text, Size> {
  var ends = Map<Text, Size>()
  for part, segments in parts {
    for index in segments {
      for node in [town.segments[index].start_node[..], town.segments[index].end_node[..]] {
        if town.streets_at(node).count(other => other == street) == 1 { ends[node] = part }
      }
    }
  }

  ends
}
