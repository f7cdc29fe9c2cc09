// A part of a street is a group of its blocks that join up through its own blocks. A street that
// jogs, or is broken by a railway, has several. A cluster is a group of parts that jogs join, and
// no path leads from one cluster to another.
import ./groups { Groups }
import ./network { Network, SegmentIndex, StreetIndex }

// The blocks of each of a street's parts.
pub fn parts_of(town: Network, street: StreetIndex) -> List<List<SegmentIndex>> {
  blocks = town.streets[street].segments
  var parts = Map<Size, List<SegmentIndex>>()
  for i, part in Groups.of(town.segments, blocks).by_block {
    parts.get_or_insert(part, []).push(blocks[i])
  }

  parts.values()
}

pub fn clusters_of(town: Network, street: StreetIndex) -> Groups {
  Groups.of(town.segments, town.streets[street].segments + town.streets[street].jogs)
}
