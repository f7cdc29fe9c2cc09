// Sorts blocks into groups that join up through the nodes that they share.
import graph
import ./network { SegmentIndex }
import ./segment { Segment }

pub type Groups {
  pub readonly count: Size,
  // Whether any of the blocks form a loop, of one block or several.
  pub readonly has_loop: Bool,
  // A number for each block's group, in the order in which the blocks were given.
  pub readonly by_block: List<Size>,
  first_block_by_node: Map<Text, Size>,
}

pub fn Groups.of(segments: [Segment], blocks: [SegmentIndex]) -> Groups {
  var joined = graph.UnionFind.new(), first_block_by_node = Map<Text, Size>(), count = blocks.size
  for i, index in blocks {
    for node in [segments[index].start_node[..], segments[index].end_node[..]] {
      first = first_block_by_node.get_or_insert(node, i)
      if first != i and joined.union(i, first) { count -= 1 }
    }
  }

  // A group with no loop has one block fewer than it has nodes.
  has_loop = blocks.size > first_block_by_node.size - count
  Groups { count, has_loop, by_block: joined.labels(blocks.size), first_block_by_node }
}

// The number of the group that has this node.
pub fn Groups.at(self, node: Str) -> Size? { @by_block[try @first_block_by_node.get(node)] }
