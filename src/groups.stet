// Sorts blocks into groups that join up through the nodes that they share.
import graph
import ./network { SegmentIndex }
import ./segment { Segment }

pub type Groups {
  pub readonly count: Size,
  // Whether any of the blocks form a loop, of one block or several.
  pub readonly has_loop: Bool,
  // Each given block's group. Groups are numbered from 0, in the order of their first blocks.
  pub readonly by_block: List<Size>,
  first_block_by_node: Map<Text, Size>,
}

pub fn Groups.of(segments: [Segment], blocks: [SegmentIndex]) -> Groups {
  var joined = graph.UnionFind.new(), first_block_by_node = Map<Text, Size>()
  for i, index in blocks {
    _ = joined.union(i, first_block_by_node.get_or_insert(segments[index].start_node, i))
    _ = joined.union(i, first_block_by_node.get_or_insert(segments[index].end_node, i))
  }

  var by_block = List<Size>(), count: Size = 0
  for i in 0..blocks.size {
    first = joined.find(i)  // A set's root is its smallest number.
    by_block.push(if first == i { count } else { by_block[first] })
    if first == i { count += 1 }
  }

  // A group with no loop has one block fewer than it has nodes.
  has_loop = blocks.size > first_block_by_node.size - count
  Groups { count, has_loop, by_block, first_block_by_node }
}

// The number of the group that has this node.
pub fn Groups.at(self, node: Str) -> Size? { @by_block[try @first_block_by_node.get(node)] }
