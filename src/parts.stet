// A part of a street is a group of its blocks that join up through its own blocks. A street that
// jogs, or is broken by a railway, has several. A cluster is a group of parts that jogs join, and
// no path leads from one cluster to another.
import ./groups { Groups }
import ./network { CurbRun, Network, SegmentIndex, StreetIndex }
import ./segment { HouseNumber, Parity, Side, parity_of }

// The blocks of each of a street's parts.
pub fn parts_of(town: Network, street: StreetIndex) -> List<List<SegmentIndex>> {
  blocks = town.streets[street].segments
  groups = Groups.of(town.segments, blocks)
  var parts = List.filled(groups.count, List<SegmentIndex>())
  for i, part in groups.by_block { parts[part].push(blocks[i]) }
  parts
}

pub fn clusters_of(town: Network, street: StreetIndex) -> Groups {
  Groups.of(town.segments, town.streets[street].segments + town.streets[street].jogs)
}

// Numbers are put in order by this key, so that the odd ones come before the even.
fn rank(number: HouseNumber) -> (Bool, HouseNumber) { (parity_of(number) is :even, number) }

// A part's house numbers. Each run starts and ends no earlier than the one before it.
pub type Numbers { curbs: List<CurbRun> }

pub fn Numbers.on(town: Network, part: [SegmentIndex]) -> Numbers {
  var curbs = List<CurbRun>()
  for parity in Parity.all {
    for segment in part {
      for side in Side.all {
        range = town.segments[segment].addresses(side) else continue
        run = range.run(parity, range.low(), range.high()) else continue
        curbs.push(CurbRun { segment, side, run })
      }
    }
  }

  curbs.sort_by(curb => rank(curb.run.first))

  // A run that lies inside an earlier one adds no numbers.
  var reached = (false, 0)
  curbs.retain(curb => {
    if rank(curb.run.last) <= reached { return false }
    reached = rank(curb.run.last)
    true
  })

  Numbers { curbs }
}

// A house number, and a block that has it in each of two parts.
pub data SharedNumber { number: HouseNumber, block: SegmentIndex, other_block: SegmentIndex }

// The lowest odd number that any two of these parts share, or else the lowest even one.
pub fn shared_number(parts: [Numbers]) -> SharedNumber? {
  for parity in Parity.all {
    var curbs = List<(Size, CurbRun)>()
    for part, numbers in parts {
      for curb in numbers.curbs {
        if parity_of(curb.run.first) == parity { curbs.push((part, curb)) }
      }
    }

    curbs.sort_by_int(((_, curb)) => curb.run.first)
    for i in 1..curbs.size {
      ((part, curb), (next_part, next)) = (curbs[i - 1], curbs[i])
      number = next.run.first
      if part != next_part and number <= curb.run.last {
        return SharedNumber { number, block: curb.segment, other_block: next.segment }
      }
    }
  }

  none
}

// It tries only the longer part's nearest run to each of the shorter's, since one long part may
// have jogs to thousands of short ones.
pub fn Numbers.overlap(self, other: Numbers) -> Bool {
  (a, b) = (@curbs[..], other.curbs[..])
  (shorter, longer) = if a.size <= b.size { (a, b) } else { (b, a) }
  nearest = shorter.filter_map(own => {
    longer.get(longer.partition_point(curb => rank(curb.run.last) < rank(own.run.first)))
  })

  not nearest.is_empty()
    and shared_number([Numbers { curbs: shorter }, Numbers { curbs: nearest }]) is not none
}
