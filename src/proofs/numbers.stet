// Why a range of numbers gets the feet in front of its own houses, and no others.
part of ranges

spec fn is_wanted(
  town: Network,
  street: Int,
  sides: Sides,
  low: Int,
  high: Int,
  house: House,
) -> Bool {
  house.is_on(town, street) and meaning.is_wanted_number(house.number, sides, low, high)
}

spec fn has_house(curb: CurbRun, house: House) -> Bool {
  house.segment == curb.segment
    and house.side == curb.side
    and curb.run.first <= house.number <= curb.run.last
}

// They're on the street, and every wanted house is on one of them.
spec fn are_segments_with(
  town: Network,
  street: Int,
  sides: Sides,
  low: Int,
  high: Int,
  segments: [SegmentIndex],
) -> Bool {
  (every each in segments { town.is_on(each, street) }) and every house: House {
    if is_wanted(town, street, sides, low, high, house) {
      any each in segments { each == house.segment }
    }
  }
}

proof fn foot_is_listed(
  town: Network,
  street: Int,
  sides: Sides,
  low: HouseNumber,
  high: HouseNumber,
  segments: [SegmentIndex],
  foot: Foot,
  side: Side,
) {
  require are_segments_with(town, street, sides, low, high, segments)
  require town.is_on(foot.segment, street), meaning.is_in_front(town, foot, side, sides, low, high)
  claim any each in segments { each == foot.segment }

  block = town.segments[foot.segment]
  if block.addresses(side) is some(range) {
    segment.each_foot_has_a_house(range, block.length, foot.offset)
    house = House { segment: foot.segment, side, number: range.house_at(block.length, foot.offset) }
    prove is_wanted(town, street, sides, low, high, house)
  }
}
