// Finds the curb in front of a range of house numbers.
import ./carrying
import ./curb_spans { CurbSpan, sides_of }
import ./description { Sides }
import ./meaning { House }
import ./network { CurbRun, Network, SegmentIndex, StreetIndex }
import ./paths { Span }
import ./refusals { Untraced }
import ./road { Foot }
import ./segment { HouseNumber, Parity, Side }

part proofs/numbers

pub fn frontage(
  town: Network,
  segment: SegmentIndex,
  side: Side,
  low: HouseNumber,
  high: HouseNumber,
) -> Span? {
  claim every foot: Foot {
    (result is some(span) and road.is_in(foot, span))
      == (foot.segment == segment and meaning.is_in_front(town, foot, side, :both, low, high))
  }

  block = town.segments[segment]
  feet = try (try block.addresses(side)).frontage(block.length, low, high)
  Span { segment, start: feet.start, end: feet.end }
}

// A range of numbers needs no path, so it also works round a loop, or across a break in the street.
pub fn in_front_of_numbers(
  town: Network,
  street: StreetIndex,
  sides: Sides,
  low: HouseNumber,
  high: HouseNumber,
) -> List<CurbSpan> {
  claim if succeeds { meaning.are_in_front(town, street, sides, low, high, result) }
  claim if succeeds { meaning.has_each_number_once(town, street, sides, low, high) }
  claim if succeeds { meaning.sweeps_something(result) }

  var segments = List<SegmentIndex>()
  if sides != :only(:even) {
    segments.extend(segments_with_numbers(town, street, :odd, low, high))
  }

  if sides != :only(:odd) {
    segments.extend(segments_with_numbers(town, street, :even, low, high))
  }

  prove are_segments_with(town, street, sides, low, high, segments)
  if segments.is_empty() { fail Untraced.no_such_numbers(street) }

  var curbs = List<CurbSpan>()
  distinct = Set.of(segments).keys()
  for done, segment in distinct {
    invariant every foot: Foot {
      every side: Side {
        meaning.sweeps(curbs, foot, side)
          == ((any each in distinct[..done] { each == foot.segment })
            and meaning.is_in_front(town, foot, side, sides, low, high))
      }
    }

    add_frontages(edit curbs, town, segment, sides, low, high)
  }

  prove every foot: Foot {
    every side: Side {
      if town.is_on(foot.segment, street)
          and meaning.is_in_front(town, foot, side, sides, low, high) {
        any each in distinct { each == foot.segment }
      }
    }
  } by {
    foot_is_listed(town, street, sides, low, high, segments, foot, side)
  }

  if curbs.is_empty() { fail Untraced.no_length }
  prove meaning.sweeps(
    curbs,
    Foot { segment: curbs[0].span.segment, offset: curbs[0].span.start },
    curbs[0].side,
  )
  curbs
}

fn add_frontages(
  edit curbs: List<CurbSpan>,
  town: Network,
  segment: SegmentIndex,
  sides: Sides,
  low: HouseNumber,
  high: HouseNumber,
) {
  claim if succeeds {
    every foot: Foot {
      every side: Side {
        meaning.sweeps(curbs, foot, side)
          == (meaning.sweeps(old curbs, foot, side)
            or (foot.segment == segment
              and meaning.is_in_front(town, foot, side, sides, low, high)))
      }
    }
  }

  claim every i in (old curbs).size..curbs.size { curbs[i].span.start < curbs[i].span.end }
  claim (old curbs).is_prefix_of(curbs)

  wanted = sides_of(town, segment, sides)
  proof carrying.numbers_settle_their_own_block(town.segments, segment)
  prove every foot: Foot {
    every side: Side {
      if foot.segment == segment {
        meaning.is_in_front(town, foot, side, sides, low, high)
          == (wanted.has(side) and meaning.is_in_front(town, foot, side, :both, low, high))
      }
    }
  }

  for done, side in wanted {
    invariant every foot: Foot {
      every each: Side {
        meaning.sweeps(curbs, foot, each)
          == (meaning.sweeps(old curbs, foot, each)
            or (foot.segment == segment
              and wanted[..done].has(each)
              and meaning.is_in_front(town, foot, each, :both, low, high)))
      }
    }

    span = frontage(town, segment, side, low, high) else continue
    if span.start < span.end { curbs.push(CurbSpan { span, side }) }
  }
}

// Fails if two curbs both have one of the numbers.
fn segments_with_numbers(
  town: Network,
  street: StreetIndex,
  parity: Parity,
  low: HouseNumber,
  high: HouseNumber,
) -> List<SegmentIndex> {
  claim if succeeds {
    are_segments_with(town, street, :only(parity), low, high, result)
  }

  claim if succeeds {
    meaning.has_each_number_once(town, street, :only(parity), low, high)
  }

  var curbs = List<CurbRun>()
  segments = town.streets[street].segments
  for done, segment in segments {
    invariant every curb in curbs {
      curb.run.first <= curb.run.last and town.is_on(curb.segment, street)
    }

    for n, side in Side.all {
      invariant every house: House {
        if ((any each in segments[..done] { each == house.segment })
              or (house.segment == segment and Side.all[..n].has(house.side)))
            and is_wanted(town, street, :only(parity), low, high, house) {
          any curb in curbs { has_house(curb, house) }
        }
      }

      range = town.segments[segment].addresses(side) else continue
      run = range.run(parity, low, high) else continue
      curbs.push(CurbRun { segment, side, run })
    }
  }

  curbs.sort_by(curb => curb.run.first)
  for i in 1..curbs.size {
    invariant every b in 0..min(i, curbs.size) {
      every a in 0..b { curbs[a].run.last < curbs[b].run.first }
    }

    if curbs[i].run.first <= curbs[i - 1].run.last {
      fail Untraced.repeated_number(curbs[i].run.first, curbs[i - 1].segment, curbs[i].segment)
    }
  }

  curbs.map(curb => curb.segment)
}
