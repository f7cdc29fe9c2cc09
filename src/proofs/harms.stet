// What must never happen to a line, however it's worded.
part of tracing

// A line never sweeps a street that it doesn't name, or past the end of a segment.
pub proof fn stays_on_its_street(
  town: Network,
  line: Description,
  curbs: [CurbSpan],
  foot: Foot,
  side: Side,
) {
  require meaning.is_meant_by(town, line, curbs), meaning.sweeps(curbs, foot, side)
  claim town.segments.get(foot.segment) is some(block) and 0 <= foot.offset < block.length
  claim names.key_of(town.segments[foot.segment].street) == names.key_of(line.street)
    or names.short_key(names.key_of(town.segments[foot.segment].street))
      == names.key_of(line.street)

  prove every street in 0..town.streets.size {
    if meaning.is_meant_on(town, street, line, curbs) { meaning.is_on_street(town, street, foot) }
  } by {
    if line.extent is :between(from, to) {
      prove every stretch: List<Span> {
        if meaning.is_between(town, street, from, to, stretch) and road.covers(stretch, foot) {
          meaning.is_on_street(town, street, foot)
        }
      } by {
        stretch_is_on_its_street(town, street, from, to, stretch, foot)
      }
    }
  }
}

proof fn stretch_is_on_its_street(
  town: Network,
  street: Int,
  from: Place,
  to: Place,
  stretch: [Span],
  foot: Foot,
) {
  require meaning.is_between(town, street, from, to, stretch), road.covers(stretch, foot)
  claim meaning.is_on_street(town, street, foot)
}

// An odd line sweeps only in front of odd houses, or where there are none, across the street from
// even ones. The same goes for an even line.
pub proof fn keeps_to_its_side(
  town: Network,
  line: Description,
  curbs: [CurbSpan],
  foot: Foot,
  side: Side,
  parity: Parity,
) {
  require meaning.is_meant_by(town, line, curbs),
    line.sides == :only(parity),
    meaning.sweeps(curbs, foot, side)
  claim town.segments.get(foot.segment) is some(block)
    and (if block.addresses(side) is some(range) {
      segment.is_parity_of(parity, range.house_at(block.length, foot.offset))
    } else {
      block.addresses(if side is :left { :right } else { :left }) is some(across)
        and not segment.is_parity_of(parity, across.house_at(block.length, foot.offset))
    })

  stays_on_its_street(town, line, curbs, foot, side)
}
