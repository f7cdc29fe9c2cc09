// Why a line that was read can't be given any curb.
import ./description { Place }
import ./network { SegmentIndex, StreetIndex }
import ./paths { Span }
import ./segment { HouseNumber, Parity }

pub type Untraced =
  | unknown_street(Text)
  | several_streets(Text, List<StreetIndex>)
  | unknown_place(StreetIndex, Place)
  | no_path(StreetIndex)
  | several_paths(List<Span>, List<Span>)
  | no_length
  | no_such_numbers(StreetIndex)
  | repeated_number(HouseNumber, SegmentIndex, SegmentIndex)
  | unknown_side(SegmentIndex, Parity)
  | end_of_parts(StreetIndex)
  | end_at_loop(StreetIndex, Text)
  | name_beyond_break(StreetIndex, Text)
  | numbered_streets(List<StreetIndex>)
  | parts_share_number(HouseNumber, SegmentIndex, SegmentIndex)
  | halfway_or_name(short: Text, long: Text)
  | either_half
  | halfway_with_house(also: Untraced?)
