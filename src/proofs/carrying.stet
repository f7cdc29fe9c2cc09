// Why working back from the numbered blocks finds just what driving on from each block would.
part of carrying

// They're both headings of every block of one street.
spec fn are_headings(segments: [Segment], key: Str, headings: [Heading]) -> Bool {
  every heading: Heading {
    headings.has(heading) == is_named(segments, heading.segment, key)
  }
}

spec fn listed_at(leaving: Map<Text, List<Heading>>, node: Str) -> [Heading] {
  leaving.get(node) else []
}

// They're different headings that leave this node: all of them, or at least three.
spec fn are_exits(segments: [Segment], headings: [Heading], node: Str, exits: [Heading]) -> Bool {
  (every exit in exits { headings.has(exit) and leaves(segments, exit, node) })
    and (exits.size >= 3 or every each in headings {
      if leaves(segments, each, node) { exits.has(each) }
    })
    and every j in 0..exits.size {
      every i in 0..j { exits[i] != exits[j] }
    }
}

proof fn only_way_in(
  segments: [Segment],
  key: Str,
  headings: [Heading],
  exits: [Heading],
  at: Heading,
) {
  require are_headings(segments, key, headings), is_named(segments, at.segment, key)
  require segments.size <= 1 << 48, exits.size <= 1 << 48
  require are_exits(segments, headings, at.entrance(segments), exits)
  claim every from: Heading {
    leads_to(segments, from, at) == (heading_before(exits, at) == from)
  }

  if exits.size >= 3 {
    // At a fork every way in has two ways out, so none leads just here.
    prove exits[0] != exits[1] and exits[1] != exits[2] and exits[0] != exits[2]
  } else {
    // Any way in is one of the node's exits, driven backward.
    prove every from: Heading {
      if leads_to(segments, from, at) { exits.has(from.turned()) }
    }
  }
}

spec fn is_sound(segments: [Segment], found: Map<Heading, Heading>) -> Bool {
  every from, numbered in found { finds(segments, from, numbered) }
}

// If this heading has been found, so has any block with no numbers that leads to it.
spec fn is_followed_back(segments: [Segment], found: Map<Heading, Heading>, next: Heading) -> Bool {
  every from: Heading {
    if leads_to(segments, from, next) and not is_numbered(segments, from) { found.has(from) }
  }
}

spec fn is_closed(segments: [Segment], key: Str, found: Map<Heading, Heading>) -> Bool {
  (every next, _ in found { is_followed_back(segments, found, next) }) and every heading: Heading {
    if is_named(segments, heading.segment, key) and is_numbered(segments, heading) {
      found.has(heading)
    }
  }
}

spec fn is_exact(segments: [Segment], key: Str, found: Map<Heading, Heading>) -> Bool {
  every from: Heading {
    every numbered: Heading {
      if is_named(segments, from.segment, key) {
        (found.get(from) == numbered) == finds(segments, from, numbered)
      }
    }
  }
}

proof fn finds_itself(segments: [Segment], from: Heading) {
  require is_numbered(segments, from)
  claim every numbered: Heading { finds(segments, from, numbered) == (numbered == from) }
}

proof fn finds_from_before(segments: [Segment], from: Heading, next: Heading, numbered: Heading) {
  require leads_to(segments, from, next), not is_numbered(segments, from)
  require finds(segments, next, numbered)
  claim finds(segments, from, numbered)

  prove every drive: Drive {
    if finds_after(segments, next, numbered, drive) { finds(segments, from, numbered) }
  } by {
    prove finds_after(segments, from, numbered, Drive { blocks: drive.blocks + 1 })
  }
}

proof fn finds_just_one(
  segments: [Segment],
  from: Heading,
  a: Heading,
  b: Heading,
  to_a: Drive,
  to_b: Drive,
) {
  require finds_after(segments, from, a, to_a), finds_after(segments, from, b, to_b)
  decreases to_a.blocks
  claim a == b

  if to_a.blocks > 0 and to_b.blocks > 0 {
    prove every next: Heading {
      if finds_after(segments, next, a, to_a.rest())
          and finds_after(segments, next, b, to_b.rest()) {
        a == b
      }
    } by {
      finds_just_one(segments, next, a, b, to_a.rest(), to_b.rest())
    }
  }
}

proof fn is_found(
  segments: [Segment],
  key: Str,
  found: Map<Heading, Heading>,
  from: Heading,
  numbered: Heading,
  drive: Drive,
) {
  require is_closed(segments, key, found), is_named(segments, from.segment, key)
  require finds_after(segments, from, numbered, drive)
  decreases drive.blocks
  claim found.has(from)

  if drive.blocks > 0 {
    prove every next: Heading {
      if leads_to(segments, from, next) and finds_after(segments, next, numbered, drive.rest()) {
        found.has(from)
      }
    } by {
      is_found(segments, key, found, next, numbered, drive.rest())
    }
  }
}

proof fn all_are_found(segments: [Segment], key: Str, found: Map<Heading, Heading>) {
  require is_closed(segments, key, found), is_sound(segments, found)
  claim is_exact(segments, key, found)

  prove every from: Heading {
    every numbered: Heading {
      every drive: Drive {
        if is_named(segments, from.segment, key) and finds_after(segments, from, numbered, drive) {
          found.get(from) == numbered
        }
      }
    }
  } by {
    is_found(segments, key, found, from, numbered, drive)
    listed = found.get(from) else numbered
    prove every other: Drive {
      if finds_after(segments, from, listed, other) { listed == numbered }
    } by {
      finds_just_one(segments, from, numbered, listed, drive, other)
    }
  }
}
