// Finds the half of a stretch that begins at its first place.
import ./description { Place }
import ./direction { Course }
import ./halves
import ./meaning { Reading, Search }
import ./network { Network, StreetIndex }
import ./paths { Span, StreetGraph }
import ./places { End, Site }
import ./refusals { Untraced }
import ./road { Foot, Road, Step }
import ./searching

part proofs/courses, proofs/meeting

// It fails unless there's just one stretch between these ends, and one way to drive it.
pub fn only_half(town: Network, street: StreetIndex, from: End, to: End) -> List<Span> {
  proved require from.place is :named(_), meaning.are_sites(town, street, from.place, from.sites)
  proved require to.place is :named(_), meaning.are_sites(town, street, to.place, to.sites)
  claim if succeeds {
    meaning.is_halfway(town, street, from.place, to.place, result)
  }

  claim if succeeds {
    any foot: Foot { road.covers(result, foot) }
  }

  _stretch = searching.only_stretch(town, street, from.sites, to.sites)
  course = any_course(town, street, from.sites, to.sites)
  if course.is_reversible(town, street) { fail Untraced.either_half }
  spec search = Search { town, street, starts: from.sites, goals: to.sites }
  proof one_way_is_the_only_way(search, from.place, to.place, _stretch, course)
  half = halves.first_half(town, course.legs)
  if half.is_empty() { fail Untraced.no_length }
  prove road.covers(half, Foot { segment: half[0].segment, offset: half[0].start })
  half
}

// One way to drive the stretch that was found between these sites.
fn any_course(town: Network, street: StreetIndex, starts: [Site], goals: [Site]) -> Course {
  claim is_course_of(result, Search { town, street, starts, goals })

  graph = StreetGraph.new(town, street, (starts + goals).map(site => site.point))
  for start in starts {
    for goal in goals {
      steps = graph.path_with_ground(start.point, goal.point) else continue
      return Course {
        legs: steps.filter(step => step.span.end > 0),
        starts: Set.of(starts.map(site => site.point)),
        goals: Set.of(goals.map(site => site.point)),
      }
    }
  }

  panic("the stretch is some path's")
}
