// Finds the one stretch that joins two places.
import ./meaning { Reading, Search }
import ./network { Network, StreetIndex }
import ./paths { Span, StreetGraph }
import ./places { Site }
import ./refusals { Untraced }
import ./road { Foot, Road, Step }

part proofs/stretches

// Tries every site of one place with every site of the other, and insists on a single stretch.
pub fn only_stretch(
  town: Network,
  street: StreetIndex,
  starts: [Site],
  goals: [Site],
) -> List<Span> {
  spec search = Search { town, street, starts, goals }
  claim if succeeds { search.settles_on(result) }
  claim if fails { search.has_no_answer() or search.has_two_answers() }

  graph = StreetGraph.new(town, street, (starts + goals).map(site => site.point))
  var found: List<Span>? = none, is_connected = false
  for i, start in starts {
    for j, goal in goals {
      stretches = stretches_between(graph, start, goal)
      for k, stretch in stretches {
        invariant allows_so_far(search, i, j, found), is_connected or found is none
        invariant every other in stretches[..k] { other.is_empty() or found == other }

        is_connected = true
        if stretch.is_empty() { continue }
        proof stretch_is_an_answer(search, start, goal, stretches, stretch)
        if found is some(other) and other != stretch {
          proof answers_differ(search, other, stretch)
          fail Untraced.several_paths(other, stretch)
        }

        found = stretch
      }
    }
  }

  proof no_other_answer(search, found)
  if not is_connected { fail Untraced.no_path(street) }
  found else fail Untraced.no_length
}

fn stretches_between(graph: StreetGraph, start: Site, goal: Site) -> List<List<Span>> {
  proved require graph.is_graph_of(graph.way)
  claim are_stretches(result, graph.way, start, goal)

  lots = [start.lot, goal.lot].filter_map(lot => lot)
  stretches = graph.stretches(start.point, goal.point, lots)
  proof paths_give_stretches(graph.way, start, goal, lots, stretches)
  stretches
}
