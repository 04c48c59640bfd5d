// Chooses where each of a draft's passages is cited from, since boilerplate is in many documents.
// This never affects which words are familiar, or where a join is marked.
//
// The order of preference is:
// 1. One document that has all of the passages in order, with as few CUTs as there can be. The
//    draft most likely came from it. A tie goes to a document that 2 to 4 would cite for some
//    passage, and then to the first indexed.
// 2. A place near a neighboring passage's source, so that the words between them can be shown.
// 3. A place that starts or ends its document, if the passage starts or ends the draft.
// 4. The first indexed of the places that match the draft for longest.
import ./automaton { Automaton }
import ./fits
import ./library { Library, WordId }
import ./neighbors
import ./runs { Run }
import ./spans { Span }

// Returns each passage's position in the library's text. `found` has the runs of the draft with a
// boundary on each side.
pub fn choose(
  approved: Library,
  graph: Automaton,
  draft: [WordId],
  passages: [Span],
  found: [Run],
) -> List<Size> {
  // A stronger preference falls back on what the weaker ones chose, so those are worked out first.
  by_run = passages.map(passage => source_by_run(passage, found, draft.size))
  all = Span { start: 0, end: passages.size }
  by_neighbor = neighbors.bring_together(approved, draft, passages, by_run, movable: all)
  match fits.improve(approved, graph, draft, passages, by_neighbor) {
    // Passages that are in order only move toward each other, so they still fit.
    some(fit) => neighbors.bring_together(approved, draft, passages, fit.sources, fit.movable)
    none => by_neighbor
  }
}

// Applies preferences 3 and 4. A run is the longest that ends at its word, so it already begins
// with the boundary before the draft if any document's does. The boundary after the draft has its
// own run.
fn source_by_run(passage: Span, found: [Run], draft_size: Size) -> Size {
  closing = found[draft_size + 1]
  ends_a_document = passage.end == draft_size and closing.length > passage.length()
  source_end = if ends_a_document { closing.source_end - 1 } else { found[passage.end].source_end }
  source_end - passage.length()
}
