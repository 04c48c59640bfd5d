import random
import ./helpers
import ./library { boundary }

fn plain_after(neighbor: Span, place: Span, text: [WordId]) -> Size? {
  wording = text[place.start..place.end]
  for start in neighbor.end..=neighbor.end + 64 {
    if text[start] == boundary { break }
    if text.slice(start, start + wording.size) == wording { return start }
  }

  none
}

fn plain_before(neighbor: Span, place: Span, text: [WordId]) -> Size? {
  wording = text[place.start..place.end]
  for end in reverse neighbor.start - 64..neighbor.start + 1 {
    if text[end - 1] == boundary { break }
    if text.slice(end - wording.size, end) == wording { return end - wording.size }
  }

  none
}

fn Span.moved_to(self, start: Int) -> Span { Span { start, end: start + @length() } }

// Searches the whole text, for one pair after another. `places` has each passage's words in the
// text.
fn plain_bring_together(edit places: List<Span>, text: [WordId]) {
  for i in 1..places.size {
    if plain_after(places[i - 1], places[i], text) is some(source) {
      places[i] = places[i].moved_to(source)
    }
  }

  for i in reverse 1..places.size {
    if plain_after(places[i - 1], places[i], text) == places[i].start { continue }
    if plain_before(places[i], places[i - 1], text) is some(source) {
      places[i - 1] = places[i - 1].moved_to(source)
    }
  }
}

test "passages move to the places beside their neighbors that a plain search finds" (seed: u64) {
  var rng = random.new(seed), draft = List<WordId>(), passages = List<Span>(), places = List<Span>()
  letters = helpers.ids("|{helpers.random_letters(edit rng, "ab".repeat(40) + "|", 300)}|")
  text = helpers.renumber(letters, letters)
  for _ in 0..50 {
    length = 1 + rng.below(8)
    source = rng.below(text.size - length)
    if text[source..source + length].has(boundary) { continue }
    passages.push(Span { start: draft.size, end: draft.size + length })
    places.push(Span { start: source, end: source + length })
    draft.extend(text[source..source + length])
  }

  sources = places.map(place => Size(place.start))
  all = Span { start: 0, end: passages.size }
  moved = bring_together(helpers.index_of_numbers(text).approved, draft, passages, sources, all)
  plain_bring_together(edit places, text)
  expect moved == places.map(place => Size(place.start))
}
