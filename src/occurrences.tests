import random
import ./helpers

fn plain_starts(text: [u32], run: Span) -> List<u32> {
  List
    .filled_by(text.size, at => u32(at))
    .filter(at => text[at..].starts_with(text[run.start..run.end]))
}

fn all_starts(found: Occurrences, run: Int, text_size: Int) -> List<u32> {
  var starts = List<u32>(), from = 0
  while found.find(run, from, text_size) is some(start) {
    starts.push(u32(start))
    from = start + 1
  }

  starts
}

test "every place of a run is found, as by a plain search" (seed: u64) {
  var rng = random.new(seed)
  text = helpers.pasted_text(edit rng, 900)
  expected = List.filled_by(1 + rng.below(12), _ => {
    length = long_length + rng.below([1, 4, 40][rng.below(3)])
    end = if rng.below(5) == 0 { text.size } else { length + rng.below(text.size - length) }
    (length, plain_starts(text, Span { start: end - length, end }))
  })

  known = helpers.index_of_numbers(text)
  firsts = expected.map(((length, starts)) => Span { start: starts[0], end: starts[0] + length })
  found = of(known.approved, known.graph, firsts, 1_000_000) else panic("it gave up")
  for run, (length, starts) in expected {
    expect all_starts(found, run, text.size) == starts
    expect found.find(run, 0, starts[0] + length - 1) is none
  }
}

test "if there are too many places, none are listed" {
  known = helpers.index_of(["a ".repeat(107)])
  firsts = [Span { start: 1, end: 8 }]
  found = of(known.approved, known.graph, firsts, 200) else panic("it gave up")
  expect all_starts(found, 0, 108) == List.filled_by(101, at => u32(at + 1))
  expect of(known.approved, known.graph, firsts, 99) is none
}
