import random

test "each moment has its own value, whichever others have been removed" (seed: u64) {
  var rng = random.new(seed), timeline = Timeline<Int>.new()
  var spans = List.filled_by(12, n => Span { since: 3 * n, until: 3 * n + 1 + rng.below(3) })
  for span in spans { timeline.add(span, span.since) }
  rng.shuffle(edit spans)
  while spans.pop() is some(removed) {
    timeline.remove(removed)
    for moment in -1..40 {
      expect timeline.at(moment) == spans.first_where(span => span.has(moment))?.since
    }

    expect timeline.versions.size <= 2 * spans.size
  }

  expect timeline.is_empty()
}
