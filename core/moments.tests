import random

test "a value is given up just when the last view that can see it ends" (seed: u64) {
  var rng = random.new(seed), moments = Moments<Int>.new()
  var open = List<Int>(), spans = Map<Int, Span>()
  for step in 0..200 {
    if rng.chance(0.25) {
      open.push(moments.open())
    } else if open.size > 0 and rng.chance(0.3) {
      given_up = moments.close(open.remove(rng.below(open.size)))
      unseen = spans.filter((_, span) => not open.any(moment => span.has(moment)))
      expect given_up.size == unseen.size
      expect Map.of(given_up, kept => (kept.place, kept.span)) == unseen
      spans.retain((place, _) => not unseen.has(place))
    } else {
      since = rng.below(moments.now + 1)
      expect moments.can_see(since) == open.any(moment => moment >= since)
      if moments.can_see(since) { spans[step] = moments.keep(step, since) }
    }
  }
}
