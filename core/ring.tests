import random

test "rings that share a table each keep their own objects, in order" (seed: u64) {
  var rng = random.new(seed), links = List.filled(12, Link { previous: 0, next: 0 })
  var rings = List.filled(3, Ring.new()), lists = List.filled(3, List<Int>())
  for _ in 0..200 {
    (object, chosen) = (rng.below(links.size), rng.below(rings.size))
    if rng.chance(0.05) {
      // A ring can be dropped whole, and its objects used again.
      rings[chosen] = Ring.new()
      lists[chosen] = []
    } else if lists.find_where(list => list.has(object)) is some(at) {
      rings[at].remove(edit links, object)
      lists[at].retain(other => other != object)
    } else {
      rings[chosen].push(edit links, object)
      lists[chosen].push(object)
    }

    expect rings.map(ring => ring.members(links).list()) == lists
  }
}
