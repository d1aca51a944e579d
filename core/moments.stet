// The moments at which the open views began, and which old values they still need.
//
// Each old value is in the care of just one view, which is the newest that can see it. So keeping
// one takes the same time however many views are open. When that view ends, the value passes to the
// next older view if that can see it too, and otherwise no view can.
import ./snug_map { SnugMap }
import ./timeline { Span }

// Stands for an old value. `place` tells its owner where to find it.
pub data Kept<P: Owned> { place: P, span: Span }

// `recent` has what was replaced while this was the newest view, in a list so that a commit does no
// sorting. `passed_on` has what newer views left, in a heap so that a view's end needn't look at
// all that it passes on.
type Keeper<P: Owned> { older: Int?, newer: Int?, recent: List<Kept<P>>, passed_on: Heap<Kept<P>> }

// Time moves on only when a view begins, so `now` is the moment that the next one will have.
pub type Moments<P: Owned> { pub readonly now: Int, newest: Int?, keepers: SnugMap<Int, Keeper<P>> }
  // The views are linked in the order that they began.
  claim @newest is not some(newest) or @keepers.entries.has(newest)
  claim every moment, keeper in @keepers.entries {
    @newest is some(newest)
      and moment <= newest < @now
      and (keeper.older is not some(older) or (older < moment and @keepers.entries.has(older)))
      and (keeper.newer is not some(newer) or (newer > moment and @keepers.entries.has(newer)))
  }
  claim every first, earlier in @keepers.entries {
    every second, later in @keepers.entries {
      if first < second {
        earlier.newer is some(newer)
          and newer <= second
          and later.older is some(older)
          and older >= first
      }
    }
  }

  // A view can see all that it keeps, and no newer view can.
  claim every moment, keeper in @keepers.entries {
    are_last_seen_at(keeper.recent, moment, keeper.newer else @now)
      and are_last_seen_at(keeper.passed_on.items(), moment, keeper.newer else @now)
      and is_heap(keeper.passed_on.items(), is_younger)
  }

pub fn Moments.new() -> Moments<P> { Moments { now: 0, newest: none, keepers: SnugMap.new() } }

pub spec fn Moments.is_open(self, moment: Int) -> Bool { @keepers.entries.has(moment) }

// Whether any open view can see a value that has been current from `since` until now.
pub fn Moments.can_see(self, since: Int) -> Bool {
  claim result == any moment: Int { @is_open(moment) and since <= moment }
  claim if result { since < @now }

  @newest is some(newest) and since <= newest
}

// Begins a view, and returns its moment.
pub fn Moments.open(edit self) -> Int {
  claim result == old @now and @now == result + 1 and not (old self).is_open(result)
  claim every moment: Int {
    @is_open(moment) == (moment == result or (old self).is_open(moment))
  }

  moment = @now
  if @newest is some(newest) { @keepers.entries[newest].newer = moment }
  @keepers.entries[moment] = Keeper { older: @newest, newer: none, recent: [], passed_on: Heap() }
  @newest = moment
  @now += 1
  moment
}

// Notes that a value which a view can see has just been replaced, and returns when it was current.
pub fn Moments.keep(edit self, take place: P, since: Int) -> Span {
  require @can_see(since)

  claim result.since == since and result.until == @now
  claim every moment: Int { @is_open(moment) == (old self).is_open(moment) }

  newest = @newest else panic("a view is open")
  span = Span { since, until: @now }
  @keepers.entries[newest].recent.push(Kept { place, span })
  span
}

// Ends a view, and returns the old values that it was the last to need.
pub fn Moments.close(edit self, moment: Int) -> List<Kept<P>> {
  claim every other: Int {
    @is_open(other) == (other != moment and (old self).is_open(other))
  }

  claim every kept in result {
    every other: Int { not (@is_open(other) and kept.span.has(other)) }
  }

  Keeper { older, newer, recent, passed_on } = take @keepers.remove(moment)
  if newer is some(next) { @keepers.entries[next].older = older } else { @newest = older }
  var left = merged(passed_on, Heap.of(recent, is_younger))
  heir = older else return left.into_list()

  // A caller's release has to find this proof with no help from proofs/found/, so it's spelled out.
  spec until = newer else @now
  prove are_last_seen_at(left.items(), moment, until)

  unneeded = take_younger_than(edit left, heir)

  // The heir is now the last view to see what's left.
  prove are_last_seen_at(left.items(), heir, until)

  // The rest was current only between this view's neighbors,
  prove every kept in unneeded { heir < kept.span.since and kept.span.until <= until }

  // and no open view began between them.
  prove every other, _ in @keepers.entries { other <= heir or other >= until }

  edit keeper = @keepers.entries[heir]
  keeper.newer = newer
  keeper.passed_on = merged(replace(edit keeper.passed_on, Heap()), left)
  unneeded
}

fn is_younger<P: Owned>(a: Kept<P>, b: Kept<P>) -> Bool { a.span.since > b.span.since }

// Removes and returns the values that became current after this moment.
fn take_younger_than<P: Owned>(edit heap: Heap<Kept<P>>, moment: Int) -> List<Kept<P>> {
  proved require is_heap(heap.items(), is_younger)

  claim is_heap(heap.items(), is_younger)
  claim every kept in heap.items() {
    kept.span.since <= moment and is_among(kept, (old heap).items())
  }

  claim every kept in result {
    kept.span.since > moment and is_among(kept, (old heap).items())
  }

  var younger = List<Kept<P>>()
  while heap.peek() is some(youngest) and youngest.span.since > moment {
    younger.push(heap.pop(is_younger) else panic("the heap isn't empty"))
  }

  if younger.size > heap.size { heap.shrink_to_fit() }
  younger
}

// Only the smaller heap's items move, so that none moves often.
fn merged<P: Owned>(take a: Heap<Kept<P>>, take b: Heap<Kept<P>>) -> Heap<Kept<P>> {
  proved require is_heap(a.items(), is_younger) and is_heap(b.items(), is_younger)

  claim is_heap(result.items(), is_younger)
  claim every kept in result.items() {
    is_among(kept, (old a).items()) or is_among(kept, (old b).items())
  }

  if a.size < b.size { swap(edit a, edit b) }
  for moved in take b.into_list() { a.push(moved, is_younger) }

  a
}

spec fn is_among<P: Owned>(kept: Kept<P>, all: [Kept<P>]) -> Bool {
  any other in all { identical(other, kept) }
}

// Whether each value was current at this moment, and had been replaced by the next.
spec fn are_last_seen_at<P: Owned>(all: [Kept<P>], moment: Int, next: Int) -> Bool {
  every kept in all { kept.span.has(moment) and kept.span.until <= next }
}
