// A map that gives back its memory as it empties, at a constant cost on average.

// `room` is the most entries that a removal has found since the map was last shrunk.
pub type SnugMap<K: Key + Owned, V: Owned> { pub entries: Map<K, V>, room: Size }

pub fn SnugMap.new() -> SnugMap<K, V> { SnugMap { entries: Map(), room: 0 } }

pub fn SnugMap.remove(edit self, key: K) -> V {
  claim identical(some(result), (old @entries).get(key)) and not @entries.has(key)
  claim every other: K {
    other == key or identical(@entries.get(other), (old @entries).get(other))
  }

  value = @remove_without_shrinking(key)
  if @is_sparse() { @shrink() }
  value
}

// Shrinking moves every entry. A caller that can't afford that now uses this, and shrinks the map
// later if it has become sparse.
pub inline fn SnugMap.remove_without_shrinking(edit self, key: K) -> V {
  @room = max(@room, @entries.size)
  @entries.swap_remove(key) else panic("only a key that's there is removed")
}

pub fn SnugMap.is_sparse(self) -> Bool { @entries.size < @room / 4 }

pub fn SnugMap.shrink(edit self) {
  @entries.shrink_to_fit()
  @room = @entries.size
}
