// A map that gives back its memory as it empties, at a constant cost on average.

// `room` is the most entries that a removal has found since the map was last shrunk.
pub type SnugMap<K: Key + Owned, V: Owned> { pub entries: Map<K, V>, room: Size }

pub fn SnugMap.new() -> SnugMap<K, V> { SnugMap { entries: Map(), room: 0 } }

pub fn SnugMap.remove(edit self, key: K) -> V {
  claim identical(some(result), (old @entries).get(key)) and not @entries.has(key)
  claim every other: K {
    other == key or identical(@entries.get(other), (old @entries).get(other))
  }

  @room = max(@room, @entries.size)
  value = @entries.swap_remove(key) else panic("only a key that's there is removed")
  if @entries.size <= @room / 4 {
    @entries.shrink_to_fit()
    @room = @entries.size
  }

  value
}
