// A list of objects that's linked through a table, which has one link for each object. Many rings
// can share a table, so long as no object is in two. Changing one never allocates or moves another.

pub data Link { previous: Int, next: Int }

// `first` means nothing while the ring is empty.
pub type Ring { first: Int, pub readonly size: Size }

pub fn Ring.new() -> Ring { Ring { first: 0, size: 0 } }

pub fn Ring.push(edit self, edit links: [Link], object: Int) {
  if @size == 0 { @first = object }
  last = if @size == 0 { object } else { links[@first].previous }
  links[object] = Link { previous: last, next: @first }
  links[last].next = object
  links[@first].previous = object
  @size += 1
}

pub fn Ring.remove(edit self, edit links: [Link], object: Int) {
  Link { previous, next } = links[object]
  links[previous].next = next
  links[next].previous = previous
  if @first == object { @first = next }
  @size -= 1
}

// Returns the objects in the order that they were pushed.
pub fn Ring.members(self, links: [Link]) -> Members { Members { links, at: @first, left: @size } }

pub type Members { links: [Link], at: Int, left: Size }

pub Members is Iterator {
  fn next(edit self) -> Int? {
    if @left == 0 { return none }
    @left -= 1
    next = @links[@at].next
    replace(edit @at, next)
  }
}
