// The old values of one object or name, each with the moments at which it was current.

// The moments from `since` up to, but not including, `until`.
pub data Span { since: Int, until: Int } where since < until

pub fn Span.has(self, moment: Int) -> Bool { @since <= moment < @until }

// A version that's dropped loses its value at once, and its place in the list only when most have
// been dropped. Otherwise ending many views, oldest first, would move the whole list each time.
type Version<T: Owned> { span: Span, value: T? }

pub type Timeline<T: Owned> { versions: List<Version<T>>, dropped: Int }
  claim every a, earlier in @versions {
    every b, later in @versions { a >= b or earlier.span.until <= later.span.since }
  }

pub fn Timeline.new() -> Timeline<T> { Timeline { versions: [], dropped: 0 } }

pub fn Timeline.is_empty(self) -> Bool { @versions.is_empty() }

// Returns the value that was current at this moment, if it's kept.
pub fn Timeline.at(self, moment: Int) -> read T? {
  claim every version in @versions {
    if version.span.has(moment) { identical(result, version.value) }
  }

  claim result is none or any version in @versions { version.span.has(moment) }

  version = try @versions.get(@position(moment))
  if version.span.has(moment) and version.value is some(value) { value } else { none }
}

// Keeps a value that was current after all of the others.
pub fn Timeline.add(edit self, span: Span, take value: T) {
  require @versions.last() is not some(last) or last.span.until <= span.since

  claim every moment: Int {
    identical(@at(moment), if span.has(moment) { some(old value) } else { (old self).at(moment) })
  }

  @versions.push(Version { span, value })
}

// Drops the value that was added with this span.
pub fn Timeline.remove(edit self, span: Span) {
  claim every moment: Int {
    if span.has(moment) {
      @at(moment) is none
    } else {
      identical(@at(moment), (old self).at(moment))
    }
  }

  edit version = @versions[@position(span.since)]
  if version.span != span { panic("only a version that was added is removed") }
  version.value = none
  @dropped += 1
  if @dropped > @versions.size / 2 {
    @versions.retain(each => each.value is not none)
    @versions.shrink_to_fit()
    @dropped = 0
  }
}

// Returns the position of the first version that hadn't been replaced by this moment.
fn Timeline.position(self, moment: Int) -> Int {
  @versions.partition_point(version => version.span.until <= moment)
}
