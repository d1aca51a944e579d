// What was committed at each open view's moment, where that's no longer what's committed now.
//
// An old value goes by its object's number and the moments at which it was current. So it doesn't
// keep its object alive, and it's still found after that number has been given to another.
import ./moments { Moments }
import ./snug_map { SnugMap }
import ./timeline { Span, Timeline }

// A name goes by its folder and its text, since a view has to find it once its object is gone.
type Place = object(Int) | name(Int, Text)

// The `since` of an object that a transaction has made and hasn't committed.
const unpublished = Int.max_value()

// An object's committed value is the right one for each open view that began at or after its
// `since`. A change that no open view can see leaves that true, so it needn't be noted.
pub type History<T: Owned> {
  moments: Moments<Place>,
  since: List<Int>,
  values: SnugMap<Int, Timeline<T>>,
  names: SnugMap<Int, SnugMap<Text, Timeline<Int>>>,
  pub readonly size: Int,
}

pub fn History.new() -> History<T> {
  History {
    moments: Moments.new(),
    since: [],
    values: SnugMap.new(),
    names: SnugMap.new(),
    size: 0,
  }
}

pub spec fn History.is_open(self, moment: Int) -> Bool { @moments.is_open(moment) }

// Notes that the object is new, or has a new value and an old one that no view needs.
pub fn History.renew(edit self, object: Int) {
  if object == @since.size { @since.push(@moments.now) } else { @since[object] = @moments.now }
}

// Hides a new object from later views too, until it's published.
pub fn History.hide(edit self, object: Int) { @since[object] = unpublished }

pub fn History.publish(edit self, object: Int) {
  if @since[object] == unpublished { @since[object] = @moments.now }
}

// Whether a view that began at this moment sees the object's committed value.
pub fn History.is_current(self, object: Int, moment: Int) -> Bool { @since[object] <= moment }

// Whether the object has been made, or its committed value replaced, since an open view began.
pub fn History.has_changed_since(self, object: Int, moment: Int) -> Bool {
  not @is_current(object, moment)
}

// Whether any open view sees the committed value. If so, that value has to be kept when it's
// replaced.
pub inline fn History.is_in_view(self, object: Int) -> Bool { @moments.can_see(@since[object]) }

pub fn History.old_value(self, object: Int, moment: Int) -> read T? {
  (try @values.entries.get(object)).at(moment)
}

pub fn History.old_target(self, folder: Int, text: Str, moment: Int) -> Int? {
  names = try @names.entries.get(folder)
  (try names.entries.get(text)).at(moment)
}

// Returns the names that the folder had at this moment, and that have changed since.
pub fn History.old_names(self, folder: Int, moment: Int) -> List<Text> {
  names = @names.entries.get(folder) else return []
  names.entries.filter_map((text, timeline) => if timeline.at(moment) is none {
    none
  } else {
    copy text
  })
}

// Keeps the value that an object has had until now.
pub fn History.keep_value(edit self, object: Int, take value: T) {
  // Each view that saw it finds it here from now on, and nothing else that a view sees changes.
  claim every other: Int {
    every moment: Int {
      if @is_open(moment) {
        if other == object and (old self).is_current(object, moment) {
          not @is_current(object, moment) and identical(@old_value(object, moment), some(old value))
        } else {
          identical(@old_value(other, moment), (old self).old_value(other, moment))
        }
      }
    }
  }

  span = @end_span(object, :object(object))
  @values.entries.get_or_insert(object, Timeline.new()).add(span, value)
}

// Keeps what a name has led to until now.
pub fn History.keep_target(edit self, name: Int, folder: Int, text: Str, target: Int) {
  claim every moment: Int {
    if @is_open(moment) and (old self).is_current(name, moment) {
      not @is_current(name, moment) and @old_target(folder, text, moment) == target
    }
  }

  span = @end_span(name, :name(folder, text))
  edit names = @names.entries.get_or_insert(folder, SnugMap.new())
  names.entries.get_or_insert(text, Timeline.new()).add(span, target)
}

// Returns the new view's moment.
pub fn History.begin_view(edit self) -> Int { @moments.open() }

// Frees what only this view could see.
pub fn History.end_view(edit self, moment: Int) {
  claim @keeps_open_views(old self)

  unneeded = @moments.close(moment)
  for kept in unneeded { @forget(kept.place, kept.span) }
}

fn History.end_span(edit self, object: Int, take place: Place) -> Span {
  @size += 1
  @moments.keep(place, replace(edit @since[object], @moments.now))
}

fn History.forget(edit self, place: Place, span: Span) {
  proved require every moment: Int { not (@is_open(moment) and span.has(moment)) }

  claim @keeps_open_views(old self)

  @size -= 1
  match place {
    :object(object) => {
      edit timeline = @values.entries[object]
      timeline.remove(span)
      if timeline.is_empty() { _ = @values.remove(object) }
    }
    :name(folder, text) => {
      edit names = @names.entries[folder]
      edit timeline = names.entries[text]
      timeline.remove(span)
      if timeline.is_empty() { _ = names.remove(text) }
      if names.entries.is_empty() { _ = @names.remove(folder) }
    }
  }
}

// Whether each view that's still open has all of the old values and names that it had.
spec fn History.keeps_open_views(self, before: History<T>) -> Bool {
  every moment: Int {
    every object: Int {
      if @is_open(moment) {
        identical(@old_value(object, moment), before.old_value(object, moment))
          and every text: Text {
            @old_target(object, text, moment) == before.old_target(object, text, moment)
          }
      }
    }
  }
}
