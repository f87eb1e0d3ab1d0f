// The instructions in a change list, and what each one does to a cut.
//
// A position counts frames from 0, in the cut as the changes before it have left it.

import ./footage { Clip, Frame, frames, frames_of }

pub type Change =
  // Footage changes places with other footage.
  | move(Move)
  // A shot loses some of its frames.
  | trim(Adjustment)
  // A shot gains more frames from its source.
  | extend(Adjustment)
  // A whole shot is taken out.
  | remove(Splice)
  // A whole shot is put in.
  | insert(Splice)
  // Footage is taken out, and other footage is put in its place.
  | replace(Replacement)

// Lifts out `length` frames at `from`, closes the gap, and then puts them back at `to`.
pub data Move { from: Int, length: Int, to: Int }

pub type ShotPart = head | middle | tail
pub data Adjustment { at: Int, part: ShotPart, footage: Clip }
pub data Splice { at: Int, footage: Clip }
pub data Replacement { at: Int, removed: Clip, added: Clip }

// Whether the footage is this part of the shot. A head or a tail reaches just one of its ends.
pub spec fn ShotPart.is_of(self, shot: Clip, footage: Clip) -> Bool {
  footage.is_part_of(shot)
    and (footage.start == shot.start) == (self is :head)
    and (footage.end == shot.end) == (self is :tail)
}

pub fn Change.removed(self) -> Clip? {
  match self {
    :trim(Adjustment { footage, .. }) | :remove(Splice { footage, .. }) => footage
    :replace(Replacement { removed, .. }) => removed
    :move(_) | :extend(_) | :insert(_) => none
  }
}

pub fn Change.added(self) -> Clip? {
  match self {
    :extend(Adjustment { footage, .. }) | :insert(Splice { footage, .. }) => footage
    :replace(Replacement { added, .. }) => added
    :move(_) | :trim(_) | :remove(_) => none
  }
}

pub fn Change.has_valid_clips(self) -> Bool {
  [@removed(), @added()].all(footage => footage?.is_valid() else true)
}

// How many frames the changes put in.
pub spec fn added_length(changes: [Change]) -> Int { changes.sum(change => change.added_length()) }

pub spec fn Change.added_length(self) -> Int {
  if @added() is some(clip) { max(clip.end - clip.start, 0) } else { 0 }
}

// The footage that it takes out has a length that fits in an Int.
pub spec fn Change.is_measurable(self) -> Bool {
  if @removed() is some(clip) { clip.end - clip.start <= Int.max_value() } else { true }
}

// The frames that are left after making each change in turn, or none if one of them doesn't fit.
pub spec fn after_changes(film: [Frame], changes: [Change]) -> [Frame]? {
  last = changes.last() else return film
  after_change(try after_changes(film, changes[..changes.size - 1]), last)
}

// The changes before this one fit, and it doesn't.
pub spec fn is_first_misfit(film: [Frame], changes: [Change], index: Int) -> Bool {
  0 <= index < changes.size
    and after_changes(film, changes[..index]) is some(partway)
    and after_change(partway, changes[index]) is none
}

pub spec fn after_change(film: [Frame], change: Change) -> [Frame]? {
  match change {
    :move(Move { from, length, to }) => {
      if not 0 <= from <= from + length <= film.size { return none }
      put_in(film[..from] + film[from + length..], to, film[from..from + length])
    }
    :trim(Adjustment { at, footage, .. }) | :remove(Splice { at, footage }) =>
      taken_out(film, at, frames_of(footage))
    :extend(Adjustment { at, footage, .. }) | :insert(Splice { at, footage }) =>
      put_in(film, at, frames_of(footage))
    :replace(Replacement { at, removed, added }) =>
      put_in(try taken_out(film, at, frames_of(removed)), at, frames_of(added))
  }
}

pub spec fn taken_out(film: [Frame], at: Int, footage: [Frame]) -> [Frame]? {
  end = at + footage.size
  if 0 <= at and end <= film.size and film[at..end] == footage {
    film[..at] + film[end..]
  } else {
    none
  }
}

pub spec fn put_in(film: [Frame], at: Int, footage: [Frame]) -> [Frame]? {
  if 0 <= at <= film.size { film[..at] + footage + film[at..] } else { none }
}

pub proof fn lists_join(film: [Frame], first: [Change], second: [Change]) {
  claim if after_changes(film, first) is some(partway) {
    after_changes(film, first + second) == after_changes(partway, second)
  }

  decreases second.size

  if second.size > 0 { lists_join(film, first, second[..second.size - 1]) }
}

pub proof fn added_clips_add_up(changes: [Change]) {
  claim added_length(changes) == frames(changes.filter_map(change => change.added())).size
  decreases changes.size

  if changes.size > 0 { added_clips_add_up(changes[..changes.size - 1]) }
}
