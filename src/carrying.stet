// What happens to one frame of a cut, and so to a cue on it, when a mixer follows a change list.

import ./changes { Change, Move }
import ./footage { Clip }

// Where the frame at this position ends up, or none if a change takes it out.
pub spec fn carried(at: Int, changes: [Change]) -> Int? {
  last = changes.last() else return at
  carried_by(try carried(at, changes[..changes.size - 1]), last)
}

// Whether the change at this index is the one that takes out the frame that starts at `at`.
pub spec fn is_taken_by(at: Int, changes: [Change], index: Int) -> Bool {
  0 <= index < changes.size
    and carried(at, changes[..index]) is not none
    and carried(at, changes[..index + 1]) is none
}

// Whether one of the moves lifts the frame that starts at this position.
pub spec fn is_lifted(at: Int, changes: [Change]) -> Bool {
  last = changes.last() else return false
  earlier = changes[..changes.size - 1]
  is_lifted(at, earlier)
    or (last is :move(move) and carried(at, earlier) is some(now) and lifts(move, now))
}

pub spec fn carried_by(at: Int, change: Change) -> Int? {
  match change {
    :move(move) => moved(at, move)
    :trim(step) => spliced(at, step.at, length_of(step.footage), 0)
    :remove(step) => spliced(at, step.at, length_of(step.footage), 0)
    :extend(step) => spliced(at, step.at, 0, length_of(step.footage))
    :insert(step) => spliced(at, step.at, 0, length_of(step.footage))
    :replace(step) => spliced(at, step.at, length_of(step.removed), length_of(step.added))
  }
}

pub spec fn lifts(move: Move, at: Int) -> Bool { move.from <= at < move.from + move.length }

pub spec fn moved(at: Int, move: Move) -> Int {
  if lifts(move, at) { return move.to + at - move.from }
  closed_up = if at < move.from { at } else { at - move.length }
  if closed_up < move.to { closed_up } else { closed_up + move.length }
}

// Where a frame ends up when `taken` frames at `start` give way to `added` new ones.
pub spec fn spliced(at: Int, start: Int, taken: Int, added: Int) -> Int? {
  if at < start { at } else if at < start + taken { none } else { at - taken + added }
}

pub spec fn length_of(clip: Clip) -> Int { clip.end - clip.start }

pub proof fn what_is_taken_stays_out(at: Int, changes: [Change], index: Int) {
  require is_taken_by(at, changes, index)
  claim carried(at, changes) is none

  decreases changes.size

  if index < changes.size - 1 {
    what_is_taken_stays_out(at, changes[..changes.size - 1], index)
  }
}

pub proof fn carrying_joins(at: Int, first: [Change], second: [Change]) {
  require every change in second { change is not :move(_) }
  claim if carried(at, first) is some(partway) {
    carried(at, first + second) == carried(partway, second)
  }

  claim is_lifted(at, first + second) == is_lifted(at, first)
  decreases second.size

  if second.size > 0 { carrying_joins(at, first, second[..second.size - 1]) }
}
