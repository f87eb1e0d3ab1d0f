// Finds the new positions of the mixer's cues.

import ./footage { Frame }
import ./overlaps { Match, are_apart, are_in_old_order, is_complete, is_matched }

pub type Placement =
  // The cue's frame of footage is at this position in the new cut.
  | placed(Int)
  // Its footage was taken out. There's no position, so that it can't end up on another shot.
  | removed

pub spec fn Placement.position(self) -> Int? {
  if self is :placed(at) { at } else { none }
}

// `cue` is a position in the old cut.
pub fn place(cue: Int, matches: [Match]) -> Placement {
  proved require are_in_old_order(matches)
  claim is_placement_of(result, cue, matches)

  started = matches.partition_point(found => found.old_at <= cue)
  if matches.get(started - 1) is some(found) and cue < found.old_end() {
    :placed(found.new_at + (cue - found.old_at))
  } else {
    :removed
  }
}

// The cue goes where its match does, and is flagged only if it's in none.
pub spec fn is_placement_of(placement: Placement, cue: Int, matches: [Match]) -> Bool {
  match placement {
    :placed(at) => any found in matches {
      found.old_at <= cue < found.old_at + found.length and at - found.new_at == cue - found.old_at
    }
    :removed => not is_matched(matches, :old_cut, cue)
  }
}

// A frame is only left without a match if the new cut shows it less often than the old one did.
pub proof fn unmatched_is_surplus(
  matches: [Match],
  old_film: [Frame],
  new_film: [Frame],
  cue: Int,
) {
  require every found in matches { found.is_true_of(old_film, new_film) }
  require are_apart(matches, :old_cut), is_complete(matches, old_film, new_film)
  require 0 <= cue < old_film.size, not is_matched(matches, :old_cut, cue)
  claim new_film.count_of(old_film[cue]) < old_film.count_of(old_film[cue])

  // Each use of the frame in the new cut comes from a different use in the old one.
  frame = old_film[cue]
  origins = uses_of(new_film, frame).map(at => origin(matches, at)) + [cue]
  prove every at in uses_of(new_film, frame) { is_matched(matches, :new_cut, at) }
  prove every at in origins { 0 <= at < old_film.size and old_film[at] == frame }
  prove every j in 0..origins.size {
    every i in 0..j { origins[i] != origins[j] }
  }

  pigeonhole(origins, at => at, uses_of(old_film, frame))
}

// The positions that show a frame.
spec fn uses_of(film: [Frame], frame: Frame) -> [Int] {
  claim result.size == film.count_of(frame)
  claim every at in result { 0 <= at < film.size and film[at] == frame }
  claim every at in 0..film.size {
    if film[at] == frame { result.has(at) }
  }

  claim every j in 0..result.size {
    every i in 0..j { result[i] < result[j] }
  }

  last = film.last() else return []
  uses_of(film[..film.size - 1], frame) + if last == frame { [film.size - 1] } else { [] }
}

// Where a matched frame of the new cut was in the old one.
spec fn origin(matches: [Match], at: Int) -> Int {
  found =
    matches.first_where(found => found.new_at <= at < found.new_at + found.length) else return -1
  found.old_at + at - found.new_at
}
