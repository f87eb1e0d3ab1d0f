// Finds the new positions of the mixer's cues.

import ./overlaps { Match }

pub type Placement =
  // The cue's frame of footage is at this position in the new cut.
  | placed(Int)
  // Its footage was taken out. There's no position, so that it can't end up on another shot.
  | removed

// `cue` is a position in the old cut, and the matches have to be in that cut's order.
pub fn place(cue: Int, matches: [Match]) -> Placement {
  claim if result is :placed(at) {
    any found in matches {
      found.old_at <= cue < found.old_at + found.length and at - found.new_at == cue - found.old_at
    }
  }

  started = matches.partition_point(found => found.old_at <= cue)
  if matches.get(started - 1) is some(found) and cue < found.old_end() {
    :placed(found.new_at + (cue - found.old_at))
  } else {
    :removed
  }
}
