// Finds a kept frame for a cue that a trim only just missed.

import ./sharing { SharedFootage }

// The kept frame is at `new_at` in the new cut. In the old cut, it was `offset` frames after the
// cue.
pub data Nudge { new_at: Int, offset: Int }

// Returns the nearest kept frame of a flagged cue's shot, if that's within reach. A frame of
// another shot doesn't count, however near, since the tool attaches the cue to it. `starts` are
// those of the old cut's shots.
pub fn nudge(cue: Int, reach: Int, shared: [SharedFootage], starts: [Int]) -> Nudge? {
  next_shot = starts.partition_point(start => start <= cue)
  next_item = shared.partition_point(item => item.old_at <= cue)

  var nearest: Nudge? = none
  if shared.get(next_item - 1) is some(before) {
    last = before.footage.length() - 1
    offset = before.old_at + last - cue
    if offset >= 0 { return none }  // The cue's own frame was kept.
    if cue + offset >= starts[next_shot - 1] {
      nearest = Nudge { new_at: before.new_at + last, offset }
    }
  }

  if shared.get(next_item) is some(after) and after.old_at < starts[next_shot] {
    offset = after.old_at - cue
    is_beaten = nearest is some(earlier) and -earlier.offset <= offset
    if not is_beaten { nearest = Nudge { new_at: after.new_at, offset } }
  }

  if nearest is some(found) and found.offset.abs() <= reach { found } else { none }
}
