// Finds a kept frame for a cue that a trim only just missed.

import ./carrying { carried }
import ./changes { Change }
import ./footage {
  Clip, Frame, are_shots, are_starts, frames, max_length, plays_on, shot_is_what_plays_on,
}
import ./picture { Picture }
import ./sharing { SharedFootage, is_in_both, is_kept_by }

// The kept frame is at `new_at` in the new cut. In the old cut, it was `offset` frames after the
// cue.
pub data Nudge { new_at: Int, offset: Int }

// The old cut's frame `at` is kept, is in the cue's own shot, and is within reach of it.
pub spec fn is_candidate(
  at: Int,
  cue: Int,
  reach: Int,
  old_film: [Frame],
  changes: [Change],
) -> Bool {
  carried(at, changes) is not none and plays_on(old_film, cue, at) and (at - cue).abs() <= reach
}

// Just the flagged cues that have a candidate are nudged, to the nearest and then the earliest.
pub spec fn is_nudge_of(
  answer: Nudge?,
  cue: Int,
  reach: Int,
  old_film: [Frame],
  changes: [Change],
) -> Bool {
  match answer {
    none => carried(cue, changes) is not none
      or every at in 0..old_film.size { not is_candidate(at, cue, reach, old_film, changes) }
    some(found) => carried(cue, changes) is none
      and is_candidate(cue + found.offset, cue, reach, old_film, changes)
      and carried(cue + found.offset, changes) == found.new_at
      and every at in 0..old_film.size {
        if is_candidate(at, cue, reach, old_film, changes) {
          found.offset.abs() < (at - cue).abs()
            or (found.offset.abs() == (at - cue).abs() and cue + found.offset <= at)
        }
      }
  }
}

// Returns the nearest kept frame of a flagged cue's shot, if that's within reach. A frame of
// another shot doesn't count, however near, since the tool attaches the cue to it. `starts` are
// those of the old cut's shots.
pub fn nudge(
  cue: Int,
  reach: Int,
  shared: [SharedFootage],
  starts: [Int],
  old_shots: ProofOnly<List<Clip>>,
  picture: ProofOnly<Picture>,
) -> Nudge? {
  spec old_film = frames(old_shots)

  proved require are_shots(old_shots), are_starts(starts, old_shots)
  proved require 0 <= cue < old_film.size <= max_length, picture.is_bounded()
  proved require is_in_both(shared, old_film, frames(picture.new_shots))
  proved require is_kept_by(shared, picture.changes, old_film.size)
  claim is_nudge_of(result, cue, reach, old_film, picture.changes)

  next_shot = starts.partition_point(start => start <= cue)
  next_item = shared.partition_point(item => item.old_at <= cue)
  proof shot_is_what_plays_on(old_shots, next_shot - 1, cue)

  var nearest: Nudge? = none
  if shared.get(next_item - 1) is some(before) {
    last = before.footage.length() - 1
    offset = before.old_at + last - cue
    if offset >= 0 { return none }  // The cue's own frame was kept.
    if cue + offset >= starts[next_shot - 1] {
      nearest = Nudge { new_at: before.new_at + last, offset }
    }
  }

  if shared.get(next_item) is some(after) and after.old_at < starts[next_shot] {
    offset = after.old_at - cue
    is_beaten = nearest is some(earlier) and -earlier.offset <= offset
    if not is_beaten { nearest = Nudge { new_at: after.new_at, offset } }
  }

  if nearest is some(found) and found.offset.abs() <= reach { found } else { none }
}
