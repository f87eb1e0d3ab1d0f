// What each kind of change may be reported for.

import ./changes { Adjustment, Change, Replacement, ShotPart, Splice }
import ./footage { Clip }

// `shared` is the footage that both cuts have.
pub spec fn is_right_kind(
  change: Change,
  old_shots: [Clip],
  new_shots: [Clip],
  shared: [Clip],
) -> Bool {
  match change {
    :move(_) => true
    :trim(Adjustment { part, footage, .. }) => is_part(footage, part, old_shots, shared)
    :extend(Adjustment { part, footage, .. }) => is_part(footage, part, new_shots, shared)
    :remove(Splice { footage, .. }) => old_shots.has(footage)
    :insert(Splice { footage, .. }) => new_shots.has(footage)
    :replace(Replacement { removed, added, .. }) =>
      is_replaceable(removed, old_shots, shared) and is_replaceable(added, new_shots, shared)
  }
}

// The footage is this part of a shot, and shared footage carries on wherever the shot does.
pub spec fn is_part(footage: Clip, part: ShotPart, shots: [Clip], shared: [Clip]) -> Bool {
  (any shot in shots { part.is_of(shot, footage) })
    and (part is :head or any before in shared { before.runs_into(footage) })
    and (part is :tail or any after in shared { footage.runs_into(after) })
}

pub spec fn is_replaceable(footage: Clip, shots: [Clip], shared: [Clip]) -> Bool {
  shots.has(footage) or is_part(footage, :middle, shots, shared)
}

// No frame of footage is both taken out and put in, by one change or by two.
pub spec fn puts_back_nothing(changes: [Change]) -> Bool {
  every first in changes {
    every second in changes {
      if first.removed() is some(removed) and second.added() is some(added) {
        not removed.overlaps(added)
      }
    }
  }
}
