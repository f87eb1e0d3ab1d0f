// Compares two cuts once they've been checked and joined into shots, and places the cues.

import ./carrying { carried }
import ./changes { Change, added_length, after_changes }
import ./cues { Placement, is_placement_of, place, unmatched_is_surplus }
import ./findings { Findings, find_changes }
import ./footage { Clip, Frame, are_shots, frames, max_length }
import ./kinds { is_right_kind, puts_back_nothing }
import ./listing { reproduces }
import ./sharing {
  SharedFootage, carries_cues, clips_of, is_in_both, is_kept_by, is_moved_only_if_reordered,
  keeps_the_most_in_place, leaves_nothing_out,
}

pub data Comparison {
  // What to do to the old cut, in order: first the moves, and then the rest from head to tail.
  changes: List<Change>,
  // The footage that both cuts have, in the old cut's order.
  shared_footage: List<SharedFootage>,
  // What became of each cue, in the order that they were given.
  cues: List<Placement>,
}

pub spec fn flags_only_lost_footage(
  old_film: [Frame],
  new_film: [Frame],
  cues: [Int],
  answers: [Placement],
) -> Bool {
  every index, cue in cues {
    if answers.get(index) is some(:removed) and old_film.get(cue) is some(frame) {
      new_film.count_of(frame) < old_film.count_of(frame)
    }
  }
}

pub spec fn keeps_cues_apart(cues: [Int], answers: [Placement]) -> Bool {
  every i, first in answers {
    every j, second in answers {
      if first is :placed(_) and first == second { cues.get(i) == cues.get(j) }
    }
  }
}

// `compare` makes the same claims of whole cuts, and says what each one means.
pub fn compare_shots(old_shots: [Clip], new_shots: [Clip], cues: [Int]) -> Comparison {
  spec old_film = frames(old_shots)
  spec new_film = frames(new_shots)

  proved require are_shots(old_shots), are_shots(new_shots)
  proved require old_film.size <= max_length, new_film.size <= max_length
  proved require every cue in cues { 0 <= cue < old_film.size }
  claim after_changes(old_film, result.changes) == new_film
  claim every reproduces(_, _, _) returned passed { passed }
  claim if old_shots == new_shots { result.changes.is_empty() }
  claim added_length(result.changes) <= new_film.size
  claim puts_back_nothing(result.changes)
  claim every change in result.changes {
    is_right_kind(change, old_shots, new_shots, clips_of(result.shared_footage))
  }

  claim result.changes == find_changes(old_shots, new_shots).changes
  claim result.cues.size == cues.size
  claim every index, cue in cues {
    if result.cues[index] is :placed(at) { new_film.get(at) == old_film[cue] }
  }

  claim flags_only_lost_footage(old_film, new_film, cues, result.cues)
  claim keeps_cues_apart(cues, result.cues)
  claim if old_shots == new_shots { result.cues == cues.map(cue => Placement.placed(cue)) }
  claim is_in_both(result.shared_footage, old_film, new_film)
  claim leaves_nothing_out(result.shared_footage, old_film, new_film)
  claim carries_cues(result.shared_footage, cues, result.cues)
  claim is_moved_only_if_reordered(result.shared_footage)
  claim keeps_the_most_in_place(result.shared_footage)
  claim every index, cue in cues {
    carried(cue, result.changes) == result.cues[index].position()
  }

  claim is_kept_by(result.shared_footage, result.changes, old_film.size)
  claim if result.changes.any(change => change is :move(_)) {
    result.shared_footage.any(item => item.is_moved)
  }

  Findings { matches, shared_footage, changes, .. } = find_changes(old_shots, new_shots)
  placements = cues.map(cue => place(cue, matches))
  prove every index, cue in cues { is_placement_of(placements[index], cue, matches) }
  prove every index, cue in cues {
    if placements[index] is :removed {
      new_film.count_of(old_film[cue]) < old_film.count_of(old_film[cue])
    }
  } by {
    unmatched_is_surplus(matches, old_film, new_film, cue)
  }

  Comparison { changes, shared_footage, cues: placements }
}
