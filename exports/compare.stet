// `compare`, and what's promised about the change list, the shared footage and the cues.

part of recut

// Finds the footage that two cuts share, and the changes that turn the old one into the new one.
// Each cue is a position in the old cut.
export fn compare(old_cut: [Clip], new_cut: [Clip], cues: [Int]) -> Comparison fails Problem {
  spec old_film = frames(old_cut)
  spec new_film = frames(new_cut)

  claim terminates
  claim succeeds
    == (is_acceptable(old_cut)
      and is_acceptable(new_cut)
      and every cue in cues { 0 <= cue < old_film.size })

  // A refusal names something that really is wrong.
  claim if fails problem {
    match problem {
      :bad_old_clip(index) => has_bad_clip_at(old_cut, index)
      :bad_new_clip(index) => has_bad_clip_at(new_cut, index)
      :too_long => max(old_film.size, new_film.size) > 1 << 56
      :bad_cue(index) => cues.get(index) is some(cue) and not 0 <= cue < old_film.size
      :bad_change(_) | :bad_sound(_) | :bad_reach => false
    }
  }

  // Following the list gives the new cut, frame for frame.
  claim if succeeds { after_changes(old_film, result.changes) == new_film }

  // The list's clips are valid, and aren't too long for `apply`.
  claim if succeeds { are_acceptable(result.changes) }

  // Cuts that play the same have no changes, however they're split.
  claim if succeeds and old_film == new_film { result.changes.is_empty() }

  // Footage that both cuts have is never taken out and put in again.
  claim if succeeds { puts_back_nothing(result.changes) }

  // Whole shots are removed and inserted, and parts of shared ones are trimmed and extended.
  claim if succeeds {
    every change in result.changes {
      is_right_kind(change, shots(old_cut), shots(new_cut), clips_of(result.shared_footage))
    }
  }

  // Every cue is answered, and one that's placed is on the same frame of footage as before.
  claim if succeeds { result.cues.size == cues.size }
  claim if succeeds {
    every index, cue in cues {
      if result.cues[index] is :placed(at) { new_film.get(at) == old_film[cue] }
    }
  }

  // A cue whose footage is gone is flagged.
  claim if succeeds {
    every index, cue in cues {
      new_film.has(old_film[cue]) or result.cues[index] is :removed
    }
  }

  // A cue is flagged only if the new cut shows its frame less often than the old one did.
  claim if succeeds {
    flags_only_lost_footage(old_film, new_film, cues, result.cues)
  }

  // Cues on different frames never end up on the same one, even where footage is repeated.
  claim if succeeds { keeps_cues_apart(cues, result.cues) }

  // If the cuts play the same, every cue stays where it was.
  claim if succeeds and old_film == new_film {
    result.cues == cues.map(cue => Placement.placed(cue))
  }

  // The shared footage is all that the cuts have in common, and it says the same as the cues do.
  claim if succeeds { is_in_both(result.shared_footage, old_film, new_film) }
  claim if succeeds {
    leaves_nothing_out(result.shared_footage, old_film, new_film)
  }

  claim if succeeds { carries_cues(result.shared_footage, cues, result.cues) }

  // Footage is only called moved if its order changed, and as few frames as possible are.
  claim if succeeds { is_moved_only_if_reordered(result.shared_footage) }
  claim if succeeds { keeps_the_most_in_place(result.shared_footage) }

  // A mixer who follows the list finds each cue, and all the shared footage, where the answer says.
  claim if succeeds {
    every index, cue in cues {
      carried(cue, result.changes) == result.cues[index].position()
    }
  }

  claim if succeeds {
    is_kept_by(result.shared_footage, result.changes, old_film.size)
  }

  // The list has no moves unless some shared footage has changed its order.
  claim if succeeds and result.changes.any(change => change is :move(_)) {
    result.shared_footage.any(item => item.is_moved)
  }

  // The whole answer depends on the shots alone, and not on the clips that they're given as.
  claim if succeeds {
    result == compare_shots(shots(old_cut), shots(new_cut), cues)
  }

  old_length = check_cuts(old_cut, new_cut)
  check_cues(cues, old_length)

  (old_shots, new_shots) = (shots(old_cut), shots(new_cut))
  prove if old_film == new_film { old_shots == new_shots } by {
    frames_decide_shots(old_shots, new_shots)
  }

  compare_shots(old_shots, new_shots, cues)
}

// Splitting or joining shots in either cut makes no difference to any part of the answer, whatever
// else has changed.
pub proof fn splits_make_no_difference(
  old_cut: [Clip],
  new_cut: [Clip],
  old_resplit: [Clip],
  new_resplit: [Clip],
  cues: [Int],
) {
  require frames(old_resplit) == frames(old_cut), frames(new_resplit) == frames(new_cut)
  claim if compare(old_cut, new_cut, cues) returns answer {
    if compare(old_resplit, new_resplit, cues) returns other { other == answer }
  } by {
    frames_decide_shots(shots(old_resplit), shots(old_cut))
    frames_decide_shots(shots(new_resplit), shots(new_cut))
  }
}
