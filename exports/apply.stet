// `apply`, and what's promised about following a change list.

part of recut

// Makes the changes in order, and returns the shots of the cut that results. With the first few
// changes of a list, that's the cut as it should be partway through the work.
export fn apply(old_cut: [Clip], changes: [Change]) -> List<Clip> fails Problem {
  claim terminates
  claim if succeeds { after_changes(frames(old_cut), changes) == frames(result) }

  // It refuses nothing but bad clips, too many frames, and changes that don't fit.
  claim succeeds
    == (is_acceptable(old_cut)
      and are_acceptable(changes)
      and after_changes(frames(old_cut), changes) is not none)

  // A refusal names something that really is wrong.
  claim if fails problem {
    match problem {
      :bad_old_clip(index) => has_bad_clip_at(old_cut, index)
      :too_long => max(frames(old_cut).size, added_length(changes)) > 1 << 56
      :bad_change(index) => (index < changes.size and not are_acceptable([changes[index]]))
        or is_first_misfit(frames(old_cut), changes, index)
      :bad_new_clip(_) | :bad_cue(_) | :bad_sound(_) | :bad_reach => false
    }
  }

  if old_cut.find_where(clip => not clip.is_valid()) is some(index) { fail :bad_old_clip(index) }
  if changes.find_where(change => not change.has_valid_clips()) is some(index) {
    fail :bad_change(index)
  }

  added = changes.filter_map(change => change.added())
  proof added_clips_add_up(changes)
  if max(running_length(old_cut), running_length(added)) > max_length { fail :too_long }

  make_changes(old_cut, changes) catch misfit { fail :bad_change(misfit.index) }
}

// Applying the list that `compare` returns to the old cut gives the new cut.
pub proof fn applying_the_list_gives_the_new_cut(old_cut: [Clip], new_cut: [Clip], cues: [Int]) {
  claim if compare(old_cut, new_cut, cues) returns answer {
    frames(apply(old_cut, answer.changes)) == frames(new_cut)
  }
}
