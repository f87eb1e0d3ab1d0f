// Compares two cuts of a film, for an editing tool in C++ to call.
//
// Each export has a file in exports/, with all its promises: first its own claims, and then the
// theorems that take several calls or follow from those. This file has what they refuse.

part exports/compare, exports/nudge_cues, exports/carry_sounds, exports/apply

// The check of each list, and every index and sum in the library, is proved not to panic.
must not panic

import ./src/bench { make_changes }
import ./src/carrying { carried }
import ./src/changes { Change, added_clips_add_up, added_length, after_changes, is_first_misfit }
import ./src/comparison { Comparison, compare_shots, flags_only_lost_footage, keeps_cues_apart }
import ./src/cues { Placement }
import ./src/footage {
  Clip, clip_at, frames, frames_decide_shots, max_length, plays_on, running_length,
  shot_is_what_plays_on, shots,
}
import ./src/gaps { has_frame }
import ./src/kinds { is_right_kind, puts_back_nothing }
import ./src/nudges { Nudge, find_nudges, is_nudge_of, is_target }
import ./src/parts { parts_follow_the_changes, sends_frame_to }
import ./src/picture { Picture }
import ./src/sharing {
  carries_cues, clips_of, is_in_both, is_kept_by, is_moved_only_if_reordered,
  keeps_the_most_in_place, leaves_nothing_out,
}
import ./src/sounds { Sound, SoundSheet, carry_across_shots, is_acceptable_sound }

pub type Problem =
  // The clip at this index of the old cut starts before frame 0, or ends before it starts.
  | bad_old_clip(Size)
  // The same, in the new cut.
  | bad_new_clip(Size)
  // A cut has more than 2^56 frames, or changes add more than that, so positions could overflow.
  | too_long
  // The cue at this index isn't on a frame of the old cut.
  | bad_cue(Size)
  // The change at this index has a bad clip, is outside the cut, or removes footage that isn't
  // there.
  | bad_change(Size)
  // The sound at this index is empty, backwards or not wholly within the old cut, or its sync point
  // is outside it.
  | bad_sound(Size)
  // The reach is negative.
  | bad_reach

// Refuses bad cuts, and returns the old one's length.
fn check_cuts(old_cut: [Clip], new_cut: [Clip]) -> Int fails Problem {
  if old_cut.find_where(clip => not clip.is_valid()) is some(index) { fail :bad_old_clip(index) }
  if new_cut.find_where(clip => not clip.is_valid()) is some(index) { fail :bad_new_clip(index) }
  old_length = running_length(old_cut)
  if max(old_length, running_length(new_cut)) > max_length { fail :too_long }
  Int(old_length)
}

fn check_cues(cues: [Int], old_length: Int) fails Problem {
  if cues.find_where(cue => not 0 <= cue < old_length) is some(index) { fail :bad_cue(index) }
}

spec fn is_acceptable(cut: [Clip]) -> Bool {
  (every clip in cut { 0 <= clip.start <= clip.end })
    and cut.sum(clip => clip.end - clip.start) <= 1 << 56
}

spec fn has_bad_clip_at(cut: [Clip], index: Int) -> Bool {
  cut.get(index) is some(clip) and not 0 <= clip.start <= clip.end
}

spec fn are_acceptable(changes: [Change]) -> Bool {
  (every change in changes {
    (if change.removed() is some(clip) { 0 <= clip.start <= clip.end } else { true })
      and (if change.added() is some(clip) { 0 <= clip.start <= clip.end } else { true })
  }) and added_length(changes) <= 1 << 56
}
