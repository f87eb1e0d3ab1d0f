// Compares two cuts of a film, for an editing tool in C++ to call.
//
// This has the four exports: compare, nudge_cues, carry_sounds and apply. Each begins with its
// claims, and then checks its input and hands the work to src/. Promises that take several calls,
// or that follow from the claims, are in the export's own file in theorems/.

part theorems/compare, theorems/nudge_cues, theorems/carry_sounds, theorems/apply

// The check of each list, and every index and sum in the library, is proved not to panic.
must not panic

import ./src/bench { make_changes }
import ./src/carrying { carried }
import ./src/changes { Change, added_clips_add_up, added_length, after_changes, is_first_misfit }
import ./src/comparison { Comparison, compare_shots, flags_only_lost_footage, keeps_cues_apart }
import ./src/cues { Placement }
import ./src/footage {
  Clip, clip_at, frames, frames_decide_shots, max_length, plays_on, running_length,
  shot_is_what_plays_on, shots,
}
import ./src/gaps { has_frame }
import ./src/kinds { is_right_kind, puts_back_nothing }
import ./src/nudges { Nudge, find_nudges, is_nudge_of, is_target }
import ./src/parts { parts_follow_the_changes, sends_frame_to }
import ./src/picture { Picture }
import ./src/sharing {
  carries_cues, clips_of, is_in_both, is_kept_by, is_moved_only_if_reordered,
  keeps_the_most_in_place, leaves_nothing_out,
}
import ./src/sounds { Sound, SoundSheet, carry_across_shots, is_acceptable_sound }

pub data NudgedComparison {
  // What `compare` gives for the same cuts and cues, so a cue that's nudged is flagged there.
  comparison: Comparison,
  // Each cue's nudge, if it has one, in the order that they were given.
  nudges: List<Nudge?>,
}

pub type Problem =
  // The clip at this index of the old cut starts before frame 0, or ends before it starts.
  | bad_old_clip(Size)
  // The same, in the new cut.
  | bad_new_clip(Size)
  // A cut has more than 2^56 frames, or changes add more than that, so positions could overflow.
  | too_long
  // The cue at this index isn't on a frame of the old cut.
  | bad_cue(Size)
  // The change at this index has a bad clip, is outside the cut, or removes footage that isn't
  // there.
  | bad_change(Size)
  // The sound at this index is empty, backwards or not wholly within the old cut, or its sync point
  // is outside it.
  | bad_sound(Size)
  // The reach is negative.
  | bad_reach

// Finds the footage that two cuts share, and the changes that turn the old one into the new one.
// Each cue is a position in the old cut.
//
// theorems/compare.stet has more promises.
export fn compare(old_cut: [Clip], new_cut: [Clip], cues: [Int]) -> Comparison fails Problem {
  spec old_film = frames(old_cut)
  spec new_film = frames(new_cut)

  claim terminates
  claim succeeds
    == (is_acceptable(old_cut)
      and is_acceptable(new_cut)
      and every cue in cues { 0 <= cue < old_film.size })

  // A refusal names something that really is wrong.
  claim if fails problem {
    match problem {
      :bad_old_clip(index) => has_bad_clip_at(old_cut, index)
      :bad_new_clip(index) => has_bad_clip_at(new_cut, index)
      :too_long => max(old_film.size, new_film.size) > 1 << 56
      :bad_cue(index) => cues.get(index) is some(cue) and not 0 <= cue < old_film.size
      :bad_change(_) | :bad_sound(_) | :bad_reach => false
    }
  }

  // Following the list gives the new cut, frame for frame.
  claim if succeeds { after_changes(old_film, result.changes) == new_film }

  // The list's clips are valid, and aren't too long for `apply`.
  claim if succeeds { are_acceptable(result.changes) }

  // Cuts that play the same have no changes, however they're split.
  claim if succeeds and old_film == new_film { result.changes.is_empty() }

  // Footage that both cuts have is never taken out and put in again.
  claim if succeeds { puts_back_nothing(result.changes) }

  // Whole shots are removed and inserted, and parts of shared ones are trimmed and extended.
  claim if succeeds {
    every change in result.changes {
      is_right_kind(change, shots(old_cut), shots(new_cut), clips_of(result.shared_footage))
    }
  }

  // Every cue is answered, and one that's placed is on the same frame of footage as before.
  claim if succeeds { result.cues.size == cues.size }
  claim if succeeds {
    every index, cue in cues {
      if result.cues[index] is :placed(at) { new_film.get(at) == old_film[cue] }
    }
  }

  // A cue whose footage is gone is flagged.
  claim if succeeds {
    every index, cue in cues {
      new_film.has(old_film[cue]) or result.cues[index] is :removed
    }
  }

  // A cue is flagged only if the new cut shows its frame less often than the old one did.
  claim if succeeds {
    flags_only_lost_footage(old_film, new_film, cues, result.cues)
  }

  // Cues on different frames never end up on the same one, even where footage is repeated.
  claim if succeeds { keeps_cues_apart(cues, result.cues) }

  // If the cuts play the same, every cue stays where it was.
  claim if succeeds and old_film == new_film {
    result.cues == cues.map(cue => Placement.placed(cue))
  }

  // The shared footage is all that the cuts have in common, and it says the same as the cues do.
  claim if succeeds { is_in_both(result.shared_footage, old_film, new_film) }
  claim if succeeds {
    leaves_nothing_out(result.shared_footage, old_film, new_film)
  }

  claim if succeeds { carries_cues(result.shared_footage, cues, result.cues) }

  // Footage is only called moved if its order changed, and as few frames as possible are.
  claim if succeeds { is_moved_only_if_reordered(result.shared_footage) }
  claim if succeeds { keeps_the_most_in_place(result.shared_footage) }

  // A mixer who follows the list finds each cue, and all the shared footage, where the answer says.
  claim if succeeds {
    every index, cue in cues {
      carried(cue, result.changes) == result.cues[index].position()
    }
  }

  claim if succeeds {
    is_kept_by(result.shared_footage, result.changes, old_film.size)
  }

  // The list has no moves unless some shared footage has changed its order.
  claim if succeeds and result.changes.any(change => change is :move(_)) {
    result.shared_footage.any(item => item.is_moved)
  }

  // The whole answer depends on the shots alone, and not on the clips that they're given as.
  claim if succeeds {
    result == compare_shots(shots(old_cut), shots(new_cut), cues)
  }

  old_length = check_cuts(old_cut, new_cut)
  check_cues(cues, old_length)

  (old_shots, new_shots) = (shots(old_cut), shots(new_cut))
  prove if old_film == new_film { old_shots == new_shots } by {
    frames_decide_shots(old_shots, new_shots)
  }

  compare_shots(old_shots, new_shots, cues)
}

// Compares the cuts as `compare` does, and nudges each flagged cue to the nearest kept frame of its
// own shot, if that's at most `reach` frames away in the old cut. It passes over any frame that's
// now in one shot with another old shot's frames.
//
// theorems/nudge_cues.stet has more promises.
export fn nudge_cues(
  old_cut: [Clip],
  new_cut: [Clip],
  cues: [Int],
  reach: Int = 0,
) -> NudgedComparison fails Problem {
  spec old_film = frames(old_cut)
  spec new_film = frames(new_cut)
  spec are_cuts_good = is_acceptable(old_cut) and is_acceptable(new_cut)
  spec are_cues_good = every cue in cues { 0 <= cue < old_film.size }

  claim terminates
  claim succeeds == (are_cuts_good and are_cues_good and reach >= 0)

  // A refusal names something that really is wrong. Cuts come first, then cues, and then the reach.
  claim if fails problem {
    match problem {
      :bad_old_clip(index) => has_bad_clip_at(old_cut, index)
      :bad_new_clip(index) => has_bad_clip_at(new_cut, index)
      :too_long => max(old_film.size, new_film.size) > 1 << 56
      :bad_cue(index) =>
        are_cuts_good and cues.get(index) is some(cue) and not 0 <= cue < old_film.size
      :bad_reach => are_cuts_good and are_cues_good and reach < 0
      :bad_change(_) | :bad_sound(_) => false
    }
  }

  // The comparison doesn't depend on the reach.
  claim if succeeds {
    result.comparison == compare_shots(shots(old_cut), shots(new_cut), cues)
  }

  // Every cue has just the nudge that the rule gives it, or none.
  claim if succeeds { result.nudges.size == cues.size }
  claim if succeeds {
    every index, cue in cues {
      is_nudge_of(
        result.nudges[index],
        cue,
        reach,
        old_film,
        Picture(old_cut, shots(new_cut), result.comparison.changes),
      )
    }
  }

  old_length = check_cuts(old_cut, new_cut)
  check_cues(cues, old_length)
  if reach < 0 { fail :bad_reach }

  (old_shots, new_shots) = (shots(old_cut), shots(new_cut))
  comparison = compare_shots(old_shots, new_shots, cues)
  picture: ProofOnly<Picture> = proof_only(Picture(old_shots, new_shots, comparison.changes))
  Comparison { shared_footage, cues: placements, .. } = comparison
  nudges = find_nudges(cues, placements, reach, shared_footage, old_shots, new_shots, picture)
  NudgedComparison { comparison, nudges }
}

// Says what becomes of each sound when the old cut is changed into the new one.
//
// theorems/carry_sounds.stet has more promises.
export fn carry_sounds(old_cut: [Clip], new_cut: [Clip], sounds: [Sound]) -> SoundSheet
    fails Problem {
  spec old_film = frames(old_cut)
  spec new_film = frames(new_cut)

  claim terminates
  claim succeeds
    == (is_acceptable(old_cut)
      and is_acceptable(new_cut)
      and every sound in sounds { is_acceptable_sound(sound, old_film.size) })

  // A refusal names something that really is wrong. It's a sound only if nothing before it is.
  claim if fails problem {
    match problem {
      :bad_old_clip(index) => has_bad_clip_at(old_cut, index)
      :bad_new_clip(index) => has_bad_clip_at(new_cut, index)
      :too_long => max(old_film.size, new_film.size) > 1 << 56
      :bad_sound(index) => is_acceptable(old_cut)
        and is_acceptable(new_cut)
        and index < sounds.size
        and not is_acceptable_sound(sounds[index], old_film.size)
        and every sound in sounds[..index] { is_acceptable_sound(sound, old_film.size) }
      :bad_cue(_) | :bad_change(_) | :bad_reach => false
    }
  }

  // Every sound is answered, with the parts, gaps, place and verdict that the list gives it.
  claim if succeeds { result.sounds.size == sounds.size }
  claim if succeeds {
    every index, sound in sounds {
      result.sounds[index].is_answer(sound, Picture(old_cut, shots(new_cut), result.changes))
    }
  }

  // The whole answer depends on the shots alone, and not on the clips that they're given as.
  claim if succeeds {
    result == carry_across_shots(shots(old_cut), shots(new_cut), sounds)
  }

  old_length = check_cuts(old_cut, new_cut)
  if sounds.find_where(sound => not sound.is_valid(old_length)) is some(index) {
    fail :bad_sound(index)
  }

  carry_across_shots(shots(old_cut), shots(new_cut), sounds)
}

// Makes the changes in order, and returns the shots of the cut that results. With the first few
// changes of a list, that's the cut as it should be partway through the work.
//
// theorems/apply.stet has more promises.
export fn apply(old_cut: [Clip], changes: [Change]) -> List<Clip> fails Problem {
  claim terminates
  claim if succeeds { after_changes(frames(old_cut), changes) == frames(result) }

  // It refuses nothing but bad clips, too many frames, and changes that don't fit.
  claim succeeds
    == (is_acceptable(old_cut)
      and are_acceptable(changes)
      and after_changes(frames(old_cut), changes) is not none)

  // A refusal names something that really is wrong.
  claim if fails problem {
    match problem {
      :bad_old_clip(index) => has_bad_clip_at(old_cut, index)
      :too_long => max(frames(old_cut).size, added_length(changes)) > 1 << 56
      :bad_change(index) => (index < changes.size and not are_acceptable([changes[index]]))
        or is_first_misfit(frames(old_cut), changes, index)
      :bad_new_clip(_) | :bad_cue(_) | :bad_sound(_) | :bad_reach => false
    }
  }

  if old_cut.find_where(clip => not clip.is_valid()) is some(index) { fail :bad_old_clip(index) }
  if changes.find_where(change => not change.has_valid_clips()) is some(index) {
    fail :bad_change(index)
  }

  added = changes.filter_map(change => change.added())
  proof added_clips_add_up(changes)
  if max(running_length(old_cut), running_length(added)) > max_length { fail :too_long }

  make_changes(old_cut, changes) catch misfit { fail :bad_change(misfit.index) }
}

// Refuses bad cuts, and returns the old one's length.
fn check_cuts(old_cut: [Clip], new_cut: [Clip]) -> Int fails Problem {
  if old_cut.find_where(clip => not clip.is_valid()) is some(index) { fail :bad_old_clip(index) }
  if new_cut.find_where(clip => not clip.is_valid()) is some(index) { fail :bad_new_clip(index) }
  old_length = running_length(old_cut)
  if max(old_length, running_length(new_cut)) > max_length { fail :too_long }
  Int(old_length)
}

fn check_cues(cues: [Int], old_length: Int) fails Problem {
  if cues.find_where(cue => not 0 <= cue < old_length) is some(index) { fail :bad_cue(index) }
}

spec fn is_acceptable(cut: [Clip]) -> Bool {
  (every clip in cut { 0 <= clip.start <= clip.end })
    and cut.sum(clip => clip.end - clip.start) <= 1 << 56
}

spec fn has_bad_clip_at(cut: [Clip], index: Int) -> Bool {
  cut.get(index) is some(clip) and not 0 <= clip.start <= clip.end
}

spec fn are_acceptable(changes: [Change]) -> Bool {
  (every change in changes {
    (if change.removed() is some(clip) { 0 <= clip.start <= clip.end } else { true })
      and (if change.added() is some(clip) { 0 <= clip.start <= clip.end } else { true })
  }) and added_length(changes) <= 1 << 56
}
