// Compares two cuts of a film, for an editing tool in C++ to call.

// The check of each list, and every index and sum here and in src/, is proved not to panic.
must not panic

import ./src/bench { make_changes }
import ./src/carrying { carried }
import ./src/changes { Change, added_clips_add_up, added_length, after_changes, is_first_misfit }
import ./src/comparison { Comparison, compare_shots, flags_only_lost_footage, keeps_cues_apart }
import ./src/cues { Placement }
import ./src/footage {
  Clip, clip_at, frames, frames_decide_shots, max_length, plays_on, running_length,
  shot_is_what_plays_on, shots,
}
import ./src/gaps { has_frame }
import ./src/kinds { is_right_kind, puts_back_nothing }
import ./src/nudges { Nudge, find_nudges, is_nudge_of, is_target }
import ./src/parts { parts_follow_the_changes, sends_frame_to }
import ./src/picture { Picture }
import ./src/sharing {
  carries_cues, clips_of, is_in_both, is_kept_by, is_moved_only_if_reordered,
  keeps_the_most_in_place, leaves_nothing_out,
}
import ./src/sounds { Sound, SoundSheet, carry_across_shots, is_acceptable_sound }

pub data NudgedComparison {
  // What `compare` gives for the same cuts and cues, so a cue that's nudged is flagged there.
  comparison: Comparison,
  // Each cue's nudge, if it has one, in the order that they were given.
  nudges: List<Nudge?>,
}

pub type Problem =
  // The clip at this index of the old cut starts before frame 0, or ends before it starts.
  | bad_old_clip(Size)
  // The same, in the new cut.
  | bad_new_clip(Size)
  // A cut has more than 2^56 frames, or changes add more than that, so positions could overflow.
  | too_long
  // The cue at this index isn't on a frame of the old cut.
  | bad_cue(Size)
  // The change at this index has a bad clip, is outside the cut, or removes footage that isn't
  // there.
  | bad_change(Size)
  // The sound at this index is empty, backwards or not wholly within the old cut, or its sync point
  // is outside it.
  | bad_sound(Size)
  // The reach is negative.
  | bad_reach

// Finds the footage that two cuts share, and the changes that turn the old one into the new one.
// Each cue is a position in the old cut.
export fn compare(old_cut: [Clip], new_cut: [Clip], cues: [Int]) -> Comparison fails Problem {
  spec old_film = frames(old_cut)
  spec new_film = frames(new_cut)

  claim terminates
  claim succeeds
    == (is_acceptable(old_cut)
      and is_acceptable(new_cut)
      and every cue in cues { 0 <= cue < old_film.size })

  // A refusal names something that really is wrong.
  claim if fails problem {
    match problem {
      :bad_old_clip(index) => has_bad_clip_at(old_cut, index)
      :bad_new_clip(index) => has_bad_clip_at(new_cut, index)
      :too_long => max(old_film.size, new_film.size) > 1 << 56
      :bad_cue(index) => cues.get(index) is some(cue) and not 0 <= cue < old_film.size
      :bad_change(_) | :bad_sound(_) | :bad_reach => false
    }
  }

  // Following the list gives the new cut, frame for frame.
  claim if succeeds { after_changes(old_film, result.changes) == new_film }

  // The list's clips are valid, and aren't too long for `apply`.
  claim if succeeds { are_acceptable(result.changes) }

  // Cuts that play the same have no changes, however they're split.
  claim if succeeds and old_film == new_film { result.changes.is_empty() }

  // Footage that both cuts have is never taken out and put in again.
  claim if succeeds { puts_back_nothing(result.changes) }

  // Whole shots are removed and inserted, and parts of shared ones are trimmed and extended.
  claim if succeeds {
    every change in result.changes {
      is_right_kind(change, shots(old_cut), shots(new_cut), clips_of(result.shared_footage))
    }
  }

  // Every cue is answered, and one that's placed is on the same frame of footage as before.
  claim if succeeds { result.cues.size == cues.size }
  claim if succeeds {
    every index, cue in cues {
      if result.cues[index] is :placed(at) { new_film.get(at) == old_film[cue] }
    }
  }

  // A cue whose footage is gone is flagged.
  claim if succeeds {
    every index, cue in cues {
      new_film.has(old_film[cue]) or result.cues[index] is :removed
    }
  }

  // A cue is flagged only if the new cut shows its frame less often than the old one did.
  claim if succeeds {
    flags_only_lost_footage(old_film, new_film, cues, result.cues)
  }

  // Cues on different frames never end up on the same one, even where footage is repeated.
  claim if succeeds { keeps_cues_apart(cues, result.cues) }

  // If the cuts play the same, every cue stays where it was.
  claim if succeeds and old_film == new_film {
    result.cues == cues.map(cue => Placement.placed(cue))
  }

  // The shared footage is all that the cuts have in common, and it says the same as the cues do.
  claim if succeeds { is_in_both(result.shared_footage, old_film, new_film) }
  claim if succeeds {
    leaves_nothing_out(result.shared_footage, old_film, new_film)
  }

  claim if succeeds { carries_cues(result.shared_footage, cues, result.cues) }

  // Footage is only called moved if its order changed, and as few frames as possible are.
  claim if succeeds { is_moved_only_if_reordered(result.shared_footage) }
  claim if succeeds { keeps_the_most_in_place(result.shared_footage) }

  // A mixer who follows the list finds each cue, and all the shared footage, where the answer says.
  claim if succeeds {
    every index, cue in cues {
      carried(cue, result.changes) == result.cues[index].position()
    }
  }

  claim if succeeds {
    is_kept_by(result.shared_footage, result.changes, old_film.size)
  }

  // The list has no moves unless some shared footage has changed its order.
  claim if succeeds and result.changes.any(change => change is :move(_)) {
    result.shared_footage.any(item => item.is_moved)
  }

  // The whole answer depends on the shots alone, and not on the clips that they're given as.
  claim if succeeds {
    result == compare_shots(shots(old_cut), shots(new_cut), cues)
  }

  old_length = check_cuts(old_cut, new_cut)
  check_cues(cues, old_length)

  (old_shots, new_shots) = (shots(old_cut), shots(new_cut))
  prove if old_film == new_film { old_shots == new_shots } by {
    frames_decide_shots(old_shots, new_shots)
  }

  compare_shots(old_shots, new_shots, cues)
}

// Splitting or joining shots in either cut makes no difference to any part of the answer, whatever
// else has changed.
pub proof fn splits_make_no_difference(
  old_cut: [Clip],
  new_cut: [Clip],
  old_resplit: [Clip],
  new_resplit: [Clip],
  cues: [Int],
) {
  require frames(old_resplit) == frames(old_cut), frames(new_resplit) == frames(new_cut)
  claim if compare(old_cut, new_cut, cues) returns answer {
    if compare(old_resplit, new_resplit, cues) returns other { other == answer }
  } by {
    frames_decide_shots(shots(old_resplit), shots(old_cut))
    frames_decide_shots(shots(new_resplit), shots(new_cut))
  }
}

// Compares the cuts as `compare` does, and nudges each flagged cue to the nearest kept frame of its
// own shot, if that's at most `reach` frames away in the old cut. It passes over any frame that's
// now in one shot with another old shot's frames.
export fn nudge_cues(
  old_cut: [Clip],
  new_cut: [Clip],
  cues: [Int],
  reach: Int = 0,
) -> NudgedComparison fails Problem {
  spec old_film = frames(old_cut)
  spec new_film = frames(new_cut)
  spec are_cuts_good = is_acceptable(old_cut) and is_acceptable(new_cut)
  spec are_cues_good = every cue in cues { 0 <= cue < old_film.size }

  claim terminates
  claim succeeds == (are_cuts_good and are_cues_good and reach >= 0)

  // A refusal names something that really is wrong. Cuts come first, then cues, and then the reach.
  claim if fails problem {
    match problem {
      :bad_old_clip(index) => has_bad_clip_at(old_cut, index)
      :bad_new_clip(index) => has_bad_clip_at(new_cut, index)
      :too_long => max(old_film.size, new_film.size) > 1 << 56
      :bad_cue(index) =>
        are_cuts_good and cues.get(index) is some(cue) and not 0 <= cue < old_film.size
      :bad_reach => are_cuts_good and are_cues_good and reach < 0
      :bad_change(_) | :bad_sound(_) => false
    }
  }

  // The comparison doesn't depend on the reach.
  claim if succeeds {
    result.comparison == compare_shots(shots(old_cut), shots(new_cut), cues)
  }

  // Every cue has just the nudge that the rule gives it, or none.
  claim if succeeds { result.nudges.size == cues.size }
  claim if succeeds {
    every index, cue in cues {
      is_nudge_of(
        result.nudges[index],
        cue,
        reach,
        old_film,
        Picture(old_cut, shots(new_cut), result.comparison.changes),
      )
    }
  }

  old_length = check_cuts(old_cut, new_cut)
  check_cues(cues, old_length)
  if reach < 0 { fail :bad_reach }

  (old_shots, new_shots) = (shots(old_cut), shots(new_cut))
  comparison = compare_shots(old_shots, new_shots, cues)
  picture: ProofOnly<Picture> = proof_only(Picture(old_shots, new_shots, comparison.changes))
  Comparison { shared_footage, cues: placements, .. } = comparison
  nudges = find_nudges(cues, placements, reach, shared_footage, old_shots, new_shots, picture)
  NudgedComparison { comparison, nudges }
}

// Whatever the reach, the change list and the flagged cues are those that `compare` gives.
pub proof fn reach_changes_only_nudges(old_cut: [Clip], new_cut: [Clip], cues: [Int], reach: Int) {
  claim if nudge_cues(old_cut, new_cut, cues, reach) returns answer
      and compare(old_cut, new_cut, cues) returns plain {
    answer.comparison == plain
  }
}

// Only a flagged cue is nudged. It lands within reach, on footage that both cuts have, and never on
// a frame from a different shot.
pub proof fn nudges_stay_near_and_in_their_shots(
  old_cut: [Clip],
  new_cut: [Clip],
  cues: [Int],
  reach: Int,
  index: Size,
) {
  require index < cues.size
  claim if nudge_cues(old_cut, new_cut, cues, reach) returns answer {
    if answer.nudges[index] is some(found) {
      answer.comparison.cues[index] is :removed
        and 0 < found.offset.abs() <= reach
        and frames(new_cut).get(found.new_at) == frames(old_cut)[cues[index] + found.offset]
        and clip_at(shots(old_cut), cues[index] + found.offset)
          == clip_at(shots(old_cut), cues[index])
    }
  }

  if nudge_cues(old_cut, new_cut, cues, reach) returns answer
      and answer.nudges[index] is some(found) {
    (cue, old_shots) = (cues[index], shots(old_cut))
    prove carried(cue + found.offset, answer.comparison.changes) == found.new_at
    shot_is_what_plays_on(old_shots, clip_at(old_shots, cue), cue)
  }
}

// Whatever else is kept in the shot that a nudge lands in came from the cue's own shot. `other` is
// any position in the old cut.
pub proof fn nudges_land_in_no_other_shot(
  old_cut: [Clip],
  new_cut: [Clip],
  cues: [Int],
  reach: Int,
  index: Size,
  other: Size,
) {
  require index < cues.size, other < frames(old_cut).size
  claim if nudge_cues(old_cut, new_cut, cues, reach) returns answer {
    if answer.nudges[index] is some(found)
        and carried(other, answer.comparison.changes) is some(now)
        and clip_at(shots(new_cut), now) == clip_at(shots(new_cut), found.new_at) {
      clip_at(shots(old_cut), other) == clip_at(shots(old_cut), cues[index])
    }
  }

  if nudge_cues(old_cut, new_cut, cues, reach) returns answer
      and answer.nudges[index] is some(found) {
    (cue, old_shots, new_shots) = (cues[index], shots(old_cut), shots(new_cut))
    prove carried(cue + found.offset, answer.comparison.changes) == found.new_at
    shot_is_what_plays_on(new_shots, clip_at(new_shots, found.new_at), found.new_at)
    shot_is_what_plays_on(old_shots, clip_at(old_shots, cue), cue)
    shot_is_what_plays_on(old_shots, clip_at(old_shots, cue), cue + found.offset)
    picture = Picture(old_cut, new_shots, answer.comparison.changes)

    prove is_target(cue + found.offset, frames(old_cut), picture)
    if carried(other, picture.changes) is some(now) {
      prove 0 <= now < frames(new_cut).size
      if clip_at(new_shots, now) == clip_at(new_shots, found.new_at) {
        prove plays_on(frames(new_shots), found.new_at, now)
        prove plays_on(frames(old_shots), cue + found.offset, other)
      }
    }
  }
}

// Splitting or joining shots in either cut changes no nudge.
pub proof fn splits_change_no_nudge(
  old_cut: [Clip],
  new_cut: [Clip],
  old_resplit: [Clip],
  new_resplit: [Clip],
  cues: [Int],
  reach: Int,
) {
  require frames(old_resplit) == frames(old_cut), frames(new_resplit) == frames(new_cut)
  claim if nudge_cues(old_cut, new_cut, cues, reach) returns answer {
    if nudge_cues(old_resplit, new_resplit, cues, reach) returns other { other == answer }
  } by {
    frames_decide_shots(shots(old_resplit), shots(old_cut))
    frames_decide_shots(shots(new_resplit), shots(new_cut))
  }
}

// Makes the changes in order, and returns the shots of the cut that results. With the first few
// changes of a list, that's the cut as it should be partway through the work.
export fn apply(old_cut: [Clip], changes: [Change]) -> List<Clip> fails Problem {
  claim terminates
  claim if succeeds { after_changes(frames(old_cut), changes) == frames(result) }

  // It refuses nothing but bad clips, too many frames, and changes that don't fit.
  claim succeeds
    == (is_acceptable(old_cut)
      and are_acceptable(changes)
      and after_changes(frames(old_cut), changes) is not none)

  // A refusal names something that really is wrong.
  claim if fails problem {
    match problem {
      :bad_old_clip(index) => has_bad_clip_at(old_cut, index)
      :too_long => max(frames(old_cut).size, added_length(changes)) > 1 << 56
      :bad_change(index) => (index < changes.size and not are_acceptable([changes[index]]))
        or is_first_misfit(frames(old_cut), changes, index)
      :bad_new_clip(_) | :bad_cue(_) | :bad_sound(_) | :bad_reach => false
    }
  }

  if old_cut.find_where(clip => not clip.is_valid()) is some(index) { fail :bad_old_clip(index) }
  if changes.find_where(change => not change.has_valid_clips()) is some(index) {
    fail :bad_change(index)
  }

  added = changes.filter_map(change => change.added())
  proof added_clips_add_up(changes)
  if max(running_length(old_cut), running_length(added)) > max_length { fail :too_long }

  make_changes(old_cut, changes) catch misfit { fail :bad_change(misfit.index) }
}

// Applying the list that `compare` returns to the old cut gives the new cut.
pub proof fn applying_the_list_gives_the_new_cut(old_cut: [Clip], new_cut: [Clip], cues: [Int]) {
  claim if compare(old_cut, new_cut, cues) returns answer {
    frames(apply(old_cut, answer.changes)) == frames(new_cut)
  }
}

// Says what becomes of each sound when the old cut is changed into the new one.
export fn carry_sounds(old_cut: [Clip], new_cut: [Clip], sounds: [Sound]) -> SoundSheet
    fails Problem {
  spec old_film = frames(old_cut)
  spec new_film = frames(new_cut)

  claim terminates
  claim succeeds
    == (is_acceptable(old_cut)
      and is_acceptable(new_cut)
      and every sound in sounds { is_acceptable_sound(sound, old_film.size) })

  // A refusal names something that really is wrong. It's a sound only if nothing before it is.
  claim if fails problem {
    match problem {
      :bad_old_clip(index) => has_bad_clip_at(old_cut, index)
      :bad_new_clip(index) => has_bad_clip_at(new_cut, index)
      :too_long => max(old_film.size, new_film.size) > 1 << 56
      :bad_sound(index) => is_acceptable(old_cut)
        and is_acceptable(new_cut)
        and index < sounds.size
        and not is_acceptable_sound(sounds[index], old_film.size)
        and every sound in sounds[..index] { is_acceptable_sound(sound, old_film.size) }
      :bad_cue(_) | :bad_change(_) | :bad_reach => false
    }
  }

  // Every sound is answered, with the parts, gaps, place and verdict that the list gives it.
  claim if succeeds { result.sounds.size == sounds.size }
  claim if succeeds {
    every index, sound in sounds {
      result.sounds[index].is_answer(sound, Picture(old_cut, shots(new_cut), result.changes))
    }
  }

  // The whole answer depends on the shots alone, and not on the clips that they're given as.
  claim if succeeds {
    result == carry_across_shots(shots(old_cut), shots(new_cut), sounds)
  }

  old_length = check_cuts(old_cut, new_cut)
  if sounds.find_where(sound => not sound.is_valid(old_length)) is some(index) {
    fail :bad_sound(index)
  }

  carry_across_shots(shots(old_cut), shots(new_cut), sounds)
}

// The sounds' answers refer to the list that `compare` gives. Each frame of a sound is in a part
// that places or loses it just as a cue on that frame would be.
pub proof fn sounds_go_where_cues_do(
  old_cut: [Clip],
  new_cut: [Clip],
  sounds: [Sound],
  cues: [Int],
) {
  claim if carry_sounds(old_cut, new_cut, sounds) returns sheet
      and compare(old_cut, new_cut, cues) returns answer {
    sheet.changes == answer.changes and every index, sound in sounds {
      every i, cue in cues {
        if sound.start <= cue < sound.end {
          sends_frame_to(sheet.sounds[index].parts, cue, answer.cues[i].position())
        }
      }
    }
  }

  if carry_sounds(old_cut, new_cut, sounds) returns sheet
      and compare(old_cut, new_cut, cues) returns answer {
    picture = Picture(old_cut, shots(new_cut), sheet.changes)

    prove sheet.changes == answer.changes
    prove every index, sound in sounds {
      every at in sound.start..sound.end {
        sends_frame_to(sheet.sounds[index].parts, at, carried(at, sheet.changes))
      }
    } by {
      parts_follow_the_changes(sheet.sounds[index].parts, sound.start, sound.end, picture, at)
    }
  }
}

// No gap covers a frame that an old one lands on, whether or not that's the sound's own.
pub proof fn gaps_cover_no_old_footage(
  old_cut: [Clip],
  new_cut: [Clip],
  sounds: [Sound],
  cue: Int,
) {
  claim if carry_sounds(old_cut, new_cut, sounds) returns sheet
      and compare(old_cut, new_cut, [cue]) returns answer {
    if answer.cues[0] is :placed(at) {
      every sound in sheet.sounds { not has_frame(sound.gaps, at) }
    }
  }

  if carry_sounds(old_cut, new_cut, sounds) returns sheet
      and compare(old_cut, new_cut, [cue]) returns answer {
    picture = Picture(old_cut, shots(new_cut), sheet.changes)

    prove sheet.changes == answer.changes
    if answer.cues[0] is :placed(at) {
      prove carried(cue, sheet.changes) == at and not picture.is_added(at)
      prove every index, sound in sheet.sounds { not has_frame(sound.gaps, at) } by {
        prove sound.is_answer(sounds[index], picture)
      }
    }
  }
}

// Music that's laid at its new start has its sync point on the same frame of footage as before.
pub proof fn music_stays_on_its_sync_point(
  old_cut: [Clip],
  new_cut: [Clip],
  sounds: [Sound],
  index: Size,
) {
  require index < sounds.size
  claim if carry_sounds(old_cut, new_cut, sounds) returns sheet {
    if sounds[index].sync_point is some(sync_point)
        and sheet.sounds[index].whole is some(:placed(whole)) {
      frames(new_cut).get(whole.start + sync_point - sounds[index].start)
        == frames(old_cut)[sync_point]
    }
  }
}

// Splitting or joining shots in either cut changes no sound's answer.
pub proof fn splits_change_no_sound(
  old_cut: [Clip],
  new_cut: [Clip],
  old_resplit: [Clip],
  new_resplit: [Clip],
  sounds: [Sound],
) {
  require frames(old_resplit) == frames(old_cut), frames(new_resplit) == frames(new_cut)
  claim if carry_sounds(old_cut, new_cut, sounds) returns sheet {
    if carry_sounds(old_resplit, new_resplit, sounds) returns other { other == sheet }
  } by {
    frames_decide_shots(shots(old_resplit), shots(old_cut))
    frames_decide_shots(shots(new_resplit), shots(new_cut))
  }
}

// Refuses bad cuts, and returns the old one's length.
fn check_cuts(old_cut: [Clip], new_cut: [Clip]) -> Int fails Problem {
  if old_cut.find_where(clip => not clip.is_valid()) is some(index) { fail :bad_old_clip(index) }
  if new_cut.find_where(clip => not clip.is_valid()) is some(index) { fail :bad_new_clip(index) }
  old_length = running_length(old_cut)
  if max(old_length, running_length(new_cut)) > max_length { fail :too_long }
  Int(old_length)
}

fn check_cues(cues: [Int], old_length: Int) fails Problem {
  if cues.find_where(cue => not 0 <= cue < old_length) is some(index) { fail :bad_cue(index) }
}

spec fn is_acceptable(cut: [Clip]) -> Bool {
  (every clip in cut { 0 <= clip.start <= clip.end })
    and cut.sum(clip => clip.end - clip.start) <= 1 << 56
}

spec fn has_bad_clip_at(cut: [Clip], index: Int) -> Bool {
  cut.get(index) is some(clip) and not 0 <= clip.start <= clip.end
}

spec fn are_acceptable(changes: [Change]) -> Bool {
  (every change in changes {
    (if change.removed() is some(clip) { 0 <= clip.start <= clip.end } else { true })
      and (if change.added() is some(clip) { 0 <= clip.start <= clip.end } else { true })
  }) and added_length(changes) <= 1 << 56
}
