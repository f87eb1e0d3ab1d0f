// `nudge_cues`, and what's promised about nudges.

part of recut

pub data NudgedComparison {
  // What `compare` gives for the same cuts and cues, so a cue that's nudged is flagged there.
  comparison: Comparison,
  // Each cue's nudge, if it has one, in the order that they were given.
  nudges: List<Nudge?>,
}

// Compares the cuts as `compare` does, and nudges each flagged cue to the nearest kept frame of its
// own shot, if that's at most `reach` frames away in the old cut. It passes over any frame that's
// now in one shot with another old shot's frames.
export fn nudge_cues(
  old_cut: [Clip],
  new_cut: [Clip],
  cues: [Int],
  reach: Int = 0,
) -> NudgedComparison fails Problem {
  spec old_film = frames(old_cut)
  spec new_film = frames(new_cut)
  spec are_cuts_good = is_acceptable(old_cut) and is_acceptable(new_cut)
  spec are_cues_good = every cue in cues { 0 <= cue < old_film.size }

  claim terminates
  claim succeeds == (are_cuts_good and are_cues_good and reach >= 0)

  // A refusal names something that really is wrong. Cuts come first, then cues, and then the reach.
  claim if fails problem {
    match problem {
      :bad_old_clip(index) => has_bad_clip_at(old_cut, index)
      :bad_new_clip(index) => has_bad_clip_at(new_cut, index)
      :too_long => max(old_film.size, new_film.size) > 1 << 56
      :bad_cue(index) =>
        are_cuts_good and cues.get(index) is some(cue) and not 0 <= cue < old_film.size
      :bad_reach => are_cuts_good and are_cues_good and reach < 0
      :bad_change(_) | :bad_sound(_) => false
    }
  }

  // The comparison doesn't depend on the reach.
  claim if succeeds {
    result.comparison == compare_shots(shots(old_cut), shots(new_cut), cues)
  }

  // Every cue has just the nudge that the rule gives it, or none.
  claim if succeeds { result.nudges.size == cues.size }
  claim if succeeds {
    every index, cue in cues {
      is_nudge_of(
        result.nudges[index],
        cue,
        reach,
        old_film,
        Picture(old_cut, shots(new_cut), result.comparison.changes),
      )
    }
  }

  old_length = check_cuts(old_cut, new_cut)
  check_cues(cues, old_length)
  if reach < 0 { fail :bad_reach }

  (old_shots, new_shots) = (shots(old_cut), shots(new_cut))
  comparison = compare_shots(old_shots, new_shots, cues)
  picture: ProofOnly<Picture> = proof_only(Picture(old_shots, new_shots, comparison.changes))
  Comparison { shared_footage, cues: placements, .. } = comparison
  nudges = find_nudges(cues, placements, reach, shared_footage, old_shots, new_shots, picture)
  NudgedComparison { comparison, nudges }
}

// Whatever the reach, the change list and the flagged cues are those that `compare` gives.
pub proof fn reach_changes_only_nudges(old_cut: [Clip], new_cut: [Clip], cues: [Int], reach: Int) {
  claim if nudge_cues(old_cut, new_cut, cues, reach) returns answer
      and compare(old_cut, new_cut, cues) returns plain {
    answer.comparison == plain
  }
}

// Only a flagged cue is nudged. It lands within reach, on footage that both cuts have, and never on
// a frame from a different shot.
pub proof fn nudges_stay_near_and_in_their_shots(
  old_cut: [Clip],
  new_cut: [Clip],
  cues: [Int],
  reach: Int,
  index: Size,
) {
  require index < cues.size
  claim if nudge_cues(old_cut, new_cut, cues, reach) returns answer {
    if answer.nudges[index] is some(found) {
      answer.comparison.cues[index] is :removed
        and 0 < found.offset.abs() <= reach
        and frames(new_cut).get(found.new_at) == frames(old_cut)[cues[index] + found.offset]
        and clip_at(shots(old_cut), cues[index] + found.offset)
          == clip_at(shots(old_cut), cues[index])
    }
  }

  if nudge_cues(old_cut, new_cut, cues, reach) returns answer
      and answer.nudges[index] is some(found) {
    (cue, old_shots) = (cues[index], shots(old_cut))
    prove carried(cue + found.offset, answer.comparison.changes) == found.new_at
    shot_is_what_plays_on(old_shots, clip_at(old_shots, cue), cue)
  }
}

// Whatever else is kept in the shot that a nudge lands in came from the cue's own shot. `other` is
// any position in the old cut.
pub proof fn nudges_land_in_no_other_shot(
  old_cut: [Clip],
  new_cut: [Clip],
  cues: [Int],
  reach: Int,
  index: Size,
  other: Size,
) {
  require index < cues.size, other < frames(old_cut).size
  claim if nudge_cues(old_cut, new_cut, cues, reach) returns answer {
    if answer.nudges[index] is some(found)
        and carried(other, answer.comparison.changes) is some(now)
        and clip_at(shots(new_cut), now) == clip_at(shots(new_cut), found.new_at) {
      clip_at(shots(old_cut), other) == clip_at(shots(old_cut), cues[index])
    }
  }

  if nudge_cues(old_cut, new_cut, cues, reach) returns answer
      and answer.nudges[index] is some(found) {
    (cue, old_shots, new_shots) = (cues[index], shots(old_cut), shots(new_cut))
    prove carried(cue + found.offset, answer.comparison.changes) == found.new_at
    shot_is_what_plays_on(new_shots, clip_at(new_shots, found.new_at), found.new_at)
    shot_is_what_plays_on(old_shots, clip_at(old_shots, cue), cue)
    shot_is_what_plays_on(old_shots, clip_at(old_shots, cue), cue + found.offset)
    picture = Picture(old_cut, new_shots, answer.comparison.changes)

    prove is_target(cue + found.offset, frames(old_cut), picture)
    if carried(other, picture.changes) is some(now) {
      prove 0 <= now < frames(new_cut).size
      if clip_at(new_shots, now) == clip_at(new_shots, found.new_at) {
        prove plays_on(frames(new_shots), found.new_at, now)
        prove plays_on(frames(old_shots), cue + found.offset, other)
      }
    }
  }
}

// Splitting or joining shots in either cut changes no nudge.
pub proof fn splits_change_no_nudge(
  old_cut: [Clip],
  new_cut: [Clip],
  old_resplit: [Clip],
  new_resplit: [Clip],
  cues: [Int],
  reach: Int,
) {
  require frames(old_resplit) == frames(old_cut), frames(new_resplit) == frames(new_cut)
  claim if nudge_cues(old_cut, new_cut, cues, reach) returns answer {
    if nudge_cues(old_resplit, new_resplit, cues, reach) returns other { other == answer }
  } by {
    frames_decide_shots(shots(old_resplit), shots(old_cut))
    frames_decide_shots(shots(new_resplit), shots(new_cut))
  }
}
