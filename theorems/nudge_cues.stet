// What else is promised of `nudge_cues`, beside its own claims in recut.stet.

part of recut

// Whatever the reach, the change list and the flagged cues are those that `compare` gives.
pub proof fn reach_changes_only_nudges(old_cut: [Clip], new_cut: [Clip], cues: [Int], reach: Int) {
  claim if nudge_cues(old_cut, new_cut, cues, reach) returns answer
      and compare(old_cut, new_cut, cues) returns plain {
    answer.comparison == plain
  }
}

// Only a flagged cue is nudged. It lands within reach, on footage that both cuts have, and never on
// a frame from a different shot.
pub proof fn nudges_stay_near_and_in_their_shots(
  old_cut: [Clip],
  new_cut: [Clip],
  cues: [Int],
  reach: Int,
  index: Size,
) {
  require index < cues.size
  claim if nudge_cues(old_cut, new_cut, cues, reach) returns answer {
    if answer.nudges[index] is some(found) {
      answer.comparison.cues[index] is :removed
        and 0 < found.offset.abs() <= reach
        and frames(new_cut).get(found.new_at) == frames(old_cut)[cues[index] + found.offset]
        and clip_at(shots(old_cut), cues[index] + found.offset)
          == clip_at(shots(old_cut), cues[index])
    }
  }

  if nudge_cues(old_cut, new_cut, cues, reach) returns answer
      and answer.nudges[index] is some(found) {
    (cue, old_shots) = (cues[index], shots(old_cut))
    prove carried(cue + found.offset, answer.comparison.changes) == found.new_at
    shot_is_what_plays_on(old_shots, clip_at(old_shots, cue), cue)
  }
}

// Whatever else is kept in the shot that a nudge lands in came from the cue's own shot. `other` is
// any position in the old cut.
pub proof fn nudges_land_in_no_other_shot(
  old_cut: [Clip],
  new_cut: [Clip],
  cues: [Int],
  reach: Int,
  index: Size,
  other: Size,
) {
  require index < cues.size, other < frames(old_cut).size
  claim if nudge_cues(old_cut, new_cut, cues, reach) returns answer {
    if answer.nudges[index] is some(found)
        and carried(other, answer.comparison.changes) is some(now)
        and clip_at(shots(new_cut), now) == clip_at(shots(new_cut), found.new_at) {
      clip_at(shots(old_cut), other) == clip_at(shots(old_cut), cues[index])
    }
  }

  if nudge_cues(old_cut, new_cut, cues, reach) returns answer
      and answer.nudges[index] is some(found) {
    (cue, old_shots, new_shots) = (cues[index], shots(old_cut), shots(new_cut))
    prove carried(cue + found.offset, answer.comparison.changes) == found.new_at
    shot_is_what_plays_on(new_shots, clip_at(new_shots, found.new_at), found.new_at)
    shot_is_what_plays_on(old_shots, clip_at(old_shots, cue), cue)
    shot_is_what_plays_on(old_shots, clip_at(old_shots, cue), cue + found.offset)
    picture = Picture(old_cut, new_shots, answer.comparison.changes)

    prove is_target(cue + found.offset, frames(old_cut), picture)
    if carried(other, picture.changes) is some(now) {
      prove 0 <= now < frames(new_cut).size
      if clip_at(new_shots, now) == clip_at(new_shots, found.new_at) {
        prove plays_on(frames(new_shots), found.new_at, now)
        prove plays_on(frames(old_shots), cue + found.offset, other)
      }
    }
  }
}

// Splitting or joining shots in either cut changes no nudge.
pub proof fn splits_change_no_nudge(
  old_cut: [Clip],
  new_cut: [Clip],
  old_resplit: [Clip],
  new_resplit: [Clip],
  cues: [Int],
  reach: Int,
) {
  require frames(old_resplit) == frames(old_cut), frames(new_resplit) == frames(new_cut)
  claim if nudge_cues(old_cut, new_cut, cues, reach) returns answer {
    if nudge_cues(old_resplit, new_resplit, cues, reach) returns other { other == answer }
  } by {
    frames_decide_shots(shots(old_resplit), shots(old_cut))
    frames_decide_shots(shots(new_resplit), shots(new_cut))
  }
}
