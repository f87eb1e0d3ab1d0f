// What else is promised of `compare`, beside its own claims in recut.stet.

part of recut

// Splitting or joining shots in either cut makes no difference to any part of the answer, whatever
// else has changed.
pub proof fn splits_make_no_difference(
  old_cut: [Clip],
  new_cut: [Clip],
  old_resplit: [Clip],
  new_resplit: [Clip],
  cues: [Int],
) {
  require frames(old_resplit) == frames(old_cut), frames(new_resplit) == frames(new_cut)
  claim if compare(old_cut, new_cut, cues) returns answer {
    if compare(old_resplit, new_resplit, cues) returns other { other == answer }
  } by {
    frames_decide_shots(shots(old_resplit), shots(old_cut))
    frames_decide_shots(shots(new_resplit), shots(new_cut))
  }
}
