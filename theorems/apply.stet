// What else is promised of `apply`, beside its own claims in recut.stet.

part of recut

// Applying the list that `compare` returns to the old cut gives the new cut.
pub proof fn applying_the_list_gives_the_new_cut(old_cut: [Clip], new_cut: [Clip], cues: [Int]) {
  claim if compare(old_cut, new_cut, cues) returns answer {
    frames(apply(old_cut, answer.changes)) == frames(new_cut)
  }
}
