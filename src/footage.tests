import ./helpers { Few, SmallClip, cut, play, small_cut, split_after }

expect shots(cut("A:0-40 A:40-70 A:70-100 B")) == cut("A B")
expect shots(cut("A:0-40 B:7-7 A:40-100")) == cut("A")
expect shots(cut("A:5-5")).is_empty()

test "a cut that can be seen is kept" {
  clips = cut(each("A:0-40 A:41-100", "A:0-40 A:39-100", "A:0-40 B:40-100", "A:40-100 A:0-40"))
  expect shots(clips) == clips
}

test "shots play the same frames, however they were split" (small: [SmallClip], length: Few) {
  clips = small_cut(small)
  expect play(shots(clips)) == play(clips)
  expect shots(split_after(clips, length)) == shots(clips)
}
