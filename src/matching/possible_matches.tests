import ../helpers { SmallClip, play, small_cut }

test "coverage counts the stretches that have a frame of the clip" (drawn: [SmallClip]) {
  clips = small_cut(drawn).filter(clip => clip.start < clip.end)
  stretches = clips.map(footage => Stretch { shot: 0, at: 0, footage })
  coverage = Coverage(stretches)
  for clip in clips {
    expect coverage.count(clip)
      == clips.count(other => play([other]).any(frame => play([clip]).has(frame)))
  }
}
