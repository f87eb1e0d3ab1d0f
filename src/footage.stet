// Clips, the frames that they show, and the shots that they make.

// The most frames that a cut may have, which leaves room to add up positions and weights.
pub const max_length = 1 << 56

// The frames of one source from `start` up to, but not including, `end`.
pub data Clip { source: Text, start: Int, end: Int }

// What the audience sees for one frame: a source, and the number of a frame in it.
pub spec data Frame { source: Text, number: Int }

pub spec fn frames_of(clip: Clip) -> [Frame] {
  range_list(clip.start, clip.end).map(number => Frame { source: clip.source, number })
}

// A cut as it plays. The library's claims are stated in these terms.
pub spec fn frames(cut: [Clip]) -> [Frame] { cut.flat_map(clip => frames_of(clip)) }

pub spec fn plays_at(film: [Frame], at: Int, clip: Clip) -> Bool {
  end = at + clip.end - clip.start
  0 <= at and end <= film.size and every position in at..end {
    film[position] == Frame { source: clip.source, number: clip.start + position - at }
  }
}

// Both positions are in the film, and the audience sees no cut between them.
pub spec fn plays_on(film: [Frame], from: Int, to: Int) -> Bool {
  0 <= from < film.size and 0 <= to < film.size and every at in min(from, to)..max(from, to) + 1 {
    film[at] == Frame { source: film[from].source, number: film[from].number + at - from }
  }
}

// Where the clip at this index starts in its cut. One past the last gives the cut's length.
pub spec fn start_of(cut: [Clip], index: Int) -> Int {
  require 0 <= index <= cut.size

  frames(cut[..index]).size
}

// A negative frame is refused because hosts use one to mean that a mark isn't set.
pub fn Clip.is_valid(self) -> Bool { 0 <= @start <= @end }

pub fn Clip.length(self) -> Int {
  proved require 0 <= @end - @start <= Int.max_value()

  @end - @start
}

pub spec fn Clip.has_number(self, number: Int) -> Bool { @start <= number < @end }

// Returns whether some frame is in both clips.
pub fn Clip.overlaps(self, other: Clip) -> Bool {
  claim result
    == (@source == other.source
      and any number: Int { @has_number(number) and other.has_number(number) })

  prove if max(@start, other.start) < min(@end, other.end) { @has_number(max(@start, other.start)) }
  max(@start, other.start) < min(@end, other.end) and @source == other.source
}

// Returns the frames that both clips show.
pub fn Clip.common(self, other: Clip) -> Clip? {
  if not @overlaps(other) { return none }
  Clip { source: @source, start: max(@start, other.start), end: min(@end, other.end) }
}

pub spec fn Clip.is_part_of(self, whole: Clip) -> Bool {
  @source == whole.source and whole.start <= @start < @end <= whole.end
}

// Returns whether `next` carries on from this clip, so that nobody could see a cut between them.
pub fn Clip.runs_into(self, next: Clip) -> Bool { @end == next.start and @source == next.source }

// Returns how many frames a cut has. That may not fit in an Int, if nobody has checked it yet.
pub fn running_length(cut: [Clip]) -> i128 {
  claim result == cut.sum(clip => clip.end - clip.start)
  claim if cut.all(clip => clip.start <= clip.end) { result == frames(cut).size } by {
    lengths_count_frames(cut)
  }

  cut.sum(clip => i128(clip.end) - clip.start)
}

// Returns the shots that an audience would see, by joining clips that run into each other and
// leaving out empty ones. Everything else works on these, so it can't tell how a shot was split.
pub fn shots(cut: [Clip]) -> List<Clip> {
  claim frames(result) == frames(cut)
  claim are_shots(result)
  claim if every clip in cut { clip.start >= 0 } {
    every shot in result { shot.start >= 0 }
  }

  var joined = List<Clip>()
  for index, clip in cut {
    invariant frames(joined) == frames(cut[..index])
    invariant are_shots(joined)
    invariant if every other in cut { other.start >= 0 } {
      every shot in joined { shot.start >= 0 }
    }

    if clip.end <= clip.start { continue }
    if joined.last() is some(last) and last.runs_into(clip) {
      joined[joined.size - 1].end = clip.end
    } else {
      joined.push(clip)
    }
  }

  joined
}

pub spec fn are_shots(cut: [Clip]) -> Bool {
  (every clip in cut { clip.start < clip.end })
    and (every i in 1..cut.size { not cut[i - 1].runs_into(cut[i]) })
}

// Returns where each shot starts, and then where the cut ends.
pub fn shot_starts(shots: [Clip]) -> List<Int> {
  proved require are_shots(shots), frames(shots).size <= max_length
  claim are_starts(result, shots)

  var starts = List.filled(1, 0)
  for index, shot in shots {
    proof clip_plays_at_its_start(shots, index)
    starts.push(starts[index] + shot.length())
  }

  starts
}

pub spec fn are_starts(starts: [Int], shots: [Clip]) -> Bool {
  starts.size == shots.size + 1 and every i, start in starts { start == start_of(shots, i) }
}

// Two cuts that play the same frames have the same shots.
pub proof fn frames_decide_shots(a: [Clip], b: [Clip]) {
  require are_shots(a), are_shots(b), frames(a) == frames(b)
  claim a == b
  decreases a.size

  if a.size > 0 { first_frames(a) }
  if b.size > 0 { first_frames(b) }
  if a.size > 1 { first_frames(a[1..]) }
  if b.size > 1 { first_frames(b[1..]) }
  if a.size > 0 and b.size > 0 {
    prove frames(a)[0] == frames(b)[0]

    // If one first shot were shorter, the shot after it would carry on from it.
    shorter = min(a[0].end - a[0].start, b[0].end - b[0].start)
    prove if shorter < frames(a).size { frames(a)[shorter] == frames(b)[shorter] }

    // So the first shots are equal, and induction covers the rest.
    prove a[0] == b[0]
    frames_decide_shots(a[1..], b[1..])
  }
}

proof fn first_frames(cut: [Clip]) {
  require cut.size > 0
  claim frames(cut) == frames_of(cut[0]) + frames(cut[1..])
}

pub proof fn lengths_count_frames(cut: [Clip]) {
  require every clip in cut { clip.start <= clip.end }
  claim frames(cut).size == cut.sum(clip => clip.end - clip.start)
}

pub proof fn clip_plays_at_its_start(cut: [Clip], index: Int) {
  require 0 <= index < cut.size, cut[index].start <= cut[index].end
  claim plays_at(frames(cut), start_of(cut, index), cut[index])
  claim start_of(cut, index + 1) == start_of(cut, index) + cut[index].end - cut[index].start
}

// The frames that play on from one of a shot's, forward or back, are just that shot's.
pub proof fn shot_is_what_plays_on(cut: [Clip], index: Int, from: Int) {
  require are_shots(cut), 0 <= index < cut.size
  require start_of(cut, index) <= from < start_of(cut, index + 1)
  claim every to in 0..frames(cut).size {
    plays_on(frames(cut), from, to) == (start_of(cut, index) <= to < start_of(cut, index + 1))
  }

  clip_plays_at_its_start(cut, index)

  // The run is broken at the frame before the shot and the one after it, and so at all beyond them.
  (film, start, end) = (frames(cut), start_of(cut, index), start_of(cut, index + 1))
  source = film[from].source
  if index > 0 {
    clip_plays_at_its_start(cut, index - 1)
    prove film[start - 1] != Frame { source, number: film[from].number + start - 1 - from }
  }

  if index + 1 < cut.size {
    clip_plays_at_its_start(cut, index + 1)
    prove film[end] != Frame { source, number: film[from].number + end - from }
  }
}

pub proof fn no_clip_is_longer_than_its_cut(cut: [Clip]) {
  claim every clip in cut { clip.end - clip.start <= frames(cut).size }
  decreases cut.size

  if cut.size > 0 { no_clip_is_longer_than_its_cut(cut[..cut.size - 1]) }
}

// Returns the index of the clip that's playing at a position.
pub spec fn clip_at(cut: [Clip], at: Int) -> Int {
  require 0 <= at < frames(cut).size
  claim 0 <= result < cut.size and start_of(cut, result) <= at < start_of(cut, result + 1)
  decreases cut.size

  last = cut.size - 1
  if at >= start_of(cut, last) { last } else { clip_at(cut[..last], at) }
}
