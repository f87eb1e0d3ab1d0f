// One cut while it's being matched with another.

import ./footage { Clip, are_shots, frames, plays_at }

pub type Timeline {
  pub readonly shots: List<Clip>,
  starts: List<Int>,
  // For each shot, the parts of it that have no match yet, in order.
  unmatched: List<List<Clip>>,
}
  claim @starts.size == @shots.size
  claim every shot in 0..@shots.size { @starts[shot] == frames(@shots[..shot]).size }

// A part of a shot, and its position in the cut.
pub data Stretch { shot: Size, at: Int, footage: Clip }

pub fn Timeline.new(shots: [Clip]) -> Timeline {
  proved require are_shots(shots)
  claim result.shots == shots

  var starts = List<Int>(), position = 0
  for shot in shots {
    starts.push(position)
    position += shot.length()
  }

  Timeline { shots, starts, unmatched: shots.map(shot => List.filled(1, shot)) }
}

// Returns where a part of a shot plays in the cut.
pub fn Timeline.position(self, shot: Size, part: Clip) -> Int {
  claim if part.is_part_of(@shots[shot]) { plays_at(frames(@shots), result, part) }

  start = @starts[shot]
  prove @shots == @shots[..shot] + [@shots[shot]] + @shots[shot + 1..]
  start + (part.start - @shots[shot].start)
}

pub fn Timeline.unmatched_stretches(self) -> List<Stretch> {
  var stretches = List<Stretch>()
  for shot, parts in @unmatched {
    for footage in parts {
      stretches.push(Stretch { shot, at: @position(shot, footage), footage })
    }
  }

  stretches
}

// Returns the parts of `wanted` that a shot has, and that have no match yet.
pub fn Timeline.unmatched_in(self, shot: Size, wanted: Clip) -> List<Clip> {
  claim every part in result { part.is_part_of(wanted) }

  parts = @unmatched[shot]
  first = parts.partition_point(part => part.end <= wanted.start)
  count = parts[first..].partition_point(part => part.start < wanted.end)
  parts[first..first + count].filter_map(part => part.common(wanted))
}

// `matched` has to be inside a part that `unmatched_in` returned.
pub fn Timeline.mark_matched(edit self, shot: Size, matched: Clip) {
  claim @shots == old @shots

  edit parts = @unmatched[shot]
  index = parts.partition_point(part => part.end <= matched.start)
  around = parts.remove(index)
  if matched.end < around.end { parts.insert(index, Clip { ..around, start: matched.end }) }
  if around.start < matched.start { parts.insert(index, Clip { ..around, end: matched.start }) }
}
