// One cut while it's being matched with another.

import ../footage {
  Clip, are_shots, are_starts, clip_plays_at_its_start, frames, max_length,
  no_clip_is_longer_than_its_cut, plays_at, shot_starts, start_of,
}

pub type Timeline {
  pub readonly shots: List<Clip>,
  starts: List<Int>,
  // For each shot, the parts of it that have no match yet, in order.
  unmatched: List<List<Clip>>,
}
  claim are_shots(@shots) and are_starts(@starts, @shots) and @unmatched.size == @shots.size
  claim frames(@shots).size <= max_length
    and every shot in @shots { shot.end - shot.start <= max_length }
  claim every shot in 0..@shots.size { are_parts_of(@unmatched[shot], @shots[shot]) }

// Parts of one clip, in order, with a gap between each and the next.
pub spec fn are_parts_of(parts: [Clip], whole: Clip) -> Bool {
  (every part in parts { part.is_part_of(whole) }) and every j in 0..parts.size {
    every i in 0..j { parts[i].end < parts[j].start }
  }
}

pub spec fn has_number(parts: [Clip], number: Int) -> Bool {
  any part in parts { part.start <= number < part.end }
}

// Whether the frame of a shot that has this number in its source is still without a match.
pub spec fn Timeline.is_free(self, shot: Int, number: Int) -> Bool {
  0 <= shot < @unmatched.size and has_number(@unmatched[shot], number)
}

pub spec fn Timeline.is_all_free(self, shot: Int, part: Clip) -> Bool {
  every number in part.start..part.end { @is_free(shot, number) }
}

pub spec fn Timeline.is_all_matched(self, shot: Int, part: Clip) -> Bool {
  every number in part.start..part.end { not @is_free(shot, number) }
}

pub spec fn Timeline.has_no_more_free_than(self, before: Timeline) -> Bool {
  every shot in 0..@shots.size {
    every number: Int {
      if @is_free(shot, number) { before.is_free(shot, number) }
    }
  }
}

// The only difference from `before` is that this part of a shot is no longer free.
pub spec fn Timeline.is_after_matching(self, before: Timeline, shot: Int, part: Clip) -> Bool {
  @shots == before.shots and every other in 0..@shots.size {
    every number: Int {
      @is_free(other, number)
        == (before.is_free(other, number)
          and not (other == shot and part.start <= number < part.end))
    }
  }
}

// A part of a shot, and its position in the cut.
pub data Stretch { shot: Size, at: Size, footage: Clip }
  where 0 < footage.end - footage.start <= max_length - at

pub fn Timeline.new(shots: [Clip]) -> Timeline {
  proved require are_shots(shots), frames(shots).size <= max_length
  claim result.shots == shots
  claim every index, shot in shots {
    every number in shot.start..shot.end { result.is_free(index, number) }
  }

  proof no_clip_is_longer_than_its_cut(shots)
  Timeline { shots, starts: shot_starts(shots), unmatched: shots.map(shot => List.filled(1, shot)) }
}

// Returns where a part of a shot plays in the cut.
pub fn Timeline.position(self, shot: Size, part: Clip) -> Size {
  proved require shot < @shots.size and part.is_part_of(@shots[shot])
  claim result == start_of(@shots, shot) + part.start - @shots[shot].start
  claim plays_at(frames(@shots), result, part)

  start = @starts[shot]
  proof clip_plays_at_its_start(@shots, shot)
  start + (part.start - @shots[shot].start)
}

pub fn Timeline.unmatched_stretches(self) -> List<Stretch> {
  claim every stretch in result {
    stretch.shot < @shots.size and stretch.footage.is_part_of(@shots[stretch.shot])
  }

  claim every shot in 0..@shots.size {
    every number: Int {
      if @is_free(shot, number) { has_frame(result, shot, number) }
    }
  }

  var stretches = List<Stretch>()
  for shot, parts in @unmatched {
    // Every free frame of the earlier shots has been listed.
    invariant every done in 0..shot {
      every number: Int {
        if @is_free(done, number) { has_frame(stretches, done, number) }
      }
    }

    for index, footage in parts {
      invariant every stretch in stretches {
        stretch.shot < @shots.size and stretch.footage.is_part_of(@shots[stretch.shot])
      }

      invariant every number: Int {
        if has_number(parts[..index], number) { has_frame(stretches, shot, number) }
      }

      stretches.push(Stretch { shot, at: @position(shot, footage), footage })
    }
  }

  stretches
}

// Each stretch is of one of this cut's shots.
pub spec fn Timeline.has_all(self, stretches: [Stretch]) -> Bool {
  every stretch in stretches { stretch.shot < @shots.size }
}

pub spec fn has_frame(stretches: [Stretch], shot: Int, number: Int) -> Bool {
  any stretch in stretches {
    stretch.shot == shot and stretch.footage.start <= number < stretch.footage.end
  }
}

// Returns whether the cut has this shot, and some of `wanted` in it has no match yet.
pub fn Timeline.has_unmatched(self, shot: Size, wanted: Clip) -> Bool {
  claim if result { shot < @shots.size }

  @unmatched.get(shot) is some(parts) and parts.any(part => part.overlaps(wanted))
}

// Returns the parts of `wanted` that a shot has, and that have no match yet.
pub fn Timeline.unmatched_in(self, shot: Size, wanted: Clip) -> List<Clip> {
  proved require shot < @shots.size and wanted.is_part_of(@shots[shot])
  claim are_parts_of(result, wanted)
  claim every number in wanted.start..wanted.end {
    has_number(result, number) == @is_free(shot, number)
  }

  parts = @unmatched[shot]
  first = parts.partition_point(part => part.end <= wanted.start)
  count = parts[first..].partition_point(part => part.start < wanted.end)
  parts[first..first + count].map(part => {
    Clip { ..wanted, start: max(part.start, wanted.start), end: min(part.end, wanted.end) }
  })
}

pub fn Timeline.set_matched(edit self, shot: Size, matched: Clip) {
  proved require shot < @shots.size and matched.is_part_of(@shots[shot])
  proved require @is_all_free(shot, matched)
  claim @is_after_matching(old self, shot, matched)

  cut_out(edit @unmatched[shot], matched, proof_only(@shots[shot]))
}

fn cut_out(edit parts: List<Clip>, matched: Clip, whole: ProofOnly<Clip>) {
  proved require are_parts_of(parts, whole) and matched.start < matched.end
  proved require every number in matched.start..matched.end { has_number(parts, number) }
  claim are_parts_of(parts, whole)
  claim every number: Int {
    has_number(parts, number)
      == (has_number(old parts, number) and not matched.start <= number < matched.end)
  }

  index = parts.partition_point(part => part.end <= matched.start)
  prove index < parts.size and parts[index].start <= matched.start < parts[index].end
  around = parts.remove(index)
  if matched.end < around.end { parts.insert(index, Clip { ..around, start: matched.end }) }
  if around.start < matched.start { parts.insert(index, Clip { ..around, end: matched.start }) }
}
