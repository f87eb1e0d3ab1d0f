// Divides a range of the old cut into the parts that are placed in the new cut, and those that are
// lost.

import ./carrying { carried, is_taken_by, what_is_taken_stays_out }
import ./footage { max_length }
import ./listing { Loss, are_losses }
import ./overlaps { Match, are_in_old_order }
import ./picture { Picture }

// The frames that the old cut has at `start..end`, and what became of them.
pub data SoundPart {
  start: Int,
  end: Int,
  fate: Fate,
  // How many frames later its picture now comes than its music. Only a placed part of a sound
  // that's placed whole has one.
  drift: Int? = none,
}

pub type Fate =
  // The part starts at this position in the new cut.
  | placed(Int)
  // The change at this index takes it out.
  | lost(Size)

pub spec fn SoundPart.has(self, at: Int) -> Bool { @start <= at < @end }

// Following the changes does to each of its frames what it says.
pub spec fn SoundPart.is_true_of(self, picture: Picture) -> Bool {
  match @fate {
    :placed(new_at) => 0 <= new_at
      and new_at + @end - @start <= picture.new_length()
      and every at in @start..@end { carried(at, picture.changes) == new_at + at - @start }
    :lost(change) => every at in @start..@end { is_taken_by(at, picture.changes, change) }
  }
}

// The frames of the two still follow one another, or the same change takes them out.
pub spec fn SoundPart.runs_into(self, next: SoundPart) -> Bool {
  match (@fate, next.fate) {
    (:placed(first), :placed(second)) => first + @end - @start == second
    (:lost(first), :lost(second)) => first == second
    else => false
  }
}

// Each frame of `start..end` is in exactly one part. They're in order, and have no other frames.
pub spec fn divides(parts: [SoundPart], start: Int, end: Int) -> Bool {
  (every part in parts { start <= part.start < part.end <= end })
    and (every j in 0..parts.size {
      every i in 0..j { parts[i].end <= parts[j].start }
    })
    and every at in start..end {
      any part in parts { part.has(at) }
    }
}

// The parts divide the range, are true, and are as long as possible.
pub spec fn are_parts(parts: [SoundPart], start: Int, end: Int, picture: Picture) -> Bool {
  divides(parts, start, end)
    and (every part in parts { part.is_true_of(picture) })
    and every i in 1..parts.size { not parts[i - 1].runs_into(parts[i]) }
}

// A part has the old cut's frame `at`, and places it at this position, or loses it if that's none.
pub spec fn sends_frame_to(parts: [SoundPart], at: Int, position: Int?) -> Bool {
  any part in parts {
    part.has(at)
      and if part.fate is :placed(new_at) {
        position == new_at + at - part.start
      } else {
        position is none
      }
  }
}

pub spec fn have_no_drift(parts: [SoundPart]) -> Bool {
  every part in parts { part.drift is none }
}

// Divides the whole of the old cut. A sound's parts are a slice of these, so its length costs
// nothing.
pub fn parts_of_cut(
  matches: [Match],
  losses: [Loss],
  picture: ProofOnly<Picture>,
) -> List<SoundPart> {
  proved require picture.is_bounded(), picture.follows(matches), are_in_old_order(matches)
  proved require are_losses(losses, picture.changes, matches, picture.old_length)
  claim are_parts(result, 0, picture.old_length, picture), have_no_drift(result)

  placed = matches.map(found => {
    SoundPart { start: found.old_at, end: found.old_end(), fate: :placed(found.new_at) }
  })

  lost =
    losses.map(loss => SoundPart { start: loss.start, end: loss.end, fate: :lost(loss.change) })
  prove every at in 0..picture.old_length {
    (any part in placed { part.has(at) }) or any part in lost { part.has(at) }
  }

  var parts = placed + lost
  prove every j in 0..parts.size {
    every i in 0..j {
      parts[i].end <= parts[j].start or parts[j].end <= parts[i].start
    }
  }

  parts.sort_by(part => part.start)
  join_parts(parts, picture)
}

fn join_parts(parts: [SoundPart], picture: ProofOnly<Picture>) -> List<SoundPart> {
  proved require picture.is_bounded(), divides(parts, 0, picture.old_length), have_no_drift(parts)
  proved require every part in parts { part.is_true_of(picture) }
  claim are_parts(result, 0, picture.old_length, picture), have_no_drift(result)

  var joined = List<SoundPart>()
  for index, part in parts {
    invariant are_parts(joined, 0, if index == 0 { 0 } else { parts[index - 1].end }, picture)

    proof parts_meet(joined, 0, part.start)
    if joined.last() is some(last) and last.fate_at(part.start) == part.fate {
      joined[joined.size - 1].end = part.end
    } else {
      joined.push(part)
    }
  }

  joined
}

// Returns the fate that the part would have if it started at this position of the old cut.
fn SoundPart.fate_at(self, at: Int) -> Fate {
  proved require 0 <= @start <= at <= max_length
  proved require if @fate is :placed(new_at) { new_at <= max_length }

  match @fate {
    :placed(new_at) => :placed(new_at + (at - @start))
    :lost(change) => :lost(change)
  }
}

// Returns what the cut's parts have of `start..end`.
pub fn parts_within(
  parts: [SoundPart],
  start: Int,
  end: Int,
  picture: ProofOnly<Picture>,
) -> List<SoundPart> {
  proved require picture.is_bounded(), 0 <= start < end <= picture.old_length
  proved require are_parts(parts, 0, picture.old_length, picture), have_no_drift(parts)
  claim are_parts(result, start, end, picture), have_no_drift(result)

  first = parts.partition_point(part => part.end <= start)
  count = parts[first..].partition_point(part => part.start < end)
  parts[first..first + count].map(part => {
    from = max(part.start, start)
    SoundPart { start: from, end: min(part.end, end), fate: part.fate_at(from) }
  })
}

pub fn fate_of_frame(parts: [SoundPart], at: Int, picture: ProofOnly<Picture>) -> Fate {
  proved require picture.is_bounded(), at <= max_length, any part in parts { part.has(at) }
  proved require every part in parts { 0 <= part.start < part.end and part.is_true_of(picture) }
  proved require every j in 0..parts.size {
    every i in 0..j { parts[i].end <= parts[j].start }
  }

  claim match result {
    :placed(new_at) => carried(at, picture.changes) == new_at and 0 <= new_at < picture.new_length()
    :lost(change) => is_taken_by(at, picture.changes, change)
  }

  parts[parts.partition_point(part => part.end <= at)].fate_at(at)
}

// Each part starts where the one before it ends.
pub proof fn parts_meet(parts: [SoundPart], start: Int, end: Int) {
  require divides(parts, start, end)
  claim every i in 1..parts.size { parts[i - 1].end == parts[i].start } by {
    prove if parts[i - 1].end < parts[i].start {
      any part in parts { part.has(parts[i - 1].end) }
    }
  }

  claim if start < end {
    parts.size > 0 and parts[0].start == start and parts[parts.size - 1].end == end
  }
}

pub proof fn parts_follow_the_changes(
  parts: [SoundPart],
  start: Int,
  end: Int,
  picture: Picture,
  at: Int,
) {
  require are_parts(parts, start, end, picture), start <= at < end
  claim sends_frame_to(parts, at, carried(at, picture.changes))

  if parts.first_where(part => part.has(at)) is some(part) and part.fate is :lost(change) {
    what_is_taken_stays_out(at, picture.changes, change)
  }
}
