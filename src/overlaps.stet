// Finds footage that's in both cuts.

import ./footage { Clip, Frame, frames, max_length, plays_at, start_of }
import ./matching/timeline { Stretch }

// Frames that one shot of the old cut and one shot of the new cut both show.
pub data Match { old_shot: Size, new_shot: Size, old_at: Size, new_at: Size, length: Size }
  where 0 < length <= max_length - max(old_at, new_at)

pub type Side = old_cut | new_cut

pub fn Match.at(self, side: Side) -> Int {
  if side is :old_cut { @old_at } else { @new_at }
}

pub spec fn Match.shot(self, side: Side) -> Int {
  if side is :old_cut { @old_shot } else { @new_shot }
}

pub fn Match.old_end(self) -> Int { @old_at + @length }
pub fn Match.new_end(self) -> Int { @new_at + @length }

// Returns the same match, as if the new cut had been changed into the old one.
pub fn Match.mirrored(self) -> Match {
  Match { ..self, old_shot: @new_shot, new_shot: @old_shot, old_at: @new_at, new_at: @old_at }
}

// Different shots from one take often share a few frames. These are the two shots' lengths.
pub fn Match.is_slight(self, old_length: Int, new_length: Int) -> Bool {
  2 * @length < min(old_length, new_length)
}

pub spec fn Match.is_true_of(self, old_film: [Frame], new_film: [Frame]) -> Bool {
  0 <= @old_at <= old_film.size - @length
    and 0 <= @new_at <= new_film.size - @length
    and every at in @old_at..@old_at + @length { old_film[at] == new_film[at - @old_at + @new_at] }
}

pub proof fn plays_in_both(found: Match, clip: Clip, old_film: [Frame], new_film: [Frame]) {
  require found.is_true_of(old_film, new_film), plays_at(old_film, found.old_at, clip)
  require clip.end - clip.start == found.length
  claim plays_at(new_film, found.new_at, clip)
}

pub spec fn is_matched(matches: [Match], side: Side, at: Int) -> Bool {
  any found in matches { found.at(side) <= at < found.at(side) + found.length }
}

// The matches are true, share no frame, and are in the old cut's order.
pub spec fn is_matching(matches: [Match], old_shots: [Clip], new_shots: [Clip]) -> Bool {
  (every found in matches { found.is_true_of(frames(old_shots), frames(new_shots)) })
    and fit(matches, :old_cut, old_shots)
    and fit(matches, :new_cut, new_shots)
    and are_in_old_order(matches)
}

// No frame of footage is left without a match in both cuts.
pub spec fn is_complete(matches: [Match], old_film: [Frame], new_film: [Frame]) -> Bool {
  every old_at, in_old in old_film {
    every new_at, in_new in new_film {
      in_old != in_new
        or is_matched(matches, :old_cut, old_at)
        or is_matched(matches, :new_cut, new_at)
    }
  }
}

// Each frame of a cut of this length is matched with itself.
pub spec fn is_identity(matches: [Match], length: Int) -> Bool {
  (every found in matches { found.old_at == found.new_at })
    and every at in 0..length { is_matched(matches, :old_cut, at) }
}

pub spec fn are_in_old_order(matches: [Match]) -> Bool {
  every j in 0..matches.size {
    every i in 0..j { matches[i].old_at + matches[i].length <= matches[j].old_at }
  }
}

// In this cut, each match is inside its shot, and no frame is in two of them.
pub spec fn fit(matches: [Match], side: Side, shots: [Clip]) -> Bool {
  (every found in matches { found.is_inside_its_shot(side, shots) }) and are_apart(matches, side)
}

pub spec fn Match.is_inside_its_shot(self, side: Side, shots: [Clip]) -> Bool {
  @shot(side) < shots.size
    and start_of(shots, @shot(side)) <= @at(side)
    and @at(side) + @length <= start_of(shots, @shot(side) + 1)
}

pub spec fn are_apart(matches: [Match], side: Side) -> Bool {
  every j in 0..matches.size {
    every i in 0..j { matches[i].is_apart_from(matches[j], side) }
  }
}

pub spec fn Match.is_apart_from(self, other: Match, side: Side) -> Bool {
  @at(side) + @length <= other.at(side) or other.at(side) + other.length <= @at(side)
}

// It ends before the other starts, in both cuts.
pub spec fn Match.is_before(self, other: Match) -> Bool {
  @old_at + @length <= other.old_at and @new_at + @length <= other.new_at
}

pub spec fn Match.is_in_order_with(self, other: Match) -> Bool {
  @is_before(other) or other.is_before(self)
}

// Returns a match for each old stretch and new stretch that overlap. If footage is repeated, some
// of those compete for the same frames.
pub fn possible_matches(take olds: List<Stretch>, take news: List<Stretch>) -> List<Match> {
  claim every found in result { is_between(found, old olds, old news) }
  claim every in_old in old olds {
    every in_new in old news { is_found(result, in_old, in_new) }
  }

  olds.sort_by(source_order)
  news.sort_by(source_order)
  prove is_in_source_order(olds) and is_in_source_order(news)

  // Whichever stretch starts first overlaps just those of the other cut that start before its end.
  var found = List<Match>(), next_old: Size = 0, next_new: Size = 0
  while next_old < olds.size and next_new < news.size {
    invariant every pair in found { is_between(pair, olds, news) }
    invariant every i in 0..olds.size {
      every j in 0..news.size {
        if i < next_old or j < next_new { is_found(found, olds[i], news[j]) }
      }
    }

    spec before = found
    if source_order(olds[next_old]) <= source_order(news[next_new]) {
      others = starting_in(olds[next_old], news[next_new..])
      for index, other in others {
        invariant before.is_prefix_of(found)
        invariant every j in next_new..next_new + index {
          has_pair(found, olds[next_old].shot, news[j].shot)
        }

        found.push(match_of(olds[next_old], other))
      }

      next_old += 1
    } else {
      others = starting_in(news[next_new], olds[next_old..])
      for index, other in others {
        invariant before.is_prefix_of(found)
        invariant every i in next_old..next_old + index {
          has_pair(found, olds[i].shot, news[next_new].shot)
        }

        found.push(match_of(other, news[next_new]))
      }

      next_new += 1
    }
  }

  found
}

pub spec fn is_between(found: Match, olds: [Stretch], news: [Stretch]) -> Bool {
  (any stretch in olds { stretch.shot == found.old_shot })
    and any stretch in news { stretch.shot == found.new_shot }
}

// If the stretches overlap, some match is of their two shots.
pub spec fn is_found(matches: [Match], in_old: Stretch, in_new: Stretch) -> Bool {
  not in_old.footage.overlaps(in_new.footage) or has_pair(matches, in_old.shot, in_new.shot)
}

pub spec fn has_pair(matches: [Match], old_shot: Int, new_shot: Int) -> Bool {
  any found in matches { found.old_shot == old_shot and found.new_shot == new_shot }
}

fn source_order(stretch: Stretch) -> (Str, Int) { (stretch.footage.source, stretch.footage.start) }

spec fn is_in_source_order(stretches: [Stretch]) -> Bool {
  every j in 0..stretches.size {
    every i in 0..j { source_order(stretches[i]) <= source_order(stretches[j]) }
  }
}

fn starting_in(stretch: Stretch, later: [Stretch]) -> [Stretch] {
  proved require is_in_source_order(later)
  proved require later.size > 0 and source_order(stretch) <= source_order(later[0])
  claim result.is_prefix_of(later)
  claim every i in 0..later.size {
    later[i].footage.overlaps(stretch.footage) == (i < result.size)
  }

  later[..later.find_where(other => not other.footage.overlaps(stretch.footage)) else later.size]
}

fn match_of(in_old: Stretch, in_new: Stretch) -> Match {
  proved require in_old.footage.overlaps(in_new.footage)

  start = max(in_old.footage.start, in_new.footage.start)
  Match {
    old_shot: in_old.shot,
    new_shot: in_new.shot,
    old_at: in_old.at + (start - in_old.footage.start),
    new_at: in_new.at + (start - in_new.footage.start),
    length: min(in_old.footage.end, in_new.footage.end) - start,
  }
}

// Counts how many of some stretches overlap a clip, without visiting them.
pub type Coverage { starts: List<(Str, Int)>, ends: List<(Str, Int)> }

pub fn Coverage.new(stretches: [Stretch]) -> Coverage {
  Coverage {
    starts: stretches.map(source_order).sorted(),
    ends: stretches.map(stretch => (stretch.footage.source[..], stretch.footage.end)).sorted(),
  }
}

pub fn Coverage.count(self, clip: Clip) -> Int {
  started = @starts.partition_point(start => start < (clip.source[..], clip.end))
  ended = @ends.partition_point(end => end <= (clip.source[..], clip.start))
  started - ended
}

// Returns the stretches that have a frame in common with any of the others.
pub fn overlapping(stretches: [Stretch], others: [Stretch]) -> List<Stretch> {
  claim every stretch in result { stretches.has(stretch) }

  coverage = Coverage(others)
  stretches.filter(stretch => coverage.count(stretch.footage) > 0)
}
