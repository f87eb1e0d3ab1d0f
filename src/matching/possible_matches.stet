// Finds where the stretches of two cuts have footage in common.

import ../footage { Clip }
import ../overlaps { Match }
import ./timeline { Stretch }

// Returns a match for each old stretch and new stretch that overlap. If footage is repeated, some
// of those compete for the same frames.
pub fn possible_matches(take olds: List<Stretch>, take news: List<Stretch>) -> List<Match> {
  claim every found in result { is_between(found, old olds, old news) }
  claim every in_old in old olds {
    every in_new in old news { is_found(result, in_old, in_new) }
  }

  olds.sort_by(source_order)
  news.sort_by(source_order)
  prove is_in_source_order(olds) and is_in_source_order(news)

  // Whichever stretch starts first overlaps just those of the other cut that start before its end.
  var found = List<Match>(), next_old: Size = 0, next_new: Size = 0
  while next_old < olds.size and next_new < news.size {
    invariant every pair in found { is_between(pair, olds, news) }
    invariant every i in 0..olds.size {
      every j in 0..news.size {
        if i < next_old or j < next_new { is_found(found, olds[i], news[j]) }
      }
    }

    spec before = found
    if source_order(olds[next_old]) <= source_order(news[next_new]) {
      others = starting_in(olds[next_old], news[next_new..])
      for index, other in others {
        invariant before.is_prefix_of(found)
        invariant every j in next_new..next_new + index {
          has_pair(found, olds[next_old].shot, news[j].shot)
        }

        found.push(match_of(olds[next_old], other))
      }

      next_old += 1
    } else {
      others = starting_in(news[next_new], olds[next_old..])
      for index, other in others {
        invariant before.is_prefix_of(found)
        invariant every i in next_old..next_old + index {
          has_pair(found, olds[i].shot, news[next_new].shot)
        }

        found.push(match_of(other, news[next_new]))
      }

      next_new += 1
    }
  }

  found
}

pub spec fn is_between(found: Match, olds: [Stretch], news: [Stretch]) -> Bool {
  (any stretch in olds { stretch.shot == found.old_shot })
    and any stretch in news { stretch.shot == found.new_shot }
}

// If the stretches overlap, some match is of their two shots.
pub spec fn is_found(matches: [Match], in_old: Stretch, in_new: Stretch) -> Bool {
  not in_old.footage.overlaps(in_new.footage) or has_pair(matches, in_old.shot, in_new.shot)
}

pub spec fn has_pair(matches: [Match], old_shot: Int, new_shot: Int) -> Bool {
  any found in matches { found.old_shot == old_shot and found.new_shot == new_shot }
}

fn source_order(stretch: Stretch) -> (Str, Int) { (stretch.footage.source, stretch.footage.start) }

spec fn is_in_source_order(stretches: [Stretch]) -> Bool {
  every j in 0..stretches.size {
    every i in 0..j { source_order(stretches[i]) <= source_order(stretches[j]) }
  }
}

fn starting_in(stretch: Stretch, later: [Stretch]) -> [Stretch] {
  proved require is_in_source_order(later)
  proved require later.size > 0 and source_order(stretch) <= source_order(later[0])
  claim result.is_prefix_of(later)
  claim every i in 0..later.size {
    later[i].footage.overlaps(stretch.footage) == (i < result.size)
  }

  later[..later.find_where(other => not other.footage.overlaps(stretch.footage)) else later.size]
}

fn match_of(in_old: Stretch, in_new: Stretch) -> Match {
  proved require in_old.footage.overlaps(in_new.footage)

  start = max(in_old.footage.start, in_new.footage.start)
  Match {
    old_shot: in_old.shot,
    new_shot: in_new.shot,
    old_at: in_old.at + (start - in_old.footage.start),
    new_at: in_new.at + (start - in_new.footage.start),
    length: min(in_old.footage.end, in_new.footage.end) - start,
  }
}

// Counts how many of some stretches overlap a clip, without visiting them.
pub type Coverage { starts: List<(Str, Int)>, ends: List<(Str, Int)> }

pub fn Coverage.new(stretches: [Stretch]) -> Coverage {
  Coverage {
    starts: stretches.map(source_order).sorted(),
    ends: stretches.map(stretch => (stretch.footage.source[..], stretch.footage.end)).sorted(),
  }
}

pub fn Coverage.count(self, clip: Clip) -> Int {
  started = @starts.partition_point(start => start < (clip.source[..], clip.end))
  ended = @ends.partition_point(end => end <= (clip.source[..], clip.start))
  started - ended
}

// Returns the stretches that have a frame in common with any of the others.
pub fn overlapping(stretches: [Stretch], others: [Stretch]) -> List<Stretch> {
  claim every stretch in result { stretches.has(stretch) }

  coverage = Coverage(others)
  stretches.filter(stretch => coverage.count(stretch.footage) > 0)
}
