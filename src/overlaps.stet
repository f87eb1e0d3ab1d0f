// Finds footage that's in both cuts.

import ./footage { Clip, Frame }
import ./timeline { Stretch }

// Frames that one shot of the old cut and one shot of the new cut both show.
pub data Match { old_shot: Size, new_shot: Size, old_at: Int, new_at: Int, length: Int }

pub fn Match.old_end(self) -> Int { @old_at + @length }
pub fn Match.new_end(self) -> Int { @new_at + @length }

pub spec fn Match.is_true_of(self, old_film: [Frame], new_film: [Frame]) -> Bool {
  0 <= @old_at <= old_film.size - @length
    and 0 <= @new_at <= new_film.size - @length
    and every at in @old_at..@old_at + @length { old_film[at] == new_film[at - @old_at + @new_at] }
}

// Returns a match for each old stretch and new stretch that overlap. If footage is repeated, some
// of those compete for the same frames.
pub fn possible_matches(take olds: List<Stretch>, take news: List<Stretch>) -> List<Match> {
  olds.sort_by(source_order)
  news.sort_by(source_order)

  // Whichever stretch starts first overlaps just those of the other cut that start before its end.
  var found = List<Match>(), next_old: Size = 0, next_new: Size = 0
  while next_old < olds.size and next_new < news.size {
    if source_order(olds[next_old]) <= source_order(news[next_new]) {
      for other in starting_in(olds[next_old], news[next_new..]) {
        found.push(match_of(olds[next_old], other))
      }

      next_old += 1
    } else {
      for other in starting_in(news[next_new], olds[next_old..]) {
        found.push(match_of(other, news[next_new]))
      }

      next_new += 1
    }
  }

  found
}

fn source_order(stretch: Stretch) -> (Str, Int) { (stretch.footage.source, stretch.footage.start) }

fn starting_in(stretch: Stretch, later: [Stretch]) -> [Stretch] {
  later[..later.find_where(other => not other.footage.overlaps(stretch.footage)) else later.size]
}

fn match_of(in_old: Stretch, in_new: Stretch) -> Match {
  start = max(in_old.footage.start, in_new.footage.start)
  Match {
    old_shot: in_old.shot,
    new_shot: in_new.shot,
    old_at: in_old.at + (start - in_old.footage.start),
    new_at: in_new.at + (start - in_new.footage.start),
    length: min(in_old.footage.end, in_new.footage.end) - start,
  }
}

// Counts how many of some stretches overlap a clip, without visiting them.
pub type Coverage { starts: List<(Str, Int)>, ends: List<(Str, Int)> }

pub fn Coverage.new(stretches: [Stretch]) -> Coverage {
  Coverage {
    starts: stretches.map(source_order).sorted(),
    ends: stretches.map(stretch => (stretch.footage.source[..], stretch.footage.end)).sorted(),
  }
}

pub fn Coverage.count(self, clip: Clip) -> Int {
  started = @starts.partition_point(start => start < (clip.source[..], clip.end))
  ended = @ends.partition_point(end => end <= (clip.source[..], clip.start))
  started - ended
}
