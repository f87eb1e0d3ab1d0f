// A match is footage that's in both cuts. src/matching chooses the matches, and the rest of the
// library relies only on the terms here.

import ./footage { Clip, Frame, frames, max_length, plays_at, start_of }

// Frames that one shot of the old cut and one shot of the new cut both show.
pub data Match { old_shot: Size, new_shot: Size, old_at: Size, new_at: Size, length: Size }
  where 0 < length <= max_length - max(old_at, new_at)

pub type Side = old_cut | new_cut

pub fn Match.at(self, side: Side) -> Int {
  if side is :old_cut { @old_at } else { @new_at }
}

pub spec fn Match.shot(self, side: Side) -> Int {
  if side is :old_cut { @old_shot } else { @new_shot }
}

pub fn Match.old_end(self) -> Int { @old_at + @length }
pub fn Match.new_end(self) -> Int { @new_at + @length }

// Returns the same match, as if the new cut had been changed into the old one.
pub fn Match.mirrored(self) -> Match {
  Match { ..self, old_shot: @new_shot, new_shot: @old_shot, old_at: @new_at, new_at: @old_at }
}

// Different shots from one take often share a few frames. These are the two shots' lengths.
pub fn Match.is_slight(self, old_length: Int, new_length: Int) -> Bool {
  2 * @length < min(old_length, new_length)
}

pub spec fn Match.is_true_of(self, old_film: [Frame], new_film: [Frame]) -> Bool {
  0 <= @old_at <= old_film.size - @length
    and 0 <= @new_at <= new_film.size - @length
    and every at in @old_at..@old_at + @length { old_film[at] == new_film[at - @old_at + @new_at] }
}

pub proof fn plays_in_both(found: Match, clip: Clip, old_film: [Frame], new_film: [Frame]) {
  require found.is_true_of(old_film, new_film), plays_at(old_film, found.old_at, clip)
  require clip.end - clip.start == found.length
  claim plays_at(new_film, found.new_at, clip)
}

pub spec fn is_matched(matches: [Match], side: Side, at: Int) -> Bool {
  any found in matches { found.at(side) <= at < found.at(side) + found.length }
}

// The matches are true, share no frame, and are in the old cut's order.
pub spec fn is_matching(matches: [Match], old_shots: [Clip], new_shots: [Clip]) -> Bool {
  (every found in matches { found.is_true_of(frames(old_shots), frames(new_shots)) })
    and fit(matches, :old_cut, old_shots)
    and fit(matches, :new_cut, new_shots)
    and are_in_old_order(matches)
}

// No frame of footage is left without a match in both cuts.
pub spec fn is_complete(matches: [Match], old_film: [Frame], new_film: [Frame]) -> Bool {
  every old_at, in_old in old_film {
    every new_at, in_new in new_film {
      in_old != in_new
        or is_matched(matches, :old_cut, old_at)
        or is_matched(matches, :new_cut, new_at)
    }
  }
}

// Each frame of a cut of this length is matched with itself.
pub spec fn is_identity(matches: [Match], length: Int) -> Bool {
  (every found in matches { found.old_at == found.new_at })
    and every at in 0..length { is_matched(matches, :old_cut, at) }
}

pub spec fn are_in_old_order(matches: [Match]) -> Bool {
  every j in 0..matches.size {
    every i in 0..j { matches[i].old_at + matches[i].length <= matches[j].old_at }
  }
}

// In this cut, each match is inside its shot, and no frame is in two of them.
pub spec fn fit(matches: [Match], side: Side, shots: [Clip]) -> Bool {
  (every found in matches { found.is_inside_its_shot(side, shots) }) and are_apart(matches, side)
}

pub spec fn Match.is_inside_its_shot(self, side: Side, shots: [Clip]) -> Bool {
  @shot(side) < shots.size
    and start_of(shots, @shot(side)) <= @at(side)
    and @at(side) + @length <= start_of(shots, @shot(side) + 1)
}

pub spec fn are_apart(matches: [Match], side: Side) -> Bool {
  every j in 0..matches.size {
    every i in 0..j { matches[i].is_apart_from(matches[j], side) }
  }
}

pub spec fn Match.is_apart_from(self, other: Match, side: Side) -> Bool {
  @at(side) + @length <= other.at(side) or other.at(side) + other.length <= @at(side)
}

// It ends before the other starts, in both cuts.
pub spec fn Match.is_before(self, other: Match) -> Bool {
  @old_at + @length <= other.old_at and @new_at + @length <= other.new_at
}

pub spec fn Match.is_in_order_with(self, other: Match) -> Bool {
  @is_before(other) or other.is_before(self)
}
