// What a recut did to the picture, a frame at a time. The claims about nudges and sounds are in
// these terms.

import ./carrying { carried }
import ./changes { Change }
import ./footage { Clip, frames, max_length, start_of }
import ./overlaps { Match, fit, is_matched }

pub spec data Picture { changes: List<Change>, old_length: Int, new_shots: List<Clip> }

pub spec fn Picture.new(old_cut: [Clip], new_shots: [Clip], changes: [Change]) -> Picture {
  Picture { changes, old_length: frames(old_cut).size, new_shots }
}

pub spec fn Picture.new_length(self) -> Int { frames(@new_shots).size }

pub spec fn Picture.is_bounded(self) -> Bool {
  0 <= @old_length <= max_length and @new_length() <= max_length
}

// The changes carry each matched frame to its match, and take out the rest.
pub spec fn Picture.follows(self, matches: [Match]) -> Bool {
  (every found in matches { @follows_match(found) })
    and fit(matches, :new_cut, @new_shots)
    and every at in 0..@old_length {
      is_matched(matches, :old_cut, at) or carried(at, @changes) is none
    }
}

pub spec fn Picture.follows_match(self, found: Match) -> Bool {
  found.old_at + found.length <= @old_length
    and found.new_at + found.length <= @new_length()
    and every at in found.old_at..found.old_at + found.length {
      carried(at, @changes) == at - found.old_at + found.new_at
    }
}

// One of the old cut's frames `start..end` lands on this position of the new cut.
pub spec fn Picture.lands(self, start: Int, end: Int, at: Int) -> Bool {
  any old_at in start..end { carried(old_at, @changes) == at }
}

pub spec fn Picture.is_added(self, at: Int) -> Bool {
  0 <= at < @new_length() and not @lands(0, @old_length, at)
}

// It's a longest run of added frames.
pub spec fn Picture.is_run(self, start: Int, end: Int) -> Bool {
  start < end
    and (every at in start..end { @is_added(at) })
    and not @is_added(start - 1)
    and not @is_added(end)
}

// These two positions of the new cut are in the same shot.
pub spec fn Picture.is_one_shot(self, first: Int, last: Int) -> Bool {
  any shot in 0..@new_shots.size {
    start_of(@new_shots, shot) <= first and last < start_of(@new_shots, shot + 1)
  }
}
