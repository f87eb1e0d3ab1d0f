// Keeps the record of which frames have been matched.
//
// Nothing here is a guess. The rest of this folder can only name two shots to pair, and whichever
// it names, each match is proved to be true and to share no frame with another.

part proofs/ledger

import ../footage {
  Clip, are_shots, clip_at, clip_plays_at_its_start, frames, max_length, start_of,
}
import ../overlaps { Match, Side, fit, is_complete, is_matched }
import ./timeline { Timeline }

pub type Ledger {
  pub readonly old_cut: Timeline,
  pub readonly new_cut: Timeline,
  pub readonly matches: List<Match> = [],
}
  claim every found in @matches {
    found.is_true_of(frames(@old_cut.shots), frames(@new_cut.shots))
  }
  claim is_record_of(@old_cut, @matches, :old_cut) and is_record_of(@new_cut, @matches, :new_cut)
  claim every method {
    @old_cut.shots == old @old_cut.shots and @new_cut.shots == old @new_cut.shots
  }

pub spec fn Ledger.has_cuts_of(self, other: Ledger) -> Bool {
  @old_cut.shots == other.old_cut.shots and @new_cut.shots == other.new_cut.shots
}

pub spec fn Ledger.has_shots(self, old_shot: Int, new_shot: Int) -> Bool {
  old_shot < @old_cut.shots.size and new_shot < @new_cut.shots.size
}

// The two shots have no frame in common that's free in both.
pub spec fn Ledger.is_exhausted(self, old_shot: Int, new_shot: Int) -> Bool {
  @old_cut.shots.get(old_shot)?.source != @new_cut.shots.get(new_shot)?.source
    or every number: Int {
      not (@old_cut.is_free(old_shot, number) and @new_cut.is_free(new_shot, number))
    }
}

pub spec fn Ledger.is_all_exhausted(self) -> Bool {
  every old_shot in 0..@old_cut.shots.size {
    every new_shot in 0..@new_cut.shots.size { @is_exhausted(old_shot, new_shot) }
  }
}

// Nothing is matched at first.
pub fn Ledger.new(old_shots: [Clip], new_shots: [Clip]) -> Ledger {
  proved require frames(old_shots).size <= max_length, frames(new_shots).size <= max_length
  proved require are_shots(old_shots), are_shots(new_shots)
  claim result.old_cut.shots == old_shots and result.new_cut.shots == new_shots

  Ledger { old_cut: Timeline(old_shots), new_cut: Timeline(new_shots) }
}

// Forgets every match.
pub fn Ledger.clear(edit self) { self = Ledger(@old_cut.shots, @new_cut.shots) }

// Matches all the footage that two shots share, apart from what has a match already.
pub fn Ledger.pair(edit self, old_shot: Size, new_shot: Size) {
  proved require @has_shots(old_shot, new_shot)
  claim @is_exhausted(old_shot, new_shot)
  claim @old_cut.has_no_more_free_than(old @old_cut)
    and @new_cut.has_no_more_free_than(old @new_cut)

  common = @old_cut.shots[old_shot].common(@new_cut.shots[new_shot]) else return
  parts = @old_cut.unmatched_in(old_shot, common)
  for index, free_in_old in parts {
    invariant @old_cut.has_no_more_free_than(old @old_cut)
      and @new_cut.has_no_more_free_than(old @new_cut)
    invariant every i in 0..index { @new_cut.is_all_matched(new_shot, parts[i]) }

    @pair_part(old_shot, new_shot, free_in_old)
  }
}

// Matches a free part of an old shot with all of it that's free in a new shot.
fn Ledger.pair_part(edit self, old_shot: Size, new_shot: Size, part: Clip) {
  proved require old_shot < @old_cut.shots.size and part.is_part_of(@old_cut.shots[old_shot])
  proved require new_shot < @new_cut.shots.size and part.is_part_of(@new_cut.shots[new_shot])
  proved require @old_cut.is_all_free(old_shot, part)
  claim @new_cut.is_all_matched(new_shot, part)
  claim @old_cut.has_no_more_free_than(old @old_cut)
    and @new_cut.has_no_more_free_than(old @new_cut)
  claim every number: Int {
    part.start <= number < part.end
      or @old_cut.is_free(old_shot, number) == (old @old_cut).is_free(old_shot, number)
  }

  parts = @new_cut.unmatched_in(new_shot, part)
  for index, footage in parts {
    invariant every i in index..parts.size {
      @old_cut.is_all_free(old_shot, parts[i]) and @new_cut.is_all_free(new_shot, parts[i])
    }

    invariant every i in 0..index { @new_cut.is_all_matched(new_shot, parts[i]) }

    @add(old_shot, new_shot, footage)
  }
}

fn Ledger.add(edit self, old_shot: Size, new_shot: Size, footage: Clip) {
  proved require old_shot < @old_cut.shots.size and footage.is_part_of(@old_cut.shots[old_shot])
  proved require new_shot < @new_cut.shots.size and footage.is_part_of(@new_cut.shots[new_shot])
  proved require @old_cut.is_all_free(old_shot, footage) and @new_cut.is_all_free(new_shot, footage)
  claim @old_cut.is_after_matching(old @old_cut, old_shot, footage)
  claim @new_cut.is_after_matching(old @new_cut, new_shot, footage)

  @old_cut.set_matched(old_shot, footage)
  @new_cut.set_matched(new_shot, footage)
  old_at = @old_cut.position(old_shot, footage)
  new_at = @new_cut.position(new_shot, footage)
  found = Match { old_shot, new_shot, old_at, new_at, length: footage.length() }
  proof one_more_match(old @old_cut, @old_cut, @matches, found, :old_cut, footage)
  proof one_more_match(old @new_cut, @new_cut, @matches, found, :new_cut, footage)
  @matches.push(found)
}
