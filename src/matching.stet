// Decides which frames of the old cut have become which frames of the new one.

import ./footage { Clip, are_shots, frames }
import ./overlaps { Match, possible_matches }
import ./timeline { Timeline }

// Returns the matches in the old cut's order. No frame is in two of them, and a frame is only left
// out if its cut shows that footage more often than the other does.
pub fn match_footage(old_shots: [Clip], new_shots: [Clip]) -> List<Match> {
  proved require are_shots(old_shots), are_shots(new_shots)
  claim every found in result { found.is_true_of(frames(old_shots), frames(new_shots)) }

  var matcher = Matcher { old_cut: Timeline(old_shots), new_cut: Timeline(new_shots) }
  matcher.pair_longest_first()
  matcher.matches.sorted_by(found => found.old_at)
}

type Matcher { old_cut: Timeline, new_cut: Timeline, matches: List<Match> = [] }
  claim every found in @matches {
    found.is_true_of(frames(@old_cut.shots), frames(@new_cut.shots))
  }
  claim every method {
    @old_cut.shots == old @old_cut.shots and @new_cut.shots == old @new_cut.shots
  }

fn Matcher.pair_longest_first(edit self) {
  var candidates = @candidates()
  candidates.sort_by(found => (-found.length, found.old_at, found.new_at))
  for found in candidates { @pair(found.old_shot, found.new_shot) }
}

fn Matcher.candidates(self) -> List<Match> {
  possible_matches(@old_cut.unmatched_stretches(), @new_cut.unmatched_stretches())
}

// Matches all the footage that two shots share, apart from what has a match already.
fn Matcher.pair(edit self, old_shot: Size, new_shot: Size) {
  common = @old_cut.shots[old_shot].common(@new_cut.shots[new_shot]) else return
  for free_in_old in @old_cut.unmatched_in(old_shot, common) {
    for footage in @new_cut.unmatched_in(new_shot, free_in_old) {
      @add(old_shot, new_shot, footage)
    }
  }
}

fn Matcher.add(edit self, old_shot: Size, new_shot: Size, footage: Clip) {
  proved require old_shot < @old_cut.shots.size and footage.is_part_of(@old_cut.shots[old_shot])
  proved require new_shot < @new_cut.shots.size and footage.is_part_of(@new_cut.shots[new_shot])

  @old_cut.mark_matched(old_shot, footage)
  @new_cut.mark_matched(new_shot, footage)
  old_at = @old_cut.position(old_shot, footage)
  new_at = @new_cut.position(new_shot, footage)
  @matches.push(Match { old_shot, new_shot, old_at, new_at, length: footage.length() })
}
