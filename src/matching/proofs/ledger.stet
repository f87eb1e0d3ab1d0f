// Why no frame is matched twice, and none that could be matched is left out.

part of ledger

// The timeline's free frames are just those that are in no match.
spec fn is_record_of(cut: Timeline, matches: [Match], side: Side) -> Bool {
  fit(matches, side, cut.shots) and every index, shot in cut.shots {
    every number in shot.start..shot.end {
      cut.is_free(index, number)
        != is_matched(matches, side, start_of(cut.shots, index) + number - shot.start)
    }
  }
}

pub proof fn exhausted_is_complete(ledger: Ledger) {
  spec old_shots = ledger.old_cut.shots
  spec new_shots = ledger.new_cut.shots

  require ledger.is_all_exhausted()

  claim is_complete(ledger.matches, frames(old_shots), frames(new_shots))

  prove every old_at, in_old in frames(old_shots) {
    every new_at, in_new in frames(new_shots) {
      in_old != in_new
        or is_matched(ledger.matches, :old_cut, old_at)
        or is_matched(ledger.matches, :new_cut, new_at)
    }
  } by {
    unmatched_is_free(ledger.old_cut, ledger.matches, :old_cut, old_at)
    unmatched_is_free(ledger.new_cut, ledger.matches, :new_cut, new_at)
  }
}

proof fn unmatched_is_free(cut: Timeline, matches: [Match], side: Side, at: Int) {
  require is_record_of(cut, matches, side), 0 <= at < frames(cut.shots).size

  spec shot = clip_at(cut.shots, at)
  spec frame = frames(cut.shots)[at]
  claim frame.source == cut.shots[shot].source
  claim cut.shots[shot].start <= frame.number < cut.shots[shot].end
  claim is_matched(matches, side, at) or cut.is_free(shot, frame.number)

  clip_plays_at_its_start(cut.shots, shot)
}

proof fn one_more_match(
  before: Timeline,
  after: Timeline,
  matches: [Match],
  found: Match,
  side: Side,
  footage: Clip,
) {
  spec shots = before.shots
  spec shot = found.shot(side)

  require is_record_of(before, matches, side), after.is_after_matching(before, shot, footage)
  require shot < shots.size and footage.is_part_of(shots[shot]), before.is_all_free(shot, footage)
  require found.at(side) == start_of(shots, shot) + footage.start - shots[shot].start
  require found.length == footage.end - footage.start

  claim is_record_of(after, matches + [found], side)

  clip_plays_at_its_start(shots, shot)
  prove every other in matches { other.is_apart_from(found, side) } by {
    number = footage.start + max(other.at(side) - found.at(side), 0)
    prove if number < footage.end {
      before.is_free(shot, number)
        and not is_matched(matches, side, max(other.at(side), found.at(side)))
    }
  }

  prove every index, clip in shots {
    every number in clip.start..clip.end {
      after.is_free(index, number)
        != is_matched(matches + [found], side, start_of(shots, index) + number - clip.start)
    }
  } by {
    clip_plays_at_its_start(shots, index)
  }
}
