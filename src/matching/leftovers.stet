// Pairs the footage that no better evidence has accounted for.

import ./ledger { Ledger }
import ./likeness { weight }
import ./possible_matches { has_pair, possible_matches }

// Pairs all that's left, so that no footage is called removed while the new cut has room for it.
pub fn pair_longest_first(edit ledger: Ledger) {
  claim ledger.is_all_exhausted()
  claim ledger.has_cuts_of(old ledger)

  (olds, news) = (ledger.old_cut.unmatched_stretches(), ledger.new_cut.unmatched_stretches())
  var candidates = possible_matches(olds, news)
  prove every old_shot in 0..ledger.old_cut.shots.size {
    every new_shot in 0..ledger.new_cut.shots.size {
      ledger.is_exhausted(old_shot, new_shot) or has_pair(candidates, old_shot, new_shot)
    }
  }

  candidates.sort_by(found => (-weight(ledger, found), found.old_at, found.new_at))
  for index, found in candidates {
    invariant every old_shot in 0..ledger.old_cut.shots.size {
      every new_shot in 0..ledger.new_cut.shots.size {
        ledger.is_exhausted(old_shot, new_shot) or has_pair(candidates[index..], old_shot, new_shot)
      }
    }

    ledger.pair(found.old_shot, found.new_shot)
  }
}
