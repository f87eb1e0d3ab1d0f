// Says how alike an old shot and a new one are, for choosing between possible matches.

import ../overlaps { Match }
import ./ledger { Ledger }

// A longer match is better. A tie goes to a shot that hasn't changed, and then to one that has kept
// a neighbor.
pub fn weight(ledger: Ledger, found: Match) -> Int {
  proved require ledger.has_shots(found.old_shot, found.new_shot)
  claim 0 < result <= 8 * found.length

  var weight = 4 * found.length
  if ledger.old_cut.shots[found.old_shot] == ledger.new_cut.shots[found.new_shot] { weight += 2 }
  if share_a_neighbor(ledger, found.old_shot, found.new_shot) { weight += 1 }
  weight
}

// The start and the end of a cut count as neighbors too.
pub fn share_a_neighbor(ledger: Ledger, old_shot: Size, new_shot: Size) -> Bool {
  (olds, news) = (ledger.old_cut.shots[..], ledger.new_cut.shots[..])
  [-1, 1].any(side => match (olds.get(old_shot + side), news.get(new_shot + side)) {
    (some(in_old), some(in_new)) => in_old.overlaps(in_new)
    (none, none) => true
    else => false
  })
}
