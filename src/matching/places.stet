// Pairs the uses of repeated footage that lie beside the same landmarks in both cuts.

import ../order { heaviest_in_order }
import ../overlaps { Match }
import ./landmarks { Landmarks, Sides }
import ./ledger { Ledger }
import ./likeness { share_a_neighbor, weight }
import ./loops { without_shared_loops }
import ./possible_matches { overlapping, possible_matches }
import ./timeline { Stretch }

// Having both neighbors is the best evidence, even if others have moved in or out between them. One
// will do after that. What each round pairs is a landmark for the next.
pub fn pair_by_places(edit ledger: Ledger) {
  claim ledger.has_cuts_of(old ledger)

  pair_by_place(edit ledger, Landmarks(ledger.matches), :both)
  pair_by_place(edit ledger, Landmarks.unmoved(ledger.matches), :both)
  pair_by_place(edit ledger, Landmarks(ledger.matches), :before)
  pair_by_place(edit ledger, Landmarks(ledger.matches), :after)
}

// Pairs shots that are beside the same landmarks in both cuts.
fn pair_by_place(edit ledger: Ledger, landmarks: Landmarks, sides: Sides) {
  claim ledger.has_cuts_of(old ledger)

  old_places =
    ledger.old_cut.unmatched_stretches().group_by(stretch => landmarks.in_old(stretch.at, sides))
  new_places =
    ledger.new_cut.unmatched_stretches().group_by(stretch => landmarks.in_new(stretch.at, sides))
  for place, olds in old_places {
    news = new_places.get(place) else continue
    pair_in_order(edit ledger, overlapping(olds, news), overlapping(news, olds))
  }
}

// Pairs as much of two lists of stretches as it can without changing their order.
fn pair_in_order(edit ledger: Ledger, olds: [Stretch], news: [Stretch]) {
  proved require ledger.old_cut.has_all(olds), ledger.new_cut.has_all(news)
  claim ledger.has_cuts_of(old ledger)

  // Ends that haven't changed are paired directly.
  var start: Size = 0, old_end = olds.size, new_end = news.size
  while start < min(old_end, new_end) and is_undisturbed(ledger, olds[start], news[start]) {
    ledger.pair(olds[start].shot, news[start].shot)
    start += 1
  }

  while start < min(old_end, new_end)
      and is_undisturbed(ledger, olds[old_end - 1], news[new_end - 1]) {
    (old_end, new_end) = (old_end - 1, new_end - 1)
    ledger.pair(olds[old_end].shot, news[new_end].shot)
  }

  (old_rest, new_rest) = (olds[start..old_end], news[start..new_end])
  pair_heaviest(
    edit ledger,
    without_shared_loops(old_rest, new_rest),
    without_shared_loops(new_rest, old_rest),
  )
}

fn pair_heaviest(edit ledger: Ledger, olds: [Stretch], news: [Stretch]) {
  proved require ledger.old_cut.has_all(olds), ledger.new_cut.has_all(news)
  claim ledger.has_cuts_of(old ledger)

  var candidates = possible_matches(olds, news)
  prove every found in candidates { ledger.has_shots(found.old_shot, found.new_shot) }
  candidates.retain(found => not is_slight(ledger, found))
  prove every found in candidates { ledger.has_shots(found.old_shot, found.new_shot) }
  weights = candidates.map(found => weight(ledger, found))
  for index, is_chosen in heaviest_in_order(candidates, weights) {
    if is_chosen {
      ledger.pair(candidates[index].old_shot, candidates[index].new_shot)
    }
  }
}

// Being in the same place isn't enough to pair shots that share just a few frames. They can still
// be paired at the end, if nothing better has taken those frames.
fn is_slight(ledger: Ledger, found: Match) -> Bool {
  proved require ledger.has_shots(found.old_shot, found.new_shot)

  in_old = ledger.old_cut.shots[found.old_shot]
  in_new = ledger.new_cut.shots[found.new_shot]
  found.is_slight(in_old.length(), in_new.length())
}

fn is_undisturbed(ledger: Ledger, in_old: Stretch, in_new: Stretch) -> Bool {
  in_old.footage == in_new.footage and share_a_neighbor(ledger, in_old.shot, in_new.shot)
}
