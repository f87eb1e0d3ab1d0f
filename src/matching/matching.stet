// Decides which frames of the old cut have become which frames of the new one.
//
// That's only in doubt where a cut shows the same footage twice, as a flashback does. All the
// library's guesses about that are in this folder. The rest relies only on what `match_footage`
// claims, which holds whatever is guessed.

import ../footage { Clip, are_shots, clip_plays_at_its_start, frames, max_length, start_of }
import ../overlaps {
  Match, are_apart, are_in_old_order, is_complete, is_identity, is_matched, is_matching,
}
import ./joins/rereading { pair_by_joins }
import ./landmarks { pair_unrepeated }
import ./ledger { Ledger, exhausted_is_complete }
import ./leftovers { pair_longest_first }
import ./loops { pair_loops }
import ./one_edit { pair_film_after_one_edit, pair_sections_after_one_edit }
import ./places { pair_by_places }
import ./twins { pair_twins }
import ./uses { label_shots }

// Returns the matches in the old cut's order. No frame is in two of them, and a frame is only left
// out if its cut shows that footage more often than the other does.
pub fn match_footage(old_shots: [Clip], new_shots: [Clip]) -> List<Match> {
  proved require frames(old_shots).size <= max_length, frames(new_shots).size <= max_length
  proved require are_shots(old_shots), are_shots(new_shots)
  claim is_matching(result, old_shots, new_shots)
  claim is_complete(result, frames(old_shots), frames(new_shots))
  claim if old_shots == new_shots { is_identity(result, frames(old_shots).size) }

  if old_shots == new_shots { return match_with_itself(old_shots) }

  var labels = Map<Clip, Int>()
  olds = label_shots(old_shots, edit labels)
  news = label_shots(new_shots, edit labels)

  // A step can only pair frames that those before it left, so the strongest evidence comes first.
  var ledger = Ledger(old_shots, new_shots)

  // 1. If one deletion, insertion or move explains the whole recut, no reading keeps more joins.
  // This needs no landmarks, so it also finds a move that takes some of them along.
  pair_film_after_one_edit(edit ledger, olds, news)

  // 2. Footage that each cut shows just once is in no doubt. It gives the next steps their
  // landmarks.
  pair_unrepeated(edit ledger)

  // 3. The rule of step 1 holds between two landmarks too, whatever has changed elsewhere.
  pair_sections_after_one_edit(edit ledger, olds, news)

  // 4. A shot is known by marks that no other has, unless the shots' places explain them away. This
  // comes before places, so that a use that moves isn't taken for a trim of the one it displaces.
  pair_twins(edit ledger)

  // 5. Uses that lie beside the same landmarks are paired in order, however they were trimmed.
  pair_by_places(edit ledger)

  // 6. Step 5 leaves loops, and step 7 would cost the square of their length, so they go in order.
  pair_loops(edit ledger)

  // 7. Whatever can still be paired is, so footage that both cuts have is never called removed.
  pair_longest_first(edit ledger)

  // 8. Uses with the same marks exchange their matches if that keeps more joins. This is the only
  // step that undoes a match, and it's last because a join can't be judged until both sides have
  // theirs.
  pair_by_joins(edit ledger, olds, news)

  proof exhausted_is_complete(ledger)
  in_old_order(ledger.matches)
}

// If nothing has changed, each use of repeated footage is still itself.
fn match_with_itself(shots: [Clip]) -> List<Match> {
  proved require are_shots(shots), frames(shots).size <= max_length
  claim is_matching(result, shots, shots)
  claim every found in result { found.old_at == found.new_at }
  claim every at in 0..frames(shots).size {
    is_matched(result, :old_cut, at) and is_matched(result, :new_cut, at)
  }

  var matches = List<Match>(), at = 0
  for index, shot in shots {
    invariant at == start_of(shots, index) and is_matching(matches, shots, shots)
    invariant every found in matches {
      found.old_at == found.new_at and found.old_at + found.length <= at
    }

    proof clip_plays_at_its_start(shots, index)
    matches.push(Match {
      old_shot: index,
      new_shot: index,
      old_at: at,
      new_at: at,
      length: shot.length(),
    })

    at += shot.length()
  }

  matches
}

fn in_old_order(take matches: List<Match>) -> List<Match> {
  proved require are_apart(matches, :old_cut) and are_apart(matches, :new_cut)
  claim is_permutation(result, old matches)
  claim are_apart(result, :old_cut) and are_apart(result, :new_cut)
  claim are_in_old_order(result)

  matches.sort_by(found => found.old_at)
  matches
}
