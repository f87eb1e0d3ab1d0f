// Works out the change list from the matches.

part proofs/listing

import ./bench { make_changes }
import ./blocks { full_order_is_new_order }
import ./changes { Change, after_changes, lists_join }
import ./footage { Clip, are_shots, frames, frames_decide_shots }
import ./moves { reorder }
import ./order { is_full_order }
import ./overlaps { Match, is_matching, plays_in_both }
import ./pieces {
  Piece, divide, is_division, kept, old_pieces_keep_all, pieces_keep_all, pieces_play_the_cut,
  played,
}
import ./splices { agree_on_kept_footage, list_splices }

// `stays` says, for each match, whether it keeps its place.
pub fn list_changes(
  old_shots: [Clip],
  new_shots: [Clip],
  matches: [Match],
  stays: [Bool],
) -> List<Change> {
  proved require are_shots(old_shots),
    are_shots(new_shots),
    is_matching(matches, old_shots, new_shots)
  proved require is_full_order(stays, matches)
  claim after_changes(frames(old_shots), result) == frames(new_shots)
  claim if old_shots == new_shots { result.is_empty() }

  if old_shots == new_shots { return [] }

  old_pieces = divide(old_shots, matches, :old_cut)
  new_pieces = divide(new_shots, matches, :new_cut)
  proof {
    pieces_play_the_cut(old_pieces, frames(old_shots), frames(old_shots).size)
    pieces_play_the_cut(new_pieces, frames(new_shots), frames(new_shots).size)
    old_pieces_keep_all(old_pieces, old_shots, matches)
    pieces_keep_all(new_pieces, new_shots, matches, :new_cut)
    full_order_is_new_order(kept(new_pieces), matches, stays)
    kept_pieces_agree(old_pieces, new_pieces, old_shots, new_shots, matches)
  }

  reordered = reorder(old_pieces, new_pieces, stays)
  proof permutation_has_same_items(reordered.pieces, old_pieces)
  splices = list_splices(reordered.pieces, new_pieces)
  proof lists_join(frames(old_shots), reordered.moves, splices)
  reordered.moves + splices
}

// Tries the changes on the old cut.
pub fn reproduces(old_shots: [Clip], changes: [Change], new_shots: [Clip]) -> Bool {
  proved require are_shots(new_shots)
  claim result == (after_changes(frames(old_shots), changes) == frames(new_shots))

  outcome = make_changes(old_shots, changes) catch _ { return false }
  prove if frames(outcome) == frames(new_shots) { outcome == new_shots } by {
    frames_decide_shots(outcome, new_shots)
  }

  outcome == new_shots
}
