// Works out the change list from the matches.

part proofs/listing

import ./bench { make_changes }
import ./blocks { full_order_is_new_order }
import ./carrying { carried, carrying_joins, is_lifted, is_taken_by }
import ./changes { Change, added_length, after_changes, lists_join }
import ./footage { Clip, Frame, are_shots, frames, frames_decide_shots, max_length, plays_at }
import ./kinds { is_part, is_right_kind, puts_back_nothing }
import ./moves { moves_bring, moves_carry, moves_lift, reorder }
import ./order { is_full_order }
import ./overlaps { Match, Side, is_complete, is_identity, is_matched, is_matching }
import ./pieces {
  Piece, divide, is_division, kept, old_pieces_keep_all, pieces_are_in_order, pieces_cover,
  pieces_keep_all, pieces_play_the_cut, played,
}
import ./splices {
  Splicing, agree_on_kept_footage, are_takers, is_made_of, is_taker, list_splices, splices_carry,
}
import ./tags {
  Tag, each_frame_has_an_origin, tags, tags_follow_matches, origins, origins_count_up,
}

// The change at this index takes out the frames that the old cut has at `start..end`.
pub data Loss { start: Int, end: Int, change: Size }

pub data Listing { changes: List<Change>, losses: List<Loss> }

// Each clip is what the match with the same index shows.
pub spec fn is_footage_of(clips: [Clip], matches: [Match], old_film: [Frame]) -> Bool {
  clips.size == matches.size and every index, clip in clips {
    clip.end - clip.start == matches[index].length
      and plays_at(old_film, matches[index].old_at, clip)
  }
}

// The changes carry each matched frame to its match, lift it unless it stays, and take out the
// rest.
pub spec fn follows_matches(
  changes: [Change],
  matches: [Match],
  stays: [Bool],
  old_length: Int,
) -> Bool {
  (every index, found in matches {
    every at in found.old_at..found.old_at + found.length {
      carried(at, changes) == at - found.old_at + found.new_at
        and stays.get(index) == not is_lifted(at, changes)
    }
  })
    and every at in 0..old_length {
      is_matched(matches, :old_cut, at) or carried(at, changes) is none
    }
}

// Each frame of the old cut is in a match or in one loss, and that names the change which takes it.
pub spec fn are_losses(
  losses: [Loss],
  changes: [Change],
  matches: [Match],
  old_length: Int,
) -> Bool {
  (every loss in losses { loss.is_true_of(changes, matches, old_length) })
    and (every j in 0..losses.size {
      every i in 0..j {
        losses[i].end <= losses[j].start or losses[j].end <= losses[i].start
      }
    })
    and every at in 0..old_length {
      is_matched(matches, :old_cut, at) or any loss in losses { loss.start <= at < loss.end }
    }
}

pub spec fn Loss.is_true_of(self, changes: [Change], matches: [Match], old_length: Int) -> Bool {
  0 <= @start < @end <= old_length
    and (every found in matches {
      found.old_at + found.length <= @start or @end <= found.old_at
    })
    and every at in @start..@end { is_taken_by(at, changes, @change) }
}

// `stays` says, for each match, whether it keeps its place.
pub fn list_changes(
  old_shots: [Clip],
  new_shots: [Clip],
  matches: [Match],
  stays: [Bool],
  shared: ProofOnly<List<Clip>>,
) -> Listing {
  proved require is_footage_of(shared, matches, frames(old_shots))
  proved require are_shots(old_shots),
    are_shots(new_shots),
    is_matching(matches, old_shots, new_shots)
  proved require is_complete(matches, frames(old_shots), frames(new_shots)),
    is_full_order(stays, matches)
  proved require if old_shots == new_shots { is_identity(matches, frames(old_shots).size) }
  proved require frames(old_shots).size <= max_length, frames(new_shots).size <= max_length
  claim after_changes(frames(old_shots), result.changes) == frames(new_shots)
  claim if old_shots == new_shots { result.changes.is_empty() }
  claim every change in result.changes { is_right_kind(change, old_shots, new_shots, shared) }
  claim puts_back_nothing(result.changes)
  claim added_length(result.changes) <= frames(new_shots).size,
    every change in result.changes { change.is_measurable() }
  claim follows_matches(result.changes, matches, stays, frames(old_shots).size)
  claim if result.changes.any(change => change is :move(_)) { stays.has(false) }
  claim are_losses(result.losses, result.changes, matches, frames(old_shots).size)

  if old_shots == new_shots { return Listing { changes: [], losses: [] } }

  old_pieces = divide(old_shots, matches, :old_cut)
  new_pieces = divide(new_shots, matches, :new_cut)
  proof {
    pieces_play_the_cut(old_pieces, frames(old_shots), frames(old_shots).size)
    pieces_play_the_cut(new_pieces, frames(new_shots), frames(new_shots).size)
    old_pieces_keep_all(old_pieces, old_shots, matches)
    pieces_keep_all(new_pieces, new_shots, matches, :new_cut)
    full_order_is_new_order(kept(new_pieces), matches, stays)
    origins_count_up(old_pieces, frames(old_shots).size)
    kept_pieces_agree(old_pieces, new_pieces, old_shots, new_shots, matches)
  }

  reordered = reorder(old_pieces, new_pieces, stays)
  proof permutation_has_same_items(reordered.pieces, old_pieces)
  Splicing { changes: splices, takers } = list_splices(reordered.pieces, new_pieces)
  proof lists_join(frames(old_shots), reordered.moves, splices)
  prove every change in splices { is_made_of(change, old_pieces, new_pieces) }
  prove every change in splices { is_right_kind(change, old_shots, new_shots, shared) } by {
    roles_give_kinds(old_pieces, old_shots, new_shots, matches, shared, :old_cut)
    roles_give_kinds(new_pieces, old_shots, new_shots, matches, shared, :new_cut)
  }

  proof unkept_pieces_differ(old_pieces, new_pieces, old_shots, new_shots, matches)
  proof tags_lead_to_matches(
    old_pieces,
    reordered.moves,
    tags(reordered.pieces),
    splices,
    new_pieces,
    old_shots,
    new_shots,
    matches,
    stays,
  )
  prove added_length(reordered.moves) == 0
  losses = list_losses(reordered.pieces, takers, reordered.moves.size)
  proof takers_give_losses(
    losses, takers, reordered.pieces, old_pieces, reordered.moves, splices, old_shots, matches,
  )
  Listing { changes: reordered.moves + splices, losses }
}

// `takers` counts from the first change after the moves.
fn list_losses(pieces: [Piece], takers: [Size?], move_count: Size) -> List<Loss> {
  proved require takers.size == pieces.size
  proved require every taker in takers {
    if taker is some(index) { move_count + index <= 1 << 56 }
  }

  claim lists_losses(result, pieces, takers, move_count)

  var losses = List<Loss>()
  for index, piece in pieces {
    taker = takers[index] else continue
    end = piece.at + piece.footage.length()
    losses.push(Loss { start: piece.at, end, change: move_count + taker })
  }

  losses
}

// Tries the changes on the old cut.
pub fn reproduces(old_shots: [Clip], changes: [Change], new_shots: [Clip]) -> Bool {
  proved require are_shots(new_shots), frames(old_shots).size <= max_length
  proved require added_length(changes) <= max_length,
    every change in changes { change.is_measurable() }
  claim result == (after_changes(frames(old_shots), changes) == frames(new_shots))

  outcome = make_changes(old_shots, changes) catch _ { return false }
  prove if frames(outcome) == frames(new_shots) { outcome == new_shots } by {
    frames_decide_shots(outcome, new_shots)
  }

  outcome == new_shots
}
