// Puts the footage that both cuts have into the new cut's order.

part proofs/moves

import ./blocks {
  Block, are_blocks, block_has_its_matches, blocks, is_new_order, is_old_order,
  kept_piece_is_in_a_block, matches_of,
}
import ./carrying { carried, is_lifted, lifts, moved }
import ./changes { Change, Move, after_change, after_changes }
import ./footage { max_length }
import ./pieces { Piece, kept, played }
import ./slots { Slots, joined }
import ./tags { Tag, each_frame_has_an_origin, tags, tags_are_of_kept_pieces, origins }

// The moves to make, and the old cut's pieces once they've been made.
pub data Reordering { moves: List<Change>, pieces: List<Piece> }

// The moves take each frame to one that has the same tag.
pub spec fn moves_carry(before: [Tag?], moves: [Change], after: [Tag?]) -> Bool {
  every at, tag in before {
    carried(at, moves) is some(now) and 0 <= now < after.size and after[now] == tag
  }
}

// The moves bring each frame of the pieces, kept or not, from where it was in the old cut.
pub spec fn moves_bring(moves: [Change], pieces: [Piece]) -> Bool {
  every now, origin in origins(pieces) { carried(origin, moves) == now }
}

// Of the kept frames, the moves lift just those that don't stay and are in one of these matches.
pub spec fn moves_lift(before: [Tag?], moves: [Change], indexes: [Int], stays: [Bool]) -> Bool {
  every at, tag in before {
    if tag is some(Tag { index, .. }) {
      is_lifted(at, moves) == (indexes.has(index) and stays.get(index) == false)
    }
  }
}

// `stays` says, for each match, whether it keeps its place.
pub fn reorder(old_pieces: [Piece], new_pieces: [Piece], stays: [Bool]) -> Reordering {
  proved require is_old_order(kept(old_pieces), stays.size), is_new_order(kept(new_pieces), stays)
  proved require played(old_pieces).size <= max_length, moves_bring([], old_pieces)
  claim after_changes(played(old_pieces), result.moves) == played(result.pieces)
  claim is_permutation(result.pieces, old_pieces)
  claim kept(result.pieces) == kept(new_pieces)
  claim every change in result.moves { change is :move(_) }
  claim result.moves.is_empty() or stays.has(false)
  claim moves_carry(tags(old_pieces), result.moves, tags(result.pieces))
  claim moves_lift(tags(old_pieces), result.moves, kept(new_pieces), stays)
  claim moves_bring(result.moves, result.pieces)

  found = blocks(old_pieces, new_pieces, stays)
  is_moving = moving_pieces(found, old_pieces, stays)

  // A block that moves is added to a slot that doesn't.
  var slots = Slots(old_pieces), moves = List<Change>(), landing: Size = 0
  proof nothing_is_settled_at_first(slots.contents, found, old_pieces, stays)
  for done, block in found {
    invariant is_partway(slots.contents, landing, found, done, old_pieces, stays)
    invariant after_changes(played(old_pieces), moves) == played(joined(slots.contents))

    // Moving loses no piece, and copies none.
    invariant is_permutation(joined(slots.contents), old_pieces)
    invariant moves_carry(tags(old_pieces), moves, tags(joined(slots.contents)))
    invariant moves_lift(tags(old_pieces), moves, matches_of(found[..done]), stays)

    // Frames that will be lost have no tags, so they're followed by where they came from.
    invariant moves_bring(moves, joined(slots.contents))

    if stays[block.first_match] {
      proof staying_settles_a_block(slots.contents, landing, found, done, old_pieces, stays)
      landing = block.end
      continue
    }

    // Land after the footage that's to be replaced by what comes before the block.
    landing = pass_loose_pieces(old_pieces, is_moving, landing, block.loose_before)

    spec before = slots.contents
    proof waiting_block_is_whole(before, landing, found, done, old_pieces, stays)
    proof each_match_is_kept_once(joined(before), old_pieces, stays.size)
    move = move_block(edit slots, block, landing)
    proof one_more_move(
      tags(old_pieces),
      moves,
      tags(joined(before)),
      move,
      tags(joined(slots.contents)),
      matches_of(found[..done]),
      block.matches(),
      stays,
    )
    proof one_more_move_brings(moves, joined(before), move, joined(slots.contents))
    proof moving_settles_a_block(before, slots.contents, landing, found, done, old_pieces, stays)
    moves.push(:move(move))
  }

  proof all_is_settled_at_last(slots.contents, landing, found, old_pieces, stays)
  Reordering { moves, pieces: slots.contents.flat_map(slot => slot) }
}

// Returns whether each old piece is in a block that moves.
fn moving_pieces(found: [Block], old_pieces: [Piece], stays: [Bool]) -> List<Bool> {
  proved require every block in found { block.is_of(old_pieces, stays) }
  claim result.size == old_pieces.size
  claim every at, moves in result {
    moves == any block in found {
      not stays[block.first_match] and block.start <= at < block.end
    }
  }

  var is_moving = List.filled(old_pieces.size, false)
  for block in found {
    if stays[block.first_match] { continue }
    for at in block.start..block.end { is_moving[at] = true }
  }

  is_moving
}

// Returns the slot that's `count` loose pieces on from `landing`, or as many as there are before
// the next footage that stays. Pieces that move don't count, since they won't be there.
fn pass_loose_pieces(old_pieces: [Piece], is_moving: [Bool], landing: Size, count: Size) -> Size {
  proved require is_moving.size == old_pieces.size, landing <= old_pieces.size
  claim landing <= result <= old_pieces.size
  claim every at in landing..result { is_moving[at] or old_pieces[at].is_loose() }
  claim result == landing or not is_moving[result - 1]

  var slot = landing, left = count
  for at in landing..old_pieces.size {
    if left == 0 { break }
    if is_moving[at] { continue }
    if not old_pieces[at].is_loose() { break }
    slot = at + 1
    left -= 1
  }

  slot
}

// Adds the block's pieces to the end of another slot.
fn move_block(edit slots: Slots, block: Block, landing: Size) -> Move {
  spec before = old slots.contents
  proved require block.start < block.end < slots.contents.size and landing < slots.contents.size
  proved require not block.has_slot(landing)
  proved require has_no_repeats(kept(joined(slots.contents)))
  claim has_landed(before, slots.contents, block, landing)
  claim after_change(played(joined(before)), :move(result)) == played(joined(slots.contents))
  claim is_permutation(joined(slots.contents), joined(before))
  claim move_brings(origins(joined(before)), result, origins(joined(slots.contents)))
  claim move_carries(
    tags(joined(before)),
    result,
    tags(joined(slots.contents)),
    kept(joined(before[block.start + 1..block.end + 1])),
  )

  from = slots.position(block.start + 1)
  lifted = slots.lift(block.start + 1, block.end + 1)
  spec in_hand = lifted
  spec rest = slots.contents
  prove joined(before)
    == joined(before[..block.start + 1]) + in_hand + joined(before[block.end + 1..])
  to = slots.position(landing + 1)
  move = Move { from, length: slots.land(landing, lifted), to }
  proof move_rearranges(
    move,
    joined(before[..block.start + 1]),
    in_hand,
    joined(before[block.end + 1..]),
    joined(rest[..landing + 1]),
    joined(rest[landing + 1..]),
  )
  move
}
