// Puts the footage that both cuts have into the new cut's order.

part proofs/moves

import ./blocks {
  Block, are_blocks, block_has_its_matches, blocks, is_new_order, is_old_order,
  kept_piece_is_in_a_block, matches_of,
}
import ./changes { Change, Move, after_change, after_changes }
import ./pieces { Piece, kept, played }
import ./slots { Slots, joined }

// The moves to make, and the old cut's pieces once they've been made.
pub data Reordering { moves: List<Change>, pieces: List<Piece> }

// `stays` says, for each match, whether it keeps its place.
pub fn reorder(old_pieces: [Piece], new_pieces: [Piece], stays: [Bool]) -> Reordering {
  proved require is_old_order(kept(old_pieces), stays.size), is_new_order(kept(new_pieces), stays)
  claim after_changes(played(old_pieces), result.moves) == played(result.pieces)
  claim is_permutation(result.pieces, old_pieces)
  claim kept(result.pieces) == kept(new_pieces)
  claim every change in result.moves { change is :move(_) }

  found = blocks(old_pieces, new_pieces, stays)

  // A block that moves is added to a slot that doesn't.
  var slots = Slots(old_pieces), moves = List<Change>(), landing: Size = 0
  proof nothing_is_settled_at_first(slots.contents, found, old_pieces, stays)
  for done, block in found {
    invariant is_partway(slots.contents, landing, found, done, old_pieces, stays)
    invariant after_changes(played(old_pieces), moves) == played(joined(slots.contents))
    invariant is_permutation(joined(slots.contents), old_pieces)
    invariant every change in moves { change is :move(_) }

    if stays[block.first_match] {
      proof staying_settles_a_block(slots.contents, landing, found, done, old_pieces, stays)
      landing = block.end
      continue
    }

    // Land after any footage that's about to go, so that the new footage can replace it.
    if block.follows_loose_footage {
      while old_pieces.get(landing) is some(next) and next.is_loose() {
        invariant is_partway(slots.contents, landing, found, done, old_pieces, stays)

        landing += 1
      }
    }

    spec before = slots.contents
    change = Change.move(move_block(edit slots, block, landing))
    proof moving_settles_a_block(before, slots.contents, landing, found, done, old_pieces, stays)
    moves.push(change)
  }

  proof all_is_settled_at_last(slots.contents, landing, found, old_pieces, stays)
  Reordering { moves, pieces: slots.contents.flat_map(slot => slot) }
}

// Adds the block's pieces to the end of another slot.
fn move_block(edit slots: Slots, block: Block, landing: Size) -> Move {
  spec before = old slots.contents
  proved require block.start < block.end < slots.contents.size and landing < slots.contents.size
  proved require not block.has_slot(landing)
  claim has_landed(before, slots.contents, block, landing)
  claim after_change(played(joined(before)), :move(result)) == played(joined(slots.contents))
  claim is_permutation(joined(slots.contents), joined(before))

  from = slots.position(block.start + 1)
  lifted = slots.lift(block.start + 1, block.end + 1)
  spec carried = lifted
  spec rest = slots.contents
  to = slots.position(landing + 1)
  move = Move { from, length: slots.land(landing, lifted), to }
  prove joined(before)
    == joined(before[..block.start + 1]) + carried + joined(before[block.end + 1..])
  prove joined(rest) == joined(rest[..landing + 1]) + joined(rest[landing + 1..])
  proof move_rearranges(
    move,
    joined(before[..block.start + 1]),
    carried,
    joined(before[block.end + 1..]),
    joined(rest[..landing + 1]),
    joined(rest[landing + 1..]),
  )
  move
}
