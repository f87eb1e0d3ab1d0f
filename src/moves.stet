// Puts the footage that both cuts have into the new cut's order.

import ./changes { Move }
import ./pieces { Piece }

// The moves to make, and the old cut's pieces once they've been made.
pub data Reordering { moves: List<Move>, pieces: List<Piece> }

// `stays` says, for each match, whether it keeps its place. Those that do have to be in order.
pub fn reorder(old_pieces: [Piece], new_pieces: [Piece], stays: [Bool]) -> Reordering {
  // Slot 0 is the head of the cut, and old piece i starts out in slot i + 1. A block that moves is
  // added to a slot that doesn't, so the slots keep their numbers.
  var slots = List.filled(1, List<Piece>()) + old_pieces.map(piece => List.filled(1, piece))
  var lengths = slots.map(slot => slot.sum(piece => piece.footage.length()))

  var moves = List<Move>(), landing: Size = 0
  for block in blocks(old_pieces, new_pieces) {
    if stays[block.first_match] {
      landing = block.end
      continue
    }

    // Land after any footage that's about to go, so that the new footage can replace it.
    if block.follows_loose_footage {
      while old_pieces.get(landing) is some(next) and next.is_loose() { landing += 1 }
    }

    from = lengths[..block.start + 1].sum()
    var length = 0
    for slot in block.start + 1..=block.end {
      lifted = replace(edit slots[slot], [])
      slots[landing].append(lifted)
      length += replace(edit lengths[slot], 0)
    }

    moves.push(Move { from, length, to: lengths[..landing + 1].sum() })
    lengths[landing] += length
  }

  Reordering { moves, pieces: slots.flat_map(slot => slot) }
}

// Matches that follow one another in both cuts, such as a scene, and so move together. `start..end`
// are its old pieces, including those to be trimmed or removed once it has moved.
data Block { first_match: Size, start: Size, end: Size, follows_loose_footage: Bool }

// Returns the blocks in the new cut's order.
fn blocks(old_pieces: [Piece], new_pieces: [Piece]) -> List<Block> {
  extents = match_extents(old_pieces)
  var found = List<Block>(), previous: Int? = none
  for at, piece in new_pieces {
    :kept(index) = piece.role else continue
    (start, end) = extents[index]
    if previous == index - 1 {
      found[found.size - 1].end = end
    } else {
      before = new_pieces[..at].last_where(other => other.role is not :part(:head))
      follows_loose_footage = before is some(other) and other.is_loose()
      found.push(Block { first_match: index, start, end, follows_loose_footage })
    }

    previous = index
  }

  found
}

// Returns the range of old pieces for each match, which takes in its shot's trimmed head and tail.
fn match_extents(old_pieces: [Piece]) -> List<(Size, Size)> {
  var extents = List<(Size, Size)>()
  for at, piece in old_pieces {
    if piece.role is not :kept(_) { continue }
    has_head = old_pieces.get(at - 1) is some(before) and before.role is :part(:head)
    has_tail = old_pieces.get(at + 1) is some(after) and after.role is :part(:tail)
    extents.push((if has_head { at - 1 } else { at }, if has_tail { at + 2 } else { at + 1 }))
  }

  extents
}
