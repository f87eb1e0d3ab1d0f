// Groups the footage that both cuts have into blocks, which move or stay as one.

part proofs/blocks

import ./order { is_full_order }
import ./overlaps { Match, are_in_old_order }
import ./pieces { Piece, are_first_to_last, kept }

// The matches `first_match..=last_match`, which follow one another in both cuts, as a scene does.
// `start..end` are its old pieces, including those to be trimmed or removed once it has moved.
pub data Block {
  first_match: Size,
  last_match: Size,
  start: Size,
  end: Size,
  // How many loose pieces the new cut has between the block before and this one.
  loose_before: Size,
}

pub spec fn Block.matches(self) -> [Int] { range_list(@first_match, @last_match + 1) }

// Old piece i starts out in slot i + 1.
pub spec fn Block.has_slot(self, slot: Int) -> Bool { @start < slot <= @end }

// The old cut has the matches in the order of their indexes.
pub spec fn is_old_order(order: [Int], count: Int) -> Bool {
  order.size == count and every at, index in order { index == at }
}

// The new cut has each match once. Those that stay are in order, and two that are neighbors in both
// cuts either both stay or both move.
pub spec fn is_new_order(order: [Int], stays: [Bool]) -> Bool {
  (every index in order { 0 <= index < stays.size })
    and (every index in 0..stays.size { order.has(index) })
    and (every j in 0..order.size {
      every i in 0..j {
        order[i] != order[j] and (order[i] < order[j] or not (stays[order[i]] and stays[order[j]]))
      }
    })
    and every i in 1..order.size {
      if order[i] == order[i - 1] + 1 { stays[order[i]] == stays[order[i - 1]] }
    }
}

// Each block's pieces are those of its matches. No two blocks overlap, and those that stay are in
// order.
pub spec fn are_blocks(found: [Block], old_pieces: [Piece], stays: [Bool]) -> Bool {
  (every block in found { block.is_of(old_pieces, stays) }) and every j in 0..found.size {
    every i in 0..j {
      found[i].end <= found[j].start
        or (found[j].end <= found[i].start
          and not (stays[found[i].first_match] and stays[found[j].first_match]))
    }
  }
}

pub spec fn Block.is_of(self, old_pieces: [Piece], stays: [Bool]) -> Bool {
  @first_match <= @last_match < stays.size
    and is_extent(old_pieces, @start, @end, @first_match, @last_match)
    and every index in @first_match..@last_match + 1 { stays[index] == stays[@first_match] }
}

pub spec fn is_extent(
  pieces: [Piece],
  start: Int,
  end: Int,
  first_match: Int,
  last_match: Int,
) -> Bool {
  0 <= start < end <= pieces.size
    and not pieces[start].is_loose()
    and kept(pieces[..start]).size == first_match
    and kept(pieces[..end]).size == last_match + 1
}

pub spec fn matches_of(found: [Block]) -> [Int] { found.flat_map(block => block.matches()) }

// Returns the blocks in the new cut's order.
pub fn blocks(old_pieces: [Piece], new_pieces: [Piece], stays: [Bool]) -> List<Block> {
  spec order = kept(new_pieces)
  proved require is_old_order(kept(old_pieces), stays.size), is_new_order(order, stays)
  claim are_blocks(result, old_pieces, stays)
  claim matches_of(result) == order

  extents = match_extents(old_pieces)
  var found = List<Block>()
  spec var count = 0
  for at, piece in new_pieces {
    invariant count == kept(new_pieces[..at]).size and count <= order.size
    invariant matches_of(found) == order[..count]
    invariant every block in found {
      block.is_of(old_pieces, stays)
        and block.start == extents[block.first_match].0
        and block.end == extents[block.last_match].1
    }

    invariant every block in found {
      every index in block.first_match..block.last_match + 1 { order[..count].has(index) }
    }

    invariant if found.last() is some(last) { count > 0 and order[count - 1] == last.last_match }
    invariant every j in 0..found.size {
      every i in 0..j {
        found[i].last_match < found[j].first_match
          or (found[j].last_match < found[i].first_match
            and not (stays[found[i].first_match] and stays[found[j].first_match]))
      }
    }

    prove order == kept(new_pieces[..at]) + kept([piece]) + kept(new_pieces[at + 1..])
    :kept(index) = piece.role else continue
    prove count < order.size and order[count] == index
    prove not order[..count].has(index)
    prove every block in found { index < block.first_match or block.last_match < index }
    prove every block in found {
      block.first_match < index or not (stays[block.first_match] and stays[index])
    } by {
      prove order[..count].has(block.first_match)
    }

    (start, end) = extents[index]
    spec earlier = found
    if found.last() is some(last) and last.last_match + 1 == index {
      found[found.size - 1] = Block { ..last, last_match: index, end }
      prove found[found.size - 1].matches() == earlier[found.size - 1].matches() + [Int(index)]
      prove found == earlier[..found.size - 1] + [found[found.size - 1]]
    } else {
      gap_start = new_pieces[..at].find_last_where(other => other.role is :kept(_)) else 0
      loose_before = new_pieces[gap_start..at].count(other => other.is_loose())
      found.push(Block { first_match: index, last_match: index, start, end, loose_before })
    }

    prove matches_of(found) == matches_of(earlier) + [Int(index)]
    spec count += 1
  }

  found
}

// Returns the range of old pieces for each match, which takes in its shot's trimmed head and tail.
fn match_extents(old_pieces: [Piece]) -> List<(Size, Size)> {
  claim result.size == kept(old_pieces).size
  claim every index, extent in result { is_extent(old_pieces, extent.0, extent.1, index, index) }
  claim every j in 0..result.size {
    every i in 0..j { result[i].1 <= result[j].0 }
  }

  var extents = List<(Size, Size)>()
  for at, piece in old_pieces {
    invariant every extent in extents {
      extent.1 <= at + 1 and old_pieces[extent.1 - 1].role is :kept(_) | :part(:tail)
    }

    if piece.role is not :kept(_) { continue }
    has_head = old_pieces.get(at - 1) is some(before) and before.role is :part(:head)
    has_tail = old_pieces.get(at + 1) is some(after) and after.role is :part(:tail)
    extents.push((if has_head { at - 1 } else { at }, if has_tail { at + 2 } else { at + 1 }))
  }

  extents
}
