// How blocks are related to the pieces and the matches that they're made of.

part of blocks

pub proof fn block_has_its_matches(block: Block, old_pieces: [Piece], stays: [Bool]) {
  require is_old_order(kept(old_pieces), stays.size), block.is_of(old_pieces, stays)
  claim kept(old_pieces[block.start..block.end]) == block.matches()
}

pub proof fn kept_piece_is_in_a_block(found: [Block], old_pieces: [Piece], stays: [Bool], at: Int) {
  require is_old_order(kept(old_pieces), stays.size), are_blocks(found, old_pieces, stays)
  require every index in 0..stays.size { matches_of(found).has(index) }
  require 0 <= at < old_pieces.size, old_pieces[at].role is :kept(_)
  claim any block in found { block.start <= at < block.end }

  index = kept(old_pieces[..at]).size
  some_block_has(found, index)
}

pub proof fn some_block_has(found: [Block], index: Int) {
  claim matches_of(found).has(index)
    == any block in found { block.first_match <= index <= block.last_match }
  decreases found.size

  if found.last() is some(last) {
    some_block_has(found[..found.size - 1], index)
    prove if last.first_match <= index <= last.last_match {
      last.matches()[index - last.first_match] == index
    }
  }
}

pub proof fn full_order_is_new_order(order: [Int], matches: [Match], stays: [Bool]) {
  require are_first_to_last(order, matches, :new_cut),
    every index in 0..matches.size { order.has(index) }
  require are_in_old_order(matches), is_full_order(stays, matches)
  claim is_new_order(order, stays)

  // No match is between two neighbors, so whatever is in order with one is in order with the other.
  prove every i in 1..order.size {
    if order[i] == order[i - 1] + 1 { stays[order[i]] == stays[order[i - 1]] }
  }
}
