// How blocks are related to the pieces and the matches that they're made of.

part of blocks

pub proof fn block_has_its_matches(block: Block, old_pieces: [Piece], stays: [Bool]) {
  require is_old_order(kept(old_pieces), stays.size), block.is_of(old_pieces, stays)
  claim kept(old_pieces[block.start..block.end]) == block.matches()

  prove kept(old_pieces)
    == kept(old_pieces[..block.start])
      + kept(old_pieces[block.start..block.end])
      + kept(old_pieces[block.end..])
  prove kept(old_pieces[..block.end])
    == kept(old_pieces[..block.start]) + kept(old_pieces[block.start..block.end])
  prove kept(old_pieces[block.start..block.end])
    == kept(old_pieces)[block.first_match..block.last_match + 1]
}

pub proof fn kept_piece_is_in_a_block(found: [Block], old_pieces: [Piece], stays: [Bool], at: Int) {
  require is_old_order(kept(old_pieces), stays.size), are_blocks(found, old_pieces, stays)
  require every index in 0..stays.size { matches_of(found).has(index) }
  require 0 <= at < old_pieces.size, old_pieces[at].role is :kept(_)
  claim any block in found { block.start <= at < block.end }

  index = kept(old_pieces[..at]).size
  prove kept(old_pieces[..at + 1]).size == index + 1
  more_pieces_keep_more(old_pieces, at + 1, old_pieces.size)
  some_block_has(found, index)
  prove every block in found {
    if block.first_match <= index <= block.last_match { block.start <= at < block.end }
  } by {
    if at < block.start { more_pieces_keep_more(old_pieces, at + 1, block.start) }
    if block.end <= at { more_pieces_keep_more(old_pieces, block.end, at) }
  }
}

pub proof fn some_block_has(found: [Block], index: Int) {
  claim matches_of(found).has(index)
    == any block in found { block.first_match <= index <= block.last_match }
  decreases found.size

  if found.last() is some(last) {
    some_block_has(found[..found.size - 1], index)
    prove if last.first_match <= index <= last.last_match {
      last.matches()[index - last.first_match] == index
    }
  }
}

proof fn more_pieces_keep_more(pieces: [Piece], fewer: Int, more: Int) {
  require 0 <= fewer <= more <= pieces.size
  claim kept(pieces[..fewer]).size <= kept(pieces[..more]).size

  prove pieces[..more] == pieces[..fewer] + pieces[fewer..more]
}

pub proof fn full_order_is_new_order(order: [Int], matches: [Match], stays: [Bool]) {
  require are_first_to_last(order, matches, :new_cut),
    every index in 0..matches.size { order.has(index) }
  require are_in_old_order(matches), is_full_order(stays, matches)
  claim is_new_order(order, stays)

  // No match is between two neighbors, so whatever is in order with one is in order with the other.
  prove every i in 1..order.size {
    if order[i] == order[i - 1] + 1 { stays[order[i]] == stays[order[i - 1]] }
  } by {
    (first, second) = (matches[order[i - 1]], matches[order[i]])
    prove first.is_before(second)
    prove every k, index in order {
      k == i
        or k == i - 1
        or first.is_in_order_with(matches[index]) == second.is_in_order_with(matches[index])
    }

    prove every index, other in matches {
      index == order[i]
        or index == order[i - 1]
        or first.is_in_order_with(other) == second.is_in_order_with(other)
    } by {
      prove order.has(index)
    }
  }
}
