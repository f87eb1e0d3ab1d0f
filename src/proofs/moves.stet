// Why the moves leave the shared footage in the new cut's order.

part of moves

spec fn is_waiting(slot: Int, waiting: [Block]) -> Bool {
  any block in waiting { block.has_slot(slot) }
}

// The matches in each slot, apart from those of blocks that are still waiting for their turn.
spec fn settled(slots: [List<Piece>], waiting: [Block]) -> [List<Int>] {
  claim result.size == slots.size
  claim every slot, order in result {
    order == if is_waiting(slot, waiting) { [] } else { kept(slots[slot]) }
  }

  range_list(0, slots.size)
    .map(slot => if is_waiting(slot, waiting) { [] } else { kept(slots[slot]) })
}

// The first `done` blocks are in order, and end by the landing slot. The others are where they
// were.
spec fn is_partway(
  slots: [List<Piece>],
  landing: Int,
  found: [Block],
  done: Int,
  old_pieces: [Piece],
  stays: [Bool],
) -> Bool {
  is_old_order(kept(old_pieces), stays.size)
    and are_blocks(found, old_pieces, stays)
    and slots.size == old_pieces.size + 1
    and 0 <= landing < slots.size
    and 0 <= done <= found.size
    and joined(settled(slots, found[done..])) == matches_of(found[..done])
    and (every slot in landing + 1..slots.size { settled(slots, found[done..])[slot].is_empty() })
    and every block in found[done..] {
      (landing <= block.start or (block.end < landing and not stays[block.first_match]))
        and every slot in block.start + 1..block.end + 1 { slots[slot] == [old_pieces[slot - 1]] }
    }
}

// The only change is that the block's slots were emptied onto the end of the landing slot.
spec fn has_landed(
  before: [List<Piece>],
  after: [List<Piece>],
  block: Block,
  landing: Int,
) -> Bool {
  block.start < block.end < before.size
    and after.size == before.size
    and every slot, pieces in after {
      if block.has_slot(slot) {
        pieces.is_empty()
      } else if slot == landing {
        pieces == before[slot] + joined(before[block.start + 1..block.end + 1])
      } else {
        pieces == before[slot]
      }
    }
}

proof fn nothing_is_settled_at_first(
  slots: [List<Piece>],
  found: [Block],
  old_pieces: [Piece],
  stays: [Bool],
) {
  require is_old_order(kept(old_pieces), stays.size), are_blocks(found, old_pieces, stays)
  require every index in 0..stays.size { matches_of(found).has(index) }
  require slots.size == old_pieces.size + 1, slots[0].is_empty()
  require every index, piece in old_pieces { slots[index + 1] == [piece] }
  claim is_partway(slots, 0, found, 0, old_pieces, stays)

  prove every slot in 1..slots.size { settled(slots, found)[slot].is_empty() } by {
    if old_pieces[slot - 1].role is :kept(_) {
      kept_piece_is_in_a_block(found, old_pieces, stays, slot - 1)
    }
  }

  empty_lists_join(settled(slots, found))
}

proof fn staying_settles_a_block(
  slots: [List<Piece>],
  landing: Int,
  found: [Block],
  done: Int,
  old_pieces: [Piece],
  stays: [Bool],
) {
  require is_partway(slots, landing, found, done, old_pieces, stays)
  require done < found.size, stays[found[done].first_match]
  claim is_partway(slots, found[done].end, found, done + 1, old_pieces, stays)

  block = found[done]
  (start, end) = (block.start + 1, block.end + 1)
  (was, now) = (settled(slots, found[done..]), settled(slots, found[done + 1..]))
  one_fewer_is_waiting(found, done, old_pieces, stays)
  waiting_block_is_whole(slots, landing, found, done, old_pieces, stays)
  prove was[..start] == now[..start]
  empty_lists_join(was[start..])
  empty_lists_join(now[end..])
  slots_keep(slots[start..end], now[start..end])
  prove joined(now) == joined(now[..start]) + joined(now[start..end]) + joined(now[end..])
}

proof fn moving_settles_a_block(
  before: [List<Piece>],
  after: [List<Piece>],
  landing: Int,
  found: [Block],
  done: Int,
  old_pieces: [Piece],
  stays: [Bool],
) {
  require is_partway(before, landing, found, done, old_pieces, stays)
  require done < found.size, has_landed(before, after, found[done], landing)
  claim is_partway(after, landing, found, done + 1, old_pieces, stays)

  block = found[done]
  (was, now) = (settled(before, found[done..]), settled(after, found[done + 1..]))
  one_fewer_is_waiting(found, done, old_pieces, stays)
  waiting_block_is_whole(before, landing, found, done, old_pieces, stays)
  prove was[..landing] == now[..landing]
  prove now[landing] == was[landing] + block.matches()
  empty_lists_join(now[landing + 1..])
  prove joined(was) == joined(was[..landing]) + was[landing] + joined(was[landing + 1..])
}

proof fn all_is_settled_at_last(
  slots: [List<Piece>],
  landing: Int,
  found: [Block],
  old_pieces: [Piece],
  stays: [Bool],
) {
  require is_partway(slots, landing, found, found.size, old_pieces, stays)
  claim kept(joined(slots)) == matches_of(found)

  slots_keep(slots, settled(slots, found[found.size..]))
}

proof fn one_fewer_is_waiting(found: [Block], done: Int, old_pieces: [Piece], stays: [Bool]) {
  require are_blocks(found, old_pieces, stays), 0 <= done < found.size
  claim every slot in 0..old_pieces.size + 1 {
    is_waiting(slot, found[done + 1..])
      == (is_waiting(slot, found[done..]) and not found[done].has_slot(slot))
  }

  claim every slot in 0..old_pieces.size + 1 {
    if found[done].has_slot(slot) { is_waiting(slot, found[done..]) }
  }
}

proof fn waiting_block_is_whole(
  slots: [List<Piece>],
  landing: Int,
  found: [Block],
  done: Int,
  old_pieces: [Piece],
  stays: [Bool],
) {
  require is_partway(slots, landing, found, done, old_pieces, stays), done < found.size

  spec block = found[done]
  claim kept(joined(slots[block.start + 1..block.end + 1])) == block.matches()

  // Its slots still hold the old pieces, and those have just its matches.
  block_has_its_matches(block, old_pieces, stays)
}

proof fn slots_keep(slots: [List<Piece>], orders: [List<Int>]) {
  require slots.size == orders.size, every slot, order in orders { order == kept(slots[slot]) }
  claim kept(joined(slots)) == joined(orders)
  decreases slots.size

  if slots.size > 0 {
    slots_keep(slots[..slots.size - 1], orders[..slots.size - 1])
  }
}

proof fn empty_lists_join(orders: [List<Int>]) {
  require every order in orders { order.is_empty() }
  claim joined(orders).is_empty()
}

// `lifted` is taken from between `head` and `tail`, and put between `new_head` and `new_tail`.
proof fn move_rearranges(
  move: Move,
  head: [Piece],
  lifted: [Piece],
  tail: [Piece],
  new_head: [Piece],
  new_tail: [Piece],
) {
  require head + tail == new_head + new_tail, has_no_repeats(kept(head + lifted + tail))
  require move.from == played(head).size,
    move.length == played(lifted).size,
    move.to == played(new_head).size
  claim after_change(played(head + lifted + tail), :move(move))
    == played(new_head + lifted + new_tail)
  claim is_permutation(new_head + lifted + new_tail, head + lifted + tail)
  claim move_brings(origins(head + lifted + tail), move, origins(new_head + lifted + new_tail))
  claim move_carries(
    tags(head + lifted + tail),
    move,
    tags(new_head + lifted + new_tail),
    kept(lifted),
  )

  move_carries_tags(move, head, lifted, tail, new_head, new_tail)
  move_brings_origins(move, head, lifted, tail, new_head, new_tail)
  prove played(head + tail) == played(head) + played(tail)
  prove is_permutation(new_head + lifted + new_tail, new_head + new_tail + lifted)
}

spec fn has_no_repeats(indexes: [Int]) -> Bool {
  every index in indexes { indexes.count_of(index) <= 1 }
}

// The move takes each frame to one with the same tag, and lifts the kept frames of just these
// matches.
spec fn move_carries(before: [Tag?], move: Move, after: [Tag?], indexes: [Int]) -> Bool {
  every at, tag in before {
    0 <= moved(at, move) < after.size
      and after[moved(at, move)] == tag
      and (if tag is some(Tag { index, .. }) {
        lifts(move, at) == indexes.has(index)
      } else {
        true
      })
  }
}

proof fn move_carries_tags(
  move: Move,
  head: [Piece],
  lifted: [Piece],
  tail: [Piece],
  new_head: [Piece],
  new_tail: [Piece],
) {
  require head + tail == new_head + new_tail, has_no_repeats(kept(head + lifted + tail))
  require move.from == played(head).size,
    move.length == played(lifted).size,
    move.to == played(new_head).size
  claim move_carries(
    tags(head + lifted + tail),
    move,
    tags(new_head + lifted + new_tail),
    kept(lifted),
  )

  (before, rest, after) =
    (tags(head + lifted + tail), tags(head + tail), tags(new_head + lifted + new_tail))
  prove before == tags(head) + tags(lifted) + tags(tail)
  prove after == tags(new_head) + tags(lifted) + tags(new_tail)
  prove rest == tags(head) + tags(tail)
  move_carries_items(move, tags(head), tags(lifted), tags(tail), tags(new_head), tags(new_tail))

  tags_are_of_kept_pieces(head)
  prove kept(head + lifted + tail) == kept(head) + kept(lifted) + kept(tail)
}

proof fn move_carries_items(
  move: Move,
  head: [Tag?],
  lifted: [Tag?],
  tail: [Tag?],
  new_head: [Tag?],
  new_tail: [Tag?],
) {
  require head + tail == new_head + new_tail
  require move.from == head.size, move.length == lifted.size, move.to == new_head.size

  spec after = new_head + lifted + new_tail
  claim every at, tag in head + lifted + tail {
    0 <= moved(at, move) < after.size and after[moved(at, move)] == tag
  }
}

proof fn one_more_move(
  first: [Tag?],
  moves: [Change],
  before: [Tag?],
  move: Move,
  after: [Tag?],
  done: [Int],
  lifted: [Int],
  stays: [Bool],
) {
  require moves_carry(first, moves, before), moves_lift(first, moves, done, stays)
  require move_carries(before, move, after, lifted),
    every index in lifted { stays.get(index) == false }
  claim moves_carry(first, moves + [Change.move(move)], after)
  claim moves_lift(first, moves + [Change.move(move)], done + lifted, stays)
}

spec fn undoing(move: Move) -> Move { Move { ..move, from: move.to, to: move.from } }

// Undoing the move takes each frame back to one with the same origin.
spec fn move_brings(before: [Int], move: Move, after: [Int]) -> Bool {
  move.length >= 0 and every now, origin in after {
    0 <= moved(now, undoing(move)) < before.size and before[moved(now, undoing(move))] == origin
  }
}

proof fn move_brings_origins(
  move: Move,
  head: [Piece],
  lifted: [Piece],
  tail: [Piece],
  new_head: [Piece],
  new_tail: [Piece],
) {
  require head + tail == new_head + new_tail
  require move.from == played(head).size,
    move.length == played(lifted).size,
    move.to == played(new_head).size
  claim move_brings(origins(head + lifted + tail), move, origins(new_head + lifted + new_tail))

  each_frame_has_an_origin(head)
  each_frame_has_an_origin(lifted)
  each_frame_has_an_origin(new_head)
  prove origins(head + tail) == origins(head) + origins(tail)
}

proof fn one_more_move_brings(moves: [Change], before: [Piece], move: Move, after: [Piece]) {
  require moves_bring(moves, before), move_brings(origins(before), move, origins(after))
  claim moves_bring(moves + [Change.move(move)], after)
}

proof fn each_match_is_kept_once(pieces: [Piece], old_pieces: [Piece], count: Int) {
  require is_permutation(pieces, old_pieces), is_old_order(kept(old_pieces), count)
  claim has_no_repeats(kept(pieces))

  prove every index in kept(pieces) { kept(pieces).count_of(index) <= 1 } by {
    count_of_kept(old_pieces, index)
  }
}

proof fn count_of_kept(pieces: [Piece], index: Int) {
  claim kept(pieces).count_of(index) == pieces.sum(piece => kept([piece]).count_of(index))
}
