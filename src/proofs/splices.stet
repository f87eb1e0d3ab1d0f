// Why the changes that follow the moves carry each frame to its place.

part of splices

// The first pieces of the old cut have become the first of the new, and the rest were only shifted.
spec fn are_spliced_up_to(
  old_pieces: [Piece],
  next_old: Int,
  changes: [Change],
  new_pieces: [Piece],
  next_new: Int,
) -> Bool {
  if not (0 <= next_old <= old_pieces.size and 0 <= next_new <= new_pieces.size) { return false }
  (old_done, new_done) = (tags(old_pieces[..next_old]), tags(new_pieces[..next_new]))
  splices_carry(old_done, changes, new_done) and every at in old_done.size..tags(old_pieces).size {
    carried(at, changes) == at - old_done.size + new_done.size
  }
}

proof fn keeping_carries(
  old_pieces: [Piece],
  next_old: Int,
  changes: [Change],
  new_pieces: [Piece],
  next_new: Int,
) {
  require are_spliced_up_to(old_pieces, next_old, changes, new_pieces, next_new)
  require next_old < old_pieces.size,
    next_new < new_pieces.size,
    old_pieces[next_old].role is :kept(_)
  require old_pieces[next_old].role == new_pieces[next_new].role,
    old_pieces[next_old].footage == new_pieces[next_new].footage
  claim are_spliced_up_to(old_pieces, next_old + 1, changes, new_pieces, next_new + 1)

  one_more_piece(old_pieces, next_old)
}

// The change takes out the next old piece, puts in the next new one, or does both.
proof fn splicing_carries(
  old_pieces: [Piece],
  next_old: Int,
  changes: [Change],
  change: Change,
  new_pieces: [Piece],
  next_new: Int,
  takes: Bool,
  adds: Bool,
) {
  require are_spliced_up_to(old_pieces, next_old, changes, new_pieces, next_new)
  require not takes or (next_old < old_pieces.size and old_pieces[next_old].role is not :kept(_))
  require not adds or next_new < new_pieces.size
  require is_splice(
    change,
    played(new_pieces[..next_new]).size,
    if takes { length_of(old_pieces[next_old].footage) } else { 0 },
    if adds { length_of(new_pieces[next_new].footage) } else { 0 },
  )
  claim are_spliced_up_to(
    old_pieces,
    if takes { next_old + 1 } else { next_old },
    changes + [change],
    new_pieces,
    if adds { next_new + 1 } else { next_new },
  )

  if takes { one_more_piece(old_pieces, next_old) }
  if adds { one_more_piece(new_pieces, next_new) }
  prove every at in 0..tags(old_pieces).size {
    carried(at, changes + [change])
      == if carried(at, changes) is some(now) { carried_by(now, change) } else { none }
  }
}

proof fn takers_stay(takers: [Size?], pieces: [Piece], earlier: [Change], changes: [Change]) {
  require are_takers(takers, pieces, earlier), earlier.is_prefix_of(changes)
  claim are_takers(takers, pieces, changes)
}

// If the next old piece has a taker, that's the change that has just been added.
proof fn one_more_taker(
  takers: [Size?],
  taker: Size?,
  old_pieces: [Piece],
  earlier: [Change],
  changes: [Change],
  new_pieces: [Piece],
  next_new: Int,
) {
  require takers.size < old_pieces.size, are_takers(takers, old_pieces, changes)
  require are_spliced_up_to(old_pieces, takers.size, earlier, new_pieces, next_new)

  spec piece = old_pieces[takers.size]

  require (taker is none) == (piece.role is :kept(_))
  require if taker is some(index) {
    index == earlier.size
      and changes.size == index + 1
      and changes[..index] == earlier
      and is_splice(
        changes[index],
        played(new_pieces[..next_new]).size,
        length_of(piece.footage),
        changes[index].added_length(),
      )
  }

  claim are_takers(takers + [taker], old_pieces, changes)
}

spec fn is_splice(change: Change, at: Int, taken: Int, added: Int) -> Bool {
  match change {
    :move(_) => false
    :trim(step) => (at, taken, added) == (step.at, length_of(step.footage), 0)
    :remove(step) => (at, taken, added) == (step.at, length_of(step.footage), 0)
    :extend(step) => (at, taken, added) == (step.at, 0, length_of(step.footage))
    :insert(step) => (at, taken, added) == (step.at, 0, length_of(step.footage))
    :replace(step) =>
      (at, taken, added) == (step.at, length_of(step.removed), length_of(step.added))
  }
}

proof fn one_more_piece(pieces: [Piece], next: Int) {
  require 0 <= next < pieces.size
  claim tags(pieces[..next + 1]) == tags(pieces[..next]) + tags_of(pieces[next])
  claim tags(pieces[..next + 1]).size <= tags(pieces).size
}

proof fn first_piece_leads(pieces: [Piece], next: Int) {
  require next >= 0
  claim if pieces.get(next) is some(piece) {
    played(pieces[next..]) == frames_of(piece.footage) + played(pieces[next + 1..])
      and played(pieces[..next + 1]) == played(pieces[..next]) + frames_of(piece.footage)
      and kept(pieces[next..]) == kept([piece]) + kept(pieces[next + 1..])
      and played(pieces) == played(pieces[..next + 1]) + played(pieces[next + 1..])
  }
}
