// Why the change list says the same as the matches that it's made from.

part of listing

proof fn kept_pieces_agree(
  old_pieces: [Piece],
  new_pieces: [Piece],
  old_shots: [Clip],
  new_shots: [Clip],
  matches: [Match],
) {
  require is_matching(matches, old_shots, new_shots)
  require is_division(old_pieces, old_shots, matches, :old_cut),
    is_division(new_pieces, new_shots, matches, :new_cut)
  claim agree_on_kept_footage(old_pieces, new_pieces)

  prove every in_old in old_pieces {
    every in_new in new_pieces {
      if in_old.role is :kept(_) and in_old.role == in_new.role { in_old.footage == in_new.footage }
    }
  } by {
    prove frames(old_shots)[in_old.at] == frames(new_shots)[in_new.at]
  }
}

proof fn roles_give_kinds(
  pieces: [Piece],
  old_shots: [Clip],
  new_shots: [Clip],
  matches: [Match],
  shared: [Clip],
  side: Side,
) {
  spec shots = if side is :old_cut { old_shots } else { new_shots }

  require is_matching(matches, old_shots, new_shots),
    is_footage_of(shared, matches, frames(old_shots))
  require is_division(pieces, shots, matches, side)

  claim every piece in pieces {
    if piece.role is :whole_shot { shots.has(piece.footage) }
  }

  claim every piece in pieces {
    if piece.role is :part(part) { is_part(piece.footage, part, shots, shared) }
  }

  prove every piece in pieces {
    if piece.role is :kept(index) { shared.get(index) == piece.footage }
  } by {
    if piece.role is :kept(index) {
      prove frames(shots)[piece.at] == frames(old_shots)[matches[index].old_at]
    }
  }
}

// If two pieces that aren't kept had a frame in common, it would have been matched.
proof fn unkept_pieces_differ(
  old_pieces: [Piece],
  new_pieces: [Piece],
  old_shots: [Clip],
  new_shots: [Clip],
  matches: [Match],
) {
  require is_complete(matches, frames(old_shots), frames(new_shots))
  require is_division(old_pieces, old_shots, matches, :old_cut),
    is_division(new_pieces, new_shots, matches, :new_cut)
  claim every in_old in old_pieces {
    every in_new in new_pieces {
      in_old.role is :kept(_)
        or in_new.role is :kept(_)
        or not in_old.footage.overlaps(in_new.footage)
    }
  } by {
    if in_old.footage.overlaps(in_new.footage) {
      number = max(in_old.footage.start, in_new.footage.start)
      old_at = in_old.at + number - in_old.footage.start
      new_at = in_new.at + number - in_new.footage.start
      prove frames(old_shots)[old_at] == frames(new_shots)[new_at]
    }
  }
}

proof fn marks_lead_to_matches(
  old_pieces: [Piece],
  moves: [Change],
  partway: [Mark?],
  splices: [Change],
  new_pieces: [Piece],
  old_shots: [Clip],
  new_shots: [Clip],
  matches: [Match],
  stays: [Bool],
) {
  require is_matching(matches, old_shots, new_shots), stays.size == matches.size
  require is_division(old_pieces, old_shots, matches, :old_cut),
    is_division(new_pieces, new_shots, matches, :new_cut)
  require moves_carry(marks(old_pieces), moves, partway),
    moves_lift(marks(old_pieces), moves, kept(new_pieces), stays)
  require splices_carry(partway, splices, marks(new_pieces)),
    every change in splices { change is not :move(_) }
  claim follows_matches(moves + splices, matches, stays, frames(old_shots).size)

  pieces_keep_all(new_pieces, new_shots, matches, :new_cut)
  marks_follow_matches(old_pieces, old_shots, matches, :old_cut, frames(old_shots).size)
  marks_follow_matches(new_pieces, new_shots, matches, :new_cut, frames(new_shots).size)
  prove every at, found in marks(old_pieces) {
    if found is some(Mark { index, offset }) {
      carried(at, moves + splices) == matches[index].new_at + offset
        and is_lifted(at, moves + splices) != stays[index]
    } else {
      carried(at, moves + splices) is none
    }
  } by {
    carrying_joins(at, moves, splices)
  }
}
