// Why the change list says the same as the matches that it's made from.

part of listing

proof fn kept_pieces_agree(
  old_pieces: [Piece],
  new_pieces: [Piece],
  old_shots: [Clip],
  new_shots: [Clip],
  matches: [Match],
) {
  require is_matching(matches, old_shots, new_shots)
  require is_division(old_pieces, old_shots, matches, :old_cut),
    is_division(new_pieces, new_shots, matches, :new_cut)
  claim agree_on_kept_footage(old_pieces, new_pieces)

  prove every in_old in old_pieces {
    every in_new in new_pieces {
      if in_old.role is :kept(_) and in_old.role == in_new.role { in_old.footage == in_new.footage }
    }
  } by {
    prove frames(old_shots)[in_old.at] == frames(new_shots)[in_new.at]
  }
}

proof fn roles_give_kinds(
  pieces: [Piece],
  old_shots: [Clip],
  new_shots: [Clip],
  matches: [Match],
  shared: [Clip],
  side: Side,
) {
  spec shots = if side is :old_cut { old_shots } else { new_shots }

  require is_matching(matches, old_shots, new_shots),
    is_footage_of(shared, matches, frames(old_shots))
  require is_division(pieces, shots, matches, side)

  claim every piece in pieces {
    if piece.role is :whole_shot { shots.has(piece.footage) }
  }

  claim every piece in pieces {
    if piece.role is :part(part) { is_part(piece.footage, part, shots, shared) }
  }

  prove every piece in pieces {
    if piece.role is :kept(index) { shared.get(index) == piece.footage }
  } by {
    if piece.role is :kept(index) {
      prove frames(shots)[piece.at] == frames(old_shots)[matches[index].old_at]
    }
  }
}

// If two pieces that aren't kept had a frame in common, it would have been matched.
proof fn unkept_pieces_differ(
  old_pieces: [Piece],
  new_pieces: [Piece],
  old_shots: [Clip],
  new_shots: [Clip],
  matches: [Match],
) {
  require is_complete(matches, frames(old_shots), frames(new_shots))
  require is_division(old_pieces, old_shots, matches, :old_cut),
    is_division(new_pieces, new_shots, matches, :new_cut)
  claim every in_old in old_pieces {
    every in_new in new_pieces {
      in_old.role is :kept(_)
        or in_new.role is :kept(_)
        or not in_old.footage.overlaps(in_new.footage)
    }
  } by {
    if in_old.footage.overlaps(in_new.footage) {
      number = max(in_old.footage.start, in_new.footage.start)
      old_at = in_old.at + number - in_old.footage.start
      new_at = in_new.at + number - in_new.footage.start
      prove frames(old_shots)[old_at] == frames(new_shots)[new_at]
    }
  }
}

proof fn tags_lead_to_matches(
  old_pieces: [Piece],
  moves: [Change],
  partway: [Tag?],
  splices: [Change],
  new_pieces: [Piece],
  old_shots: [Clip],
  new_shots: [Clip],
  matches: [Match],
  stays: [Bool],
) {
  require is_matching(matches, old_shots, new_shots), stays.size == matches.size
  require is_division(old_pieces, old_shots, matches, :old_cut),
    is_division(new_pieces, new_shots, matches, :new_cut)
  require moves_carry(tags(old_pieces), moves, partway),
    moves_lift(tags(old_pieces), moves, kept(new_pieces), stays)
  require splices_carry(partway, splices, tags(new_pieces)),
    every change in splices { change is not :move(_) }
  claim follows_matches(moves + splices, matches, stays, frames(old_shots).size)

  pieces_keep_all(new_pieces, new_shots, matches, :new_cut)
  tags_follow_matches(old_pieces, old_shots, matches, :old_cut, frames(old_shots).size)
  tags_follow_matches(new_pieces, new_shots, matches, :new_cut, frames(new_shots).size)
  prove every at, found in tags(old_pieces) {
    if found is some(Tag { index, offset }) {
      carried(at, moves + splices) == matches[index].new_at + offset
        and is_lifted(at, moves + splices) != stays[index]
    } else {
      carried(at, moves + splices) is none
    }
  } by {
    carrying_joins(at, moves, splices)
  }
}

spec fn are_pieces_apart(pieces: [Piece]) -> Bool {
  every j in 0..pieces.size {
    every i in 0..j {
      pieces[i].end() <= pieces[j].at or pieces[j].end() <= pieces[i].at
    }
  }
}

spec fn Loss.is_of(self, piece: Piece, taker: Size?, move_count: Int) -> Bool {
  @start == piece.at
    and @end == piece.end()
    and taker is some(index)
    and @change == move_count + index
}

// There's one loss for each piece that has a taker.
spec fn lists_losses(losses: [Loss], pieces: [Piece], takers: [Size?], move_count: Int) -> Bool {
  takers.size == pieces.size
    and (every loss in losses {
      any index in 0..pieces.size { loss.is_of(pieces[index], takers[index], move_count) }
    })
    and (every index in 0..pieces.size {
      takers[index] is none
        or any loss in losses { loss.is_of(pieces[index], takers[index], move_count) }
    })
    and (not are_pieces_apart(pieces) or every j in 0..losses.size {
      every i in 0..j {
        losses[i].end <= losses[j].start or losses[j].end <= losses[i].start
      }
    })
}

proof fn takers_give_losses(
  losses: [Loss],
  takers: [Size?],
  pieces: [Piece],
  old_pieces: [Piece],
  moves: [Change],
  splices: [Change],
  old_shots: [Clip],
  matches: [Match],
) {
  spec old_length = frames(old_shots).size

  require is_division(old_pieces, old_shots, matches, :old_cut), is_permutation(pieces, old_pieces)
  require moves_bring(moves, pieces), every change in splices { change is not :move(_) }
  require are_takers(takers, pieces, splices), lists_losses(losses, pieces, takers, moves.size)

  claim are_losses(losses, moves + splices, matches, old_length)

  pieces_are_in_order(old_pieces, old_length)
  prove every piece in pieces {
    piece.is_right(old_shots, matches, :old_cut) and piece.end() <= old_length
  }

  prove every index, piece in pieces {
    if takers[index] is some(taker) {
      every at in piece.at..piece.end() { is_taken_by(at, moves + splices, moves.size + taker) }
    }
  } by {
    if takers[index] is some(taker) { taker_follows_moves(pieces, index, moves, splices, taker) }
  }

  prove every loss in losses { loss.is_true_of(moves + splices, matches, old_length) }
  prove every at in 0..old_length {
    is_matched(matches, :old_cut, at) or any loss in losses { loss.start <= at < loss.end }
  } by {
    pieces_cover(old_pieces, old_length, at)
  }
}

proof fn taker_follows_moves(
  pieces: [Piece],
  index: Int,
  moves: [Change],
  splices: [Change],
  taker: Size,
) {
  require 0 <= index < pieces.size, moves_bring(moves, pieces)
  require every change in splices { change is not :move(_) }

  spec piece = pieces[index]
  spec start = played(pieces[..index]).size

  require is_taker(taker, piece, start, splices)

  claim every at in piece.at..piece.end() {
    is_taken_by(at, moves + splices, moves.size + taker)
  } by {
    each_frame_has_an_origin(pieces[..index])
    now = start + at - piece.at
    prove origins(pieces)[now] == at
    prove carried(at, moves) == now and is_taken_by(now, splices, taker)
    prove (moves + splices)[..moves.size + taker] == moves + splices[..taker]
    prove (moves + splices)[..moves.size + taker + 1] == moves + splices[..taker + 1]
    carrying_joins(at, moves, splices[..taker])
    carrying_joins(at, moves, splices[..taker + 1])
  }
}
