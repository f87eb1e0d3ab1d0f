// Why the change list says the same as the matches that it's made from.

part of listing

proof fn kept_pieces_agree(
  old_pieces: [Piece],
  new_pieces: [Piece],
  old_shots: [Clip],
  new_shots: [Clip],
  matches: [Match],
) {
  require is_matching(matches, old_shots, new_shots)
  require is_division(old_pieces, old_shots, matches, :old_cut),
    is_division(new_pieces, new_shots, matches, :new_cut)
  claim agree_on_kept_footage(old_pieces, new_pieces)

  prove every in_old in old_pieces {
    every in_new in new_pieces {
      if in_old.role is :kept(_) and in_old.role == in_new.role { in_old.footage == in_new.footage }
    }
  } by {
    prove frames(old_shots)[in_old.at] == frames(new_shots)[in_new.at]
  }
}
