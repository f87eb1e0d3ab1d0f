// Lists the changes that are left once the moves have been made.

import ./changes { Adjustment, Change, Replacement, Splice }
import ./pieces { Piece, Role }

// Both cuts have to have their kept pieces in the same order. The changes run from head to tail,
// so each one's position is also its position in the new cut.
pub fn list_splices(old_pieces: [Piece], new_pieces: [Piece]) -> List<Change> {
  var changes = List<Change>(), next_old: Size = 0, next_new: Size = 0, at = 0
  while next_old < old_pieces.size or next_new < new_pieces.size {
    step = next_step(old_pieces.get(next_old)?.role, new_pieces.get(next_new)?.role)
    match step {
      :keep => {}
      :take_out => changes.push(taking_out(at, old_pieces[next_old]))
      :put_in => changes.push(putting_in(at, new_pieces[next_new]))
      :replace => {
        (removed, added) = (old_pieces[next_old].footage, new_pieces[next_new].footage)
        changes.push(:replace(Replacement { at, removed, added }))
      }
    }

    if step is not :put_in { next_old += 1 }
    if step is not :take_out {
      at += new_pieces[next_new].footage.length()
      next_new += 1
    }
  }

  changes
}

type Step = keep | take_out | put_in | replace

// Between two kept pieces, this deals with the first one's tail, then the loose footage, and then
// the second one's head. A role is none at the end of its cut.
table next_step(in_old: Role?, in_new: Role?) -> Step {
  some(:part(:tail))                 | _                                  => :take_out
  _                                  | some(:part(:tail))                 => :put_in
  some(:whole_shot | :part(:middle)) | some(:whole_shot | :part(:middle)) => :replace
  some(:whole_shot | :part(:middle)) | _                                  => :take_out
  _                                  | some(:whole_shot | :part(:middle)) => :put_in
  some(:part(:head))                 | _                                  => :take_out
  _                                  | some(:part(:head))                 => :put_in
  _                                  | _                                  => :keep
}

fn taking_out(at: Int, piece: Piece) -> Change {
  if piece.role is :part(part) {
    return :trim(Adjustment { at, part, footage: piece.footage })
  }

  :remove(Splice { at, footage: piece.footage })
}

fn putting_in(at: Int, piece: Piece) -> Change {
  if piece.role is :part(part) {
    return :extend(Adjustment { at, part, footage: piece.footage })
  }

  :insert(Splice { at, footage: piece.footage })
}
