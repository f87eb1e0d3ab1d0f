// Lists the changes that are left once the moves have been made.

part proofs/splices

import ./carrying { carried, carried_by, is_taken_by, length_of }
import ./changes {
  Adjustment, Change, Replacement, Splice, added_length, after_changes, put_in, taken_out,
}
import ./footage { Clip, frames_of, max_length }
import ./pieces { Piece, Role, kept, played }
import ./tags { Tag, tags, tags_of }

// The changes, and for each old piece that isn't kept, the index of the one that takes it out.
pub data Splicing { changes: List<Change>, takers: List<Size?> }

// A match has the same footage in both cuts.
pub spec fn agree_on_kept_footage(old_pieces: [Piece], new_pieces: [Piece]) -> Bool {
  every in_old in old_pieces {
    every in_new in new_pieces {
      if in_old.role is :kept(_) and in_old.role == in_new.role { in_old.footage == in_new.footage }
    }
  }
}

// The change takes out a piece of the old cut or puts in one of the new, and is named for its role.
pub spec fn is_made_of(change: Change, old_pieces: [Piece], new_pieces: [Piece]) -> Bool {
  match change {
    :move(_) => false
    :trim(step) => has_piece(old_pieces, step.footage, :part(step.part))
    :extend(step) => has_piece(new_pieces, step.footage, :part(step.part))
    :remove(step) => has_piece(old_pieces, step.footage, :whole_shot)
    :insert(step) => has_piece(new_pieces, step.footage, :whole_shot)
    :replace(step) =>
      has_loose_piece(old_pieces, step.removed) and has_loose_piece(new_pieces, step.added)
  }
}

pub spec fn has_piece(pieces: [Piece], footage: Clip, role: Role) -> Bool {
  any piece in pieces { piece.footage == footage and piece.role == role }
}

pub spec fn has_loose_piece(pieces: [Piece], footage: Clip) -> Bool {
  has_piece(pieces, footage, :whole_shot) or has_piece(pieces, footage, :part(:middle))
}

// The changes take each tagged frame to one that has the same tag, and take out the others.
pub spec fn splices_carry(before: [Tag?], changes: [Change], after: [Tag?]) -> Bool {
  every at, found in before { is_spliced(found, carried(at, changes), after) }
}

pub spec fn is_spliced(found: Tag?, outcome: Int?, after: [Tag?]) -> Bool {
  if outcome is some(at) {
    found is not none and 0 <= at < after.size and after[at] == found
  } else {
    found is none
  }
}

// Each of the first pieces is either kept, or has all its frames taken out by its taker.
pub spec fn are_takers(takers: [Size?], pieces: [Piece], changes: [Change]) -> Bool {
  takers.size <= pieces.size and every index, taker in takers {
    is_taker(taker, pieces[index], played(pieces[..index]).size, changes)
  }
}

pub spec fn is_taker(taker: Size?, piece: Piece, start: Int, changes: [Change]) -> Bool {
  index = taker else return piece.role is :kept(_)
  piece.role is not :kept(_)
    and index < changes.size
    and every at in start..start + length_of(piece.footage) { is_taken_by(at, changes, index) }
}

// The changes run from head to tail, so each one's position is also its position in the new cut.
pub fn list_splices(old_pieces: [Piece], new_pieces: [Piece]) -> Splicing {
  proved require kept(old_pieces) == kept(new_pieces), agree_on_kept_footage(old_pieces, new_pieces)
  proved require played(new_pieces).size <= max_length
  claim after_changes(played(old_pieces), result.changes) == played(new_pieces)
  claim added_length(result.changes) <= played(new_pieces).size
  claim every change in result.changes { is_made_of(change, old_pieces, new_pieces) }
  claim splices_carry(tags(old_pieces), result.changes, tags(new_pieces))
  claim result.takers.size == old_pieces.size, are_takers(result.takers, old_pieces, result.changes)

  var changes = List<Change>(), next_old: Size = 0, next_new: Size = 0, at = 0
  var takers = List<Size?>()
  while next_old < old_pieces.size or next_new < new_pieces.size {
    invariant next_old <= old_pieces.size and next_new <= new_pieces.size
    invariant kept(old_pieces[next_old..]) == kept(new_pieces[next_new..])
    invariant every change in changes { is_made_of(change, old_pieces, new_pieces) }
    invariant are_spliced_up_to(old_pieces, next_old, changes, new_pieces, next_new)
    invariant takers.size == next_old and are_takers(takers, old_pieces, changes)
    invariant added_length(changes) <= at
    invariant at == played(new_pieces[..next_new]).size
    invariant after_changes(played(old_pieces), changes)
      == played(new_pieces[..next_new]) + played(old_pieces[next_old..])

    proof first_piece_leads(old_pieces, next_old)
    proof first_piece_leads(new_pieces, next_new)
    step = next_step(old_pieces.get(next_old)?.role, new_pieces.get(next_new)?.role)
    prove if step is :keep {
      next_old < old_pieces.size
        and next_new < new_pieces.size
        and old_pieces[next_old].role is :kept(_)
        and old_pieces[next_old].role == new_pieces[next_new].role
    }

    spec head = played(new_pieces[..next_new])
    prove if step is :take_out | :replace {
      taken_out(head + played(old_pieces[next_old..]), at, frames_of(old_pieces[next_old].footage))
        == head + played(old_pieces[next_old + 1..])
    }

    spec earlier = changes
    match step {
      :keep => {}
      :take_out => changes.push(taking_out(at, old_pieces[next_old]))
      :put_in => changes.push(putting_in(at, new_pieces[next_new]))
      :replace => {
        (removed, added) = (old_pieces[next_old].footage, new_pieces[next_new].footage)
        changes.push(:replace(Replacement { at, removed, added }))
      }
    }

    proof {
      if step is :keep {
        keeping_carries(old_pieces, next_old, changes, new_pieces, next_new)
      } else {
        splicing_carries(
          old_pieces,
          next_old,
          earlier,
          changes[earlier.size],
          new_pieces,
          next_new,
          step is not :put_in,
          step is not :take_out,
        )
      }
    }

    proof takers_stay(takers, old_pieces, earlier, changes)
    if step is not :put_in {
      taker: Size? = if step is :keep { none } else { changes.size - 1 }
      proof one_more_taker(takers, taker, old_pieces, earlier, changes, new_pieces, next_new)
      takers.push(taker)
      next_old += 1
    }

    if step is not :take_out {
      at += new_pieces[next_new].footage.length()
      next_new += 1
    }
  }

  Splicing { changes, takers }
}

type Step = keep | take_out | put_in | replace

// Between two kept pieces, this deals with the first one's tail, then the loose footage, and then
// the second one's head. A role is none at the end of its cut.
table next_step(in_old: Role?, in_new: Role?) -> Step {
  some(:part(:tail))                 | _                                  => :take_out
  _                                  | some(:part(:tail))                 => :put_in
  some(:whole_shot | :part(:middle)) | some(:whole_shot | :part(:middle)) => :replace
  some(:whole_shot | :part(:middle)) | _                                  => :take_out
  _                                  | some(:whole_shot | :part(:middle)) => :put_in
  some(:part(:head))                 | _                                  => :take_out
  _                                  | some(:part(:head))                 => :put_in
  _                                  | _                                  => :keep
}

fn taking_out(at: Int, piece: Piece) -> Change {
  if piece.role is :part(part) {
    return :trim(Adjustment { at, part, footage: piece.footage })
  }

  :remove(Splice { at, footage: piece.footage })
}

fn putting_in(at: Int, piece: Piece) -> Change {
  if piece.role is :part(part) {
    return :extend(Adjustment { at, part, footage: piece.footage })
  }

  :insert(Splice { at, footage: piece.footage })
}
