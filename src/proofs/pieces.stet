// Why a cut's pieces are right, and what follows from that.

part of pieces

spec fn are_last_to_first(indexes: [Size], matches: [Match], side: Side) -> Bool {
  (every index in indexes { index < matches.size }) and every j in 0..indexes.size {
    every i in 0..j {
      matches[indexes[j]].at(side) + matches[indexes[j]].length <= matches[indexes[i]].at(side)
    }
  }
}

// The pieces so far are right, and each match is either among them or still to come.
spec fn Divider.is_right_so_far(self, shots: [Clip], matches: [Match], side: Side) -> Bool {
  are_laid_up_to(@pieces, @at)
    and (every piece in @pieces { piece.is_right(shots, matches, side) })
    and are_beside_kept_footage(@pieces)
    and are_last_to_first(@to_come, matches, side)
    and (every index in @to_come { @at <= matches[index].at(side) })
    and every index, found in matches {
      @to_come.has(index) or (found.at(side) + found.length <= @at and has_match(@pieces, index))
    }
}

spec fn Divider.ends_in_kept(self, source: Text, end: Int) -> Bool {
  @pieces.last() is some(last)
    and last.role is :kept(_)
    and last.footage.source == source
    and last.footage.end == end
}

pub proof fn pieces_are_in_order(pieces: [Piece], end: Int) {
  require are_laid_up_to(pieces, end)
  claim every j in 0..pieces.size {
    every i in 0..j { pieces[i].end() <= pieces[j].at }
  }

  claim every piece in pieces { 0 <= piece.at and piece.end() <= end }
  decreases pieces.size

  if pieces.last() is some(last) { pieces_are_in_order(pieces[..pieces.size - 1], last.at) }
}

pub proof fn pieces_cover(pieces: [Piece], end: Int, at: Int) {
  require are_laid_up_to(pieces, end), 0 <= at < end
  claim any piece in pieces { piece.at <= at < piece.end() }
  decreases pieces.size

  if pieces.last() is some(last) and at < last.at {
    pieces_cover(pieces[..pieces.size - 1], last.at, at)
  }
}

pub proof fn pieces_play_the_cut(pieces: [Piece], film: [Frame], end: Int) {
  require are_laid_up_to(pieces, end), 0 <= end <= film.size
  require every piece in pieces { plays_at(film, piece.at, piece.footage) }
  claim played(pieces) == film[..end]
  decreases pieces.size

  if pieces.last() is some(last) {
    pieces_play_the_cut(pieces[..pieces.size - 1], film, last.at)
  }
}

// The kept pieces have each match once, in the order that it plays.
pub proof fn pieces_keep_all(pieces: [Piece], shots: [Clip], matches: [Match], side: Side) {
  require is_division(pieces, shots, matches, side)
  claim are_first_to_last(kept(pieces), matches, side)
  claim every index in 0..matches.size { kept(pieces).has(index) }

  kept_are_in_order(pieces, shots, matches, side, frames(shots).size)
  prove every index in 0..matches.size { kept(pieces).has(index) } by { kept_has(pieces, index) }
}

pub proof fn old_pieces_keep_all(pieces: [Piece], shots: [Clip], matches: [Match]) {
  require is_division(pieces, shots, matches, :old_cut), are_in_old_order(matches)
  claim kept(pieces).size == matches.size
  claim every at in 0..matches.size { kept(pieces)[at] == at }

  pieces_keep_all(pieces, shots, matches, :old_cut)
  counts_up(kept(pieces), matches.size)
}

pub spec fn are_first_to_last(indexes: [Int], matches: [Match], side: Side) -> Bool {
  (every index in indexes { 0 <= index < matches.size }) and every j in 0..indexes.size {
    every i in 0..j {
      matches[indexes[i]].at(side) + matches[indexes[i]].length <= matches[indexes[j]].at(side)
    }
  }
}

pub proof fn kept_has(pieces: [Piece], index: Int) {
  claim kept(pieces).has(index) == has_match(pieces, index)
  decreases pieces.size

  if pieces.size > 0 { kept_has(pieces[..pieces.size - 1], index) }
}

proof fn kept_are_in_order(pieces: [Piece], shots: [Clip], matches: [Match], side: Side, end: Int) {
  require are_laid_up_to(pieces, end),
    every piece in pieces { piece.is_right(shots, matches, side) }
  claim are_first_to_last(kept(pieces), matches, side)
  claim every index in kept(pieces) { matches[index].at(side) + matches[index].length <= end }
  decreases pieces.size

  if pieces.last() is some(last) {
    kept_are_in_order(pieces[..pieces.size - 1], shots, matches, side, last.at)
  }
}

proof fn counts_up(indexes: [Int], count: Int) {
  require count >= 0, every index in indexes { 0 <= index < count }
  require every j in 0..indexes.size {
    every i in 0..j { indexes[i] < indexes[j] }
  }

  require every index in 0..count { indexes.has(index) }
  claim indexes.size == count and every at in 0..count { indexes[at] == at }
  decreases count

  if count > 0 { counts_up(indexes[..indexes.size - 1], count - 1) }
}
