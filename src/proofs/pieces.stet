// Why a cut's pieces are right, and what follows from that.

part of pieces

spec fn are_last_to_first(indexes: [Size], matches: [Match], side: Side) -> Bool {
  (every index in indexes { index < matches.size }) and every j in 0..indexes.size {
    every i in 0..j {
      matches[indexes[j]].at(side) + matches[indexes[j]].length <= matches[indexes[i]].at(side)
    }
  }
}

// The pieces so far are right, and each match is either among them or still to come.
spec fn Divider.is_sound(self, shots: [Clip], matches: [Match], side: Side) -> Bool {
  are_laid_up_to(@pieces, @at)
    and (every piece in @pieces { piece.is_right(shots, matches, side) })
    and are_beside_kept_footage(@pieces)
    and are_last_to_first(@to_come, matches, side)
    and (every index in @to_come { @at <= matches[index].at(side) })
    and every index, found in matches {
      @to_come.has(index) or (found.at(side) + found.length <= @at and has_match(@pieces, index))
    }
}

spec fn Divider.ends_in_kept(self, source: Text, end: Int) -> Bool {
  @pieces.last() is some(last)
    and last.role is :kept(_)
    and last.footage.source == source
    and last.footage.end == end
}

// A match that starts before the end of a shot doesn't go past it.
proof fn stays_in_shot(found: Match, side: Side, shots: [Clip], index: Int) {
  require 0 <= index < shots.size, found.is_inside_its_shot(side, shots)
  require found.at(side) < start_of(shots, index + 1)
  claim found.at(side) + found.length <= start_of(shots, index + 1)

  if found.shot(side) <= index {
    starts_rise(shots, found.shot(side) + 1, index + 1)
  } else {
    starts_rise(shots, index + 1, found.shot(side))
  }
}

pub proof fn pieces_are_in_order(pieces: [Piece], end: Int) {
  require are_laid_up_to(pieces, end)
  claim every j in 0..pieces.size {
    every i in 0..j { pieces[i].end() <= pieces[j].at }
  }

  claim every piece in pieces { 0 <= piece.at and piece.end() <= end }
  decreases pieces.size

  if pieces.last() is some(last) { pieces_are_in_order(pieces[..pieces.size - 1], last.at) }
}

pub proof fn pieces_play_the_cut(pieces: [Piece], film: [Frame], end: Int) {
  require are_laid_up_to(pieces, end), 0 <= end <= film.size
  require every piece in pieces { plays_at(film, piece.at, piece.footage) }
  claim played(pieces) == film[..end]
  decreases pieces.size

  if pieces.last() is some(last) {
    pieces_play_the_cut(pieces[..pieces.size - 1], film, last.at)
    prove frames_of(last.footage) == film[last.at..end]
  }
}
