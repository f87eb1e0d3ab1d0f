// Marks on the frames of a cut's pieces, by which proofs tell the uses of repeated footage apart.

import ./footage { Clip }
import ./overlaps { Match, Side, is_matched }
import ./pieces { Piece, are_laid_up_to, kept, played }

// The index of a frame's match, and how far into that match it is.
pub spec data Mark { index: Int, offset: Int }

// A frame that isn't kept has no mark.
pub spec fn mark(piece: Piece, offset: Int) -> Mark? {
  if piece.role is :kept(index) { Mark { index, offset } } else { none }
}

pub spec fn marks_of(piece: Piece) -> [Mark?] {
  range_list(0, piece.footage.end - piece.footage.start).map(offset => mark(piece, offset))
}

pub spec fn marks(pieces: [Piece]) -> [Mark?] { pieces.flat_map(piece => marks_of(piece)) }

// Where each frame of the pieces was in its own cut, before any moves.
pub spec fn origins(pieces: [Piece]) -> [Int] {
  pieces.flat_map(piece => range_list(piece.at, piece.end()))
}

pub proof fn each_frame_has_an_origin(pieces: [Piece]) {
  claim origins(pieces).size == played(pieces).size
  decreases pieces.size

  if pieces.last() is some(last) { each_frame_has_an_origin(pieces[..pieces.size - 1]) }
}

pub proof fn origins_count_up(pieces: [Piece], end: Int) {
  require are_laid_up_to(pieces, end)
  claim origins(pieces).size == end and every at, origin in origins(pieces) { origin == at }
  decreases pieces.size

  if pieces.last() is some(last) { origins_count_up(pieces[..pieces.size - 1], last.at) }
}

pub proof fn each_frame_has_a_mark(pieces: [Piece]) {
  about marks(pieces)
  claim marks(pieces).size == played(pieces).size

  decreases pieces.size

  if pieces.last() is some(last) { each_frame_has_a_mark(pieces[..pieces.size - 1]) }
}

pub proof fn marks_are_of_kept_pieces(pieces: [Piece]) {
  claim every found in marks(pieces) {
    if found is some(Mark { index, .. }) { kept(pieces).has(index) }
  }

  decreases pieces.size

  if pieces.last() is some(last) {
    marks_are_of_kept_pieces(pieces[..pieces.size - 1])
    prove marks(pieces) == marks(pieces[..pieces.size - 1]) + marks_of(last)
    prove kept(pieces) == kept(pieces[..pieces.size - 1]) + kept([last])
  }
}

// A mark says where its frame is in either cut.
pub proof fn marks_follow_matches(
  pieces: [Piece],
  shots: [Clip],
  matches: [Match],
  side: Side,
  end: Int,
) {
  require are_laid_up_to(pieces, end),
    every piece in pieces { piece.is_right(shots, matches, side) }
  claim marks(pieces).size == end
  claim every at, found in marks(pieces) {
    if found is some(Mark { index, offset }) {
      0 <= index < matches.size
        and 0 <= offset < matches[index].length
        and at == matches[index].at(side) + offset
    } else {
      not is_matched(matches, side, at)
    }
  }

  decreases pieces.size

  if pieces.last() is some(last) {
    marks_follow_matches(pieces[..pieces.size - 1], shots, matches, side, last.at)
    prove marks(pieces) == marks(pieces[..pieces.size - 1]) + marks_of(last)
  }
}
