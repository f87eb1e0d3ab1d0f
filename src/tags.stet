// Tags on the frames of a cut's pieces, by which proofs tell the uses of repeated footage apart.

import ./footage { Clip }
import ./overlaps { Match, Side, is_matched }
import ./pieces { Piece, are_laid_up_to, kept, played }

// The index of a frame's match, and how far into that match it is.
pub spec data Tag { index: Int, offset: Int }

// A frame that isn't kept has no tag.
pub spec fn tag(piece: Piece, offset: Int) -> Tag? {
  if piece.role is :kept(index) { Tag { index, offset } } else { none }
}

pub spec fn tags_of(piece: Piece) -> [Tag?] {
  range_list(0, piece.footage.end - piece.footage.start).map(offset => tag(piece, offset))
}

pub spec fn tags(pieces: [Piece]) -> [Tag?] { pieces.flat_map(piece => tags_of(piece)) }

// Where each frame of the pieces was in its own cut, before any moves.
pub spec fn origins(pieces: [Piece]) -> [Int] {
  pieces.flat_map(piece => range_list(piece.at, piece.end()))
}

pub proof fn each_frame_has_an_origin(pieces: [Piece]) {
  claim origins(pieces).size == played(pieces).size
  decreases pieces.size

  if pieces.last() is some(last) { each_frame_has_an_origin(pieces[..pieces.size - 1]) }
}

pub proof fn origins_count_up(pieces: [Piece], end: Int) {
  require are_laid_up_to(pieces, end)
  claim origins(pieces).size == end and every at, origin in origins(pieces) { origin == at }
  decreases pieces.size

  if pieces.last() is some(last) { origins_count_up(pieces[..pieces.size - 1], last.at) }
}

pub proof fn each_frame_has_a_tag(pieces: [Piece]) {
  about tags(pieces)
  claim tags(pieces).size == played(pieces).size

  decreases pieces.size

  if pieces.last() is some(last) { each_frame_has_a_tag(pieces[..pieces.size - 1]) }
}

pub proof fn tags_are_of_kept_pieces(pieces: [Piece]) {
  claim every found in tags(pieces) {
    if found is some(Tag { index, .. }) { kept(pieces).has(index) }
  }

  decreases pieces.size

  if pieces.last() is some(last) {
    tags_are_of_kept_pieces(pieces[..pieces.size - 1])
    prove tags(pieces) == tags(pieces[..pieces.size - 1]) + tags_of(last)
    prove kept(pieces) == kept(pieces[..pieces.size - 1]) + kept([last])
  }
}

// A tag says where its frame is in either cut.
pub proof fn tags_follow_matches(
  pieces: [Piece],
  shots: [Clip],
  matches: [Match],
  side: Side,
  end: Int,
) {
  require are_laid_up_to(pieces, end),
    every piece in pieces { piece.is_right(shots, matches, side) }
  claim tags(pieces).size == end
  claim every at, found in tags(pieces) {
    if found is some(Tag { index, offset }) {
      0 <= index < matches.size
        and 0 <= offset < matches[index].length
        and at == matches[index].at(side) + offset
    } else {
      not is_matched(matches, side, at)
    }
  }

  decreases pieces.size

  if pieces.last() is some(last) {
    tags_follow_matches(pieces[..pieces.size - 1], shots, matches, side, last.at)
    prove tags(pieces) == tags(pieces[..pieces.size - 1]) + tags_of(last)
  }
}
