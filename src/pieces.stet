// Divides a cut into the pieces that the other cut has too, and those that it doesn't.

part proofs/pieces

import ./changes { ShotPart }
import ./footage {
  Clip, Frame, are_shots, clip_plays_at_its_start, frames, frames_of, max_length, plays_at,
  start_of,
}
import ./overlaps { Match, Side, are_apart, are_in_old_order, fit }

// `at` is where the piece starts in its own cut, before any moves.
pub data Piece { at: Size, footage: Clip, role: Role }
  where 0 < footage.end - footage.start <= max_length - at

pub type Role =
  // Both cuts have it. This holds the index of its match.
  | kept(Size)
  // Only this cut has it, though some of the same shot is kept.
  | part(ShotPart)
  // Only this cut has any of the shot.
  | whole_shot

// A head or a tail belongs to the kept footage beside it. A loose piece belongs to neither of its
// neighbors, so other footage can replace it.
pub fn Piece.is_loose(self) -> Bool { @role is :whole_shot | :part(:middle) }

pub spec fn played(pieces: [Piece]) -> [Frame] {
  pieces.flat_map(piece => frames_of(piece.footage))
}

// The indexes of the matches that the pieces have, in the order that they play.
pub spec fn kept(pieces: [Piece]) -> [Int] {
  pieces.flat_map(piece => if piece.role is :kept(index) { [Int(index)] } else { [] })
}

// The pieces make up the cut, each has the right role, and each match has a piece.
pub spec fn is_division(pieces: [Piece], shots: [Clip], matches: [Match], side: Side) -> Bool {
  are_laid_up_to(pieces, frames(shots).size)
    and (every piece in pieces { piece.is_right(shots, matches, side) })
    and are_beside_kept_footage(pieces)
    and every index in 0..matches.size { has_match(pieces, index) }
}

pub spec fn has_match(pieces: [Piece], index: Int) -> Bool {
  any piece in pieces { piece.role is :kept(own) and own == index }
}

pub spec fn Piece.end(self) -> Int { @at + @footage.end - @footage.start }

// The pieces follow one another from position 0 to `end`.
pub spec fn are_laid_up_to(pieces: [Piece], end: Int) -> Bool {
  (if pieces.is_empty() {
    end == 0
  } else {
    pieces[0].at == 0 and pieces[pieces.size - 1].end() == end
  }) and every i in 1..pieces.size { pieces[i - 1].end() == pieces[i].at }
}

pub spec fn Piece.is_right(self, shots: [Clip], matches: [Match], side: Side) -> Bool {
  plays_at(frames(shots), @at, @footage) and match @role {
    :kept(index) =>
      matches.get(index) is some(found) and found.at(side) == @at and @at + found.length == @end()
    :part(part) => @is_clear_of(matches, side) and any shot in shots { part.is_of(shot, @footage) }
    :whole_shot => @is_clear_of(matches, side) and shots.has(@footage)
  }
}

pub spec fn Piece.is_clear_of(self, matches: [Match], side: Side) -> Bool {
  every found in matches {
    found.at(side) + found.length <= @at or @end() <= found.at(side)
  }
}

// Wherever a part of a shot doesn't reach the shot's end, the shot goes on with kept footage.
pub spec fn are_beside_kept_footage(pieces: [Piece]) -> Bool {
  every i in 0..pieces.size {
    (if pieces[i].role is :part(:head | :middle) {
      i + 1 < pieces.size
        and pieces[i + 1].role is :kept(_)
        and pieces[i].footage.runs_into(pieces[i + 1].footage)
    } else {
      true
    })
      and (if pieces[i].role is :part(:middle | :tail) {
        i > 0
          and pieces[i - 1].role is :kept(_)
          and pieces[i - 1].footage.runs_into(pieces[i].footage)
      } else {
        true
      })
  }
}

// Divides the cut that `side` names, whose shots these are.
pub fn divide(shots: [Clip], matches: [Match], side: Side) -> List<Piece> {
  proved require are_shots(shots) and frames(shots).size <= max_length and fit(matches, side, shots)
  claim is_division(result, shots, matches, side)

  var divider = Divider { pieces: [], to_come: last_to_first(matches, side), at: 0 }
  for index in 0..shots.size { divider.add_shot(shots, index, matches, side) }

  divider.pieces
}

// A cut that's been divided as far as `at`. The next match to play is the last in `to_come`.
type Divider { pieces: List<Piece>, to_come: List<Size>, at: Int }

fn last_to_first(matches: [Match], side: Side) -> List<Size> {
  proved require are_apart(matches, side)
  claim are_last_to_first(result, matches, side)
  claim every index in 0..matches.size { result.has(index) }

  var indexes = List<Size>.filled_by(matches.size, index => index)
  indexes.sort_by(index => -matches[index].at(side))

  indexes
}

fn Divider.add_shot(edit self, shots: [Clip], index: Size, matches: [Match], side: Side) {
  proved require are_shots(shots)
    and frames(shots).size <= max_length
    and fit(matches, side, shots)
    and index < shots.size
  proved require @at == start_of(shots, index) and @is_right_so_far(shots, matches, side)
  claim @at == start_of(shots, index + 1) and @is_right_so_far(shots, matches, side)

  shot = shots[index]
  proof clip_plays_at_its_start(shots, index)
  shot_end = @at + shot.length()
  var done = shot.start
  while @to_come.last() is some(next) and matches[next].at(side) < shot_end {
    invariant shot.start <= done <= shot.end and shot_end - @at == shot.end - done
    invariant @is_right_so_far(shots, matches, side)
    invariant done == shot.start or @ends_in_kept(shot.source, done)

    found = matches[next]
    prove found.at(side) + found.length <= shot_end
    start = done + (found.at(side) - @at)
    if done < start {
      part: ShotPart = if done == shot.start { :head } else { :middle }
      piece = Piece {
        at: @at,
        footage: Clip { ..shot, start: done, end: start },
        role: :part(part),
      }

      @pieces.push(piece)
    }

    done = start + found.length
    piece = Piece {
      at: found.at(side),
      footage: Clip { ..shot, start, end: done },
      role: :kept(next),
    }

    @pieces.push(piece)
    @at = found.at(side) + found.length
    _ = @to_come.pop()
  }

  if done < shot.end {
    role: Role = if done == shot.start { :whole_shot } else { :part(:tail) }
    piece = Piece { at: @at, footage: Clip { ..shot, start: done }, role }
    @pieces.push(piece)
  }

  @at = shot_end
}
