// Divides a cut into the pieces that the other cut has too, and those that it doesn't.

import ./changes { ShotPart }
import ./footage { Clip }
import ./overlaps { Match }

pub data Piece { footage: Clip, role: Role }

pub type Role =
  // Both cuts have it. This holds the index of its match.
  | kept(Size)
  // Only this cut has it, though some of the same shot is kept.
  | part(ShotPart)
  // Only this cut has any of the shot.
  | whole_shot

// A head or a tail belongs to the kept footage beside it. A loose piece belongs to neither of its
// neighbors, so other footage can replace it.
pub fn Piece.is_loose(self) -> Bool { @role is :whole_shot | :part(:middle) }

pub fn of_old_cut(shots: [Clip], matches: [Match]) -> List<Piece> {
  divide(shots, matches, found => found.old_at)
}

pub fn of_new_cut(shots: [Clip], matches: [Match]) -> List<Piece> {
  divide(shots, matches, found => found.new_at)
}

fn divide(shots: [Clip], matches: [Match], position_of: fn(Match) -> Int) -> List<Piece> {
  // The next match to play is the last one here.
  var to_come = List.filled_by(matches.size, index => index)
  to_come.sort_by(index => -position_of(matches[index]))

  var pieces = List<Piece>(), shot_at = 0
  for shot in shots {
    var done = shot.start
    while to_come.last() is some(index) and position_of(matches[index]) < shot_at + shot.length() {
      start = shot.start + (position_of(matches[index]) - shot_at)
      if done < start {
        part: ShotPart = if done == shot.start { :head } else { :middle }
        pieces.push(Piece { footage: Clip { ..shot, start: done, end: start }, role: :part(part) })
      }

      done = start + matches[index].length
      pieces.push(Piece { footage: Clip { ..shot, start, end: done }, role: :kept(index) })
      _ = to_come.pop()
    }

    if done < shot.end {
      role: Role = if done == shot.start { :whole_shot } else { :part(:tail) }
      pieces.push(Piece { footage: Clip { ..shot, start: done }, role })
    }

    shot_at += shot.length()
  }

  pieces
}
