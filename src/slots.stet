// A cut whose pieces are in numbered slots, which keep their numbers as footage is moved about.

import ./footage { max_length }
import ./pieces { Piece, played }

pub type Slots { pub readonly contents: List<List<Piece>>, lengths: List<Size> }
  claim @lengths.size == @contents.size
  claim played(joined(@contents)).size <= max_length
  claim every slot, pieces in @contents { @lengths[slot] == played(pieces).size }

pub spec fn joined<T: Exact>(lists: [List<T>]) -> [T] { lists.flat_map(list => list) }

// Slot 0 is the head of the cut, and piece i starts out in slot i + 1.
pub fn Slots.new(pieces: [Piece]) -> Slots {
  proved require played(pieces).size <= max_length
  claim result.contents.size == pieces.size + 1 and result.contents[0].is_empty()
  claim every index, piece in pieces { result.contents[index + 1] == [piece] }
  claim joined(result.contents) == pieces

  var contents = List.filled(1, List<Piece>()), lengths = List<Size>.filled(1, 0)
  for index, piece in pieces {
    invariant contents.size == index + 1 and lengths.size == index + 1 and contents[0].is_empty()
    invariant every i in 0..index { contents[i + 1] == [pieces[i]] }
    invariant every slot, held in contents { lengths[slot] == played(held).size }
    invariant joined(contents) == pieces[..index]

    contents.push([piece])
    lengths.push(piece.footage.length())
  }

  Slots { contents, lengths }
}

// Returns where a slot starts in the cut.
pub fn Slots.position(self, slot: Size) -> Int {
  proved require slot <= @contents.size
  claim result == played(joined(@contents[..slot])).size

  var total = 0
  for length in @lengths[..slot] { total += length }

  total
}

// Empties the slots `start..end`, and returns what they held.
pub fn Slots.lift(edit self, start: Size, end: Size) -> List<Piece> {
  spec before = old @contents
  proved require start <= end <= @contents.size
  claim result == joined(before[start..end])
  claim @contents.size == before.size
  claim every slot, pieces in @contents {
    if start <= slot < end { pieces.is_empty() } else { pieces == before[slot] }
  }

  claim joined(@contents) == joined(before[..start]) + joined(before[end..])

  prove joined(before)
    == joined(before[..start]) + joined(before[start..end]) + joined(before[end..])
  var lifted = List<Piece>()
  for slot in start..end {
    invariant lifted == joined(before[start..slot])

    lifted.append(replace(edit @contents[slot], []))
    @lengths[slot] = 0
  }

  prove @contents == before[..start] + @contents[start..end] + before[end..]
  prove joined(@contents[start..end]).is_empty()
  lifted
}

// Adds pieces to the end of a slot, and returns how many frames they have.
pub fn Slots.land(edit self, slot: Size, take pieces: List<Piece>) -> Int {
  spec before = old @contents
  proved require slot < @contents.size,
    played(joined(@contents)).size + played(pieces).size <= max_length
  claim result == played(old pieces).size
  claim @contents.size == before.size and @contents[slot] == before[slot] + old pieces
  claim every other, held in @contents { other == slot or held == before[other] }
  claim joined(@contents) == joined(before[..slot + 1]) + old pieces + joined(before[slot + 1..])

  proof piece_lengths_add_up(pieces)
  prove joined(before) == joined(before[..slot]) + before[slot] + joined(before[slot + 1..])
  length = pieces.sum(piece => piece.footage.end - piece.footage.start)
  @lengths[slot] += length
  @contents[slot].append(pieces)
  prove @contents == before[..slot] + [@contents[slot]] + before[slot + 1..]
  length
}

proof fn piece_lengths_add_up(pieces: [Piece]) {
  claim pieces.sum(piece => piece.footage.end - piece.footage.start) == played(pieces).size
}
