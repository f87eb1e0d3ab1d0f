import ../../helpers { row }

// Returns each best reading, as the old and new index of each join that survives. A capital letter
// is a use that isn't in doubt.
fn readings(old_row: Str, new_row: Str, max_steps: Size = 1000) -> List<List<(Int, Int)>> {
  var pairing = Pairing(row(old_row), row(new_row))
  for at, letter in old_row.bytes {
    if letter is 'A'..='Z' and new_row.find(letter) is some(now) { pairing.pair(at, now) }
  }

  tangle = Tangle {
    old_joins: List.filled_by(old_row.size - 1, join => join),
    new_joins: List.filled_by(new_row.size - 1, join => join),
  }

  before = tangle.reading(pairing)
  found = best_readings(edit pairing, tangle, [before], max_steps)
  expect tangle.reading(pairing) == before
  found.map(reading => reading.map(run => (Int(run.old_start), Int(run.new_start)))).sorted()
}

test "a run is given up if that saves both joins at its far end" {
  expect readings("PsAsC", "PsCsA") == [[(1, 3), (3, 1)]]
}

test "a run needs no neighbor that's known" {
  expect readings("abxabc", "yabc") == [[(3, 1), (4, 2)]]
}

test "readings that tie are all found" {
  expect readings("PsQsR", "PsR") == [[(0, 0)], [(3, 1)]]
  expect readings("sACs", "CsA") == [[(0, 1)], [(2, 0)]]
  expect readings("ssss", "sss") == [[(0, 0), (1, 1)], [(1, 0), (2, 1)]]
}

test "a search that's cut short gives the best that it knows" {
  expect readings("PsAsC", "PsCsA", 1) == [[]]
}
