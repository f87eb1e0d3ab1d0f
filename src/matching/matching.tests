import ../footage { running_length, shots }
import ../helpers { SmallClip, cut, play, small_cut }

// Each match as its old position, its new position and its length.
fn matched(old_cut: Str, new_cut: Str) -> List<(Int, Int, Int)> {
  // `compare` refuses a longer cut before it gets this far.
  require running_length(cut(old_cut)) <= max_length, running_length(cut(new_cut)) <= max_length

  match_footage(shots(cut(old_cut)), shots(cut(new_cut)))
    .map(found => (found.old_at, found.new_at, found.length))
}

expect matched("A B", "B A") == [(0, 100, 100), (100, 0, 100)]
expect matched("A:10-50", "B A:30-90") == [(20, 100, 20)]
expect matched("A", "A:0-40 B A:60-100") == [(0, 0, 40), (60, 140, 40)]
expect matched("A:0-50", "A:50-100 B").is_empty()

// Each of these guesses comes out another way without the step that its title names.
test "one move in the whole film is looked for before any shot is paired" {
  (a, d, p, q) = ("A:0-4", "D:0-6", "P:0-5", "Q:0-1")
  found = matched("{a} {p} {d} {a} {d} {d} {q} {d}", "{a} {d} {p} {d} {a} {d} {q} {d}")
  expect found.has((19, 4, 6)) and found.has((25, 25, 6))
}

test "shots that aren't repeated are landmarks for those that are" {
  expect matched("P:0-6 S:0-7", "P:1-6 S:0-7 S:0-7") == [(1, 0, 5), (6, 5, 7)]
}

test "one insertion is looked for again between landmarks" {
  expect matched("P:0-5 S:0-4 S:2-4", "S:2-4 S:0-4 P:0-5 S:2-4 S:0-4")
    == [(0, 6, 5), (5, 13, 4), (9, 11, 2)]
}

test "a freeze is known by its first frame" {
  expect matched("F:7-8 F:7-8 F:6-14 Q:0-2", "P:0-4 F:6-14 F:7-8") == [(0, 12, 1), (2, 4, 8)]
}

test "the first frames of two freezes are paired without a trial" {
  expect matched("F:2-3 ".repeat(6), "F:1-3 F:2-3 F:2-3") == [(0, 1, 1), (1, 2, 1), (2, 3, 1)]
}

test "a shot that keeps too few frames to keep a join still keeps those frames" {
  expect matched("S:0-5 S:3-4 P:0-10", "S:3-9 P:0-10 S:3-10 S:3-9 P:0-10")
    == [(3, 16, 2), (5, 23, 1), (6, 29, 10)]
}

test "each frame is matched at most once, and none that could be is left out" (
  a: [SmallClip],
  b: [SmallClip],
) {
  old_film = play(small_cut(a))
  new_film = play(small_cut(b))
  var old_used = Set<Int>(), new_used = Set<Int>()
  for found in match_footage(shots(small_cut(a)), shots(small_cut(b))) {
    for offset in 0..found.length {
      (from, to) = (found.old_at + offset, found.new_at + offset)
      expect old_film[from] == new_film[to] and not old_used.has(from) and not new_used.has(to)
      old_used.add(from)
      new_used.add(to)
    }
  }

  for from, frame in old_film {
    for to, other in new_film {
      expect frame != other or old_used.has(from) or new_used.has(to)
    }
  }
}
