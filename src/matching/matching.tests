import ../footage { running_length, shots }
import ../helpers { SmallClip, cut, play, small_cut }

// Each match as its old position, its new position and its length.
fn matched(old_cut: Str, new_cut: Str) -> List<(Int, Int, Int)> {
  // `compare` refuses a longer cut before it gets this far.
  require running_length(cut(old_cut)) <= max_length, running_length(cut(new_cut)) <= max_length

  match_footage(shots(cut(old_cut)), shots(cut(new_cut)))
    .map(found => (found.old_at, found.new_at, found.length))
}

expect matched("A B", "B A") == [(0, 100, 100), (100, 0, 100)]
expect matched("A:10-50", "B A:30-90") == [(20, 100, 20)]
expect matched("A", "A:0-40 B A:60-100") == [(0, 0, 40), (60, 140, 40)]
expect matched("A:0-50", "A:50-100 B").is_empty()

test "each frame is matched at most once, and none that could be is left out" (
  a: [SmallClip],
  b: [SmallClip],
) {
  old_film = play(small_cut(a))
  new_film = play(small_cut(b))
  var old_used = Set<Int>(), new_used = Set<Int>()
  for found in match_footage(shots(small_cut(a)), shots(small_cut(b))) {
    for offset in 0..found.length {
      (from, to) = (found.old_at + offset, found.new_at + offset)
      expect old_film[from] == new_film[to] and not old_used.has(from) and not new_used.has(to)
      old_used.add(from)
      new_used.add(to)
    }
  }

  for from, frame in old_film {
    for to, other in new_film {
      expect frame != other or old_used.has(from) or new_used.has(to)
    }
  }
}
