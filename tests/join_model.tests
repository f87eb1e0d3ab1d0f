// Counts the joins that an answer keeps, and checks that no other pairing of uses keeps more.

import random
import /recut { compare }
import /src/footage { Clip }
import /src/helpers { cut }

// Returns the new shot that each old one became. No clip of either cut may run into the next.
fn pairing(old_cut: [Clip], new_cut: [Clip]) -> List<Int?> {
  var shot_at = List<Int>(), cues = List<Int>(), at = 0
  for index, shot in new_cut { shot_at.grow_by(shot.length(), index) }
  for shot in old_cut {
    cues.push(at)
    at += shot.length()
  }

  compare(old_cut, new_cut, cues).cues
    .map(cue => if cue is :placed(now) { some(shot_at[now]) } else { none })
}

// The head of the new cut is shot -1, and its tail is one past its last.
fn joins_kept(old_cut: [Clip], new_cut: [Clip]) -> Int {
  var previous: Int? = -1, count = 0
  for now in pairing(old_cut, new_cut) + [some(new_cut.size)] {
    if previous is some(before) and now == before + 1 { count += 1 }
    previous = now
  }

  count
}

// Tries every pairing of uses with the same marks. Those that have taken the same new shots, and
// the same one last, have the same future, so only the best of them is kept.
fn most_joins(old_cut: [Clip], new_cut: [Clip]) -> Int {
  var best = Map<(Int, Int?), Int>()
  best[(0, some(-1))] = 0
  for shot in old_cut {
    var next = Map<(Int, Int?), Int>()
    for (taken, last), count in best {
      keep_best(edit next, (taken, none), count)
      for index, other in new_cut {
        if other != shot or (taken & (1 << index)) != 0 { continue }
        joined = if last == index - 1 { 1 } else { 0 }
        keep_best(edit next, (taken | (1 << index), some(index)), count + joined)
      }
    }

    best = next
  }

  best.map((key, count) => if key.1 == new_cut.size - 1 { count + 1 } else { count }).max() else 0
}

fn keep_best(edit best: Map<(Int, Int?), Int>, key: (Int, Int?), count: Int) {
  best[key] = max(best.get(key) else 0, count)
}

const separate_shots = "A:0-3 B:0-2 C:0-5 D:0-2 E:0-4 F:0-7"

// Two of these are uses of the same footage, with different marks.
const overlapping_shots = "A:0-3 B:0-2 A:0-2 C:0-5 D:0-1 E:0-4"

// Draws from the first few kinds of shot in the stock.
fn any_film(edit rng: random.Rng, size: Int, stock: Str, kinds: Int) -> List<Clip> {
  shots = cut(stock)
  List.filled_by(size, _ => shots[rng.below(kinds)])
}

fn any_range(edit rng: random.Rng, size: Int) -> (Int, Int) {
  start = rng.below(size + 1)
  (start, start + rng.below(size - start + 1))
}

fn delete_any(edit rng: random.Rng, film: [Clip]) -> List<Clip> {
  (start, end) = any_range(edit rng, film.size)
  film[..start] + film[end..]
}

fn move_any(edit rng: random.Rng, film: [Clip]) -> List<Clip> {
  (start, end) = any_range(edit rng, film.size)
  rest = film[..start] + film[end..]
  to = rng.below(rest.size + 1)
  rest[..to] + film[start..end] + rest[to..]
}

// Returns a deletion, an insertion and a move.
fn one_edit_recuts(edit rng: random.Rng, film: [Clip]) -> List<(List<Clip>, List<Clip>)> {
  shorter = delete_any(edit rng, film)
  [(film.list(), shorter), (shorter, film.list()), (film.list(), move_any(edit rng, film))]
}

test "after one deletion, insertion or move, no other pairing keeps more joins" (seed: u64) {
  var rng = random.new(seed)
  for kinds in 2..=6 {
    film = any_film(edit rng, rng.below(10), overlapping_shots, kinds)
    for (old_cut, new_cut) in one_edit_recuts(edit rng, film) {
      expect joins_kept(old_cut, new_cut) == most_joins(old_cut, new_cut)
    }
  }
}

// A few short phrases, each of which loops.
fn looping_film(edit rng: random.Rng) -> List<Clip> {
  var film = List<Clip>()
  for _ in 0..rng.below(9) {
    phrase = any_film(edit rng, 1 + rng.below(5), overlapping_shots, 4)
    film.append(phrase.repeat(1 + rng.below(12)))
  }

  film
}

fn tangled_films(edit rng: random.Rng) -> List<List<Clip>> {
  [looping_film(edit rng), any_film(edit rng, 150, separate_shots, 2)]
}

// Cuts that differ break at least one join of the shorter, and reordering breaks at least three.
fn most_joins_after_one_edit(old_cut: [Clip], new_cut: [Clip]) -> Int {
  broken = if old_cut == new_cut { 0 } else if old_cut.size == new_cut.size { 3 } else { 1 }
  min(old_cut.size, new_cut.size) + 1 - broken
}

test "one edit breaks as few joins as it can, however tangled the repeats" (seed: u64) {
  var rng = random.new(seed)
  for film in tangled_films(edit rng) {
    for (old_cut, new_cut) in one_edit_recuts(edit rng, film) {
      expect joins_kept(old_cut, new_cut) == most_joins_after_one_edit(old_cut, new_cut)
    }
  }
}

test "a tangled edit keeps as many joins, whatever changed elsewhere" (seed: u64) {
  set_time_limit(120s)
  var rng = random.new(seed)
  for film in tangled_films(edit rng) {
    for (old_part, new_part) in one_edit_recuts(edit rng, film) {
      old_cut = cut("K L M P") + old_part + cut("Q T V")
      new_cut = cut("K:0-90 M L P") + new_part + cut("Q V")

      // K is still first, and V is still last.
      expect joins_kept(old_cut, new_cut) == most_joins_after_one_edit(old_part, new_part) + 2
    }
  }
}

// Returns a recut of several edits, and a pair of films that have nothing to do with each other.
fn small_recuts(edit rng: random.Rng, kinds: Int) -> List<(List<Clip>, List<Clip>)> {
  film = any_film(edit rng, rng.below(10), separate_shots, kinds)
  moved = move_any(edit rng, film)
  (old_cut, new_cut) = (delete_any(edit rng, film), move_any(edit rng, moved))
  unrelated = any_film(edit rng, rng.below(10), separate_shots, kinds)
  [(old_cut, new_cut), (new_cut, old_cut), (film, new_cut), (film, unrelated)]
}

test "after any recut of a few shots, no other pairing keeps more joins" (seed: u64) {
  var rng = random.new(seed)
  for (old_cut, new_cut) in small_recuts(edit rng, 2 + rng.below(5)) {
    expect joins_kept(old_cut, new_cut) == most_joins(old_cut, new_cut)
  }
}

test "trimming every use alike costs no joins" (seed: u64) {
  var rng = random.new(seed)
  for (old_cut, new_cut) in small_recuts(edit rng, 2 + rng.below(5)) {
    trimmed = new_cut.map(shot => Clip { ..shot, end: shot.end - 1 })
    expect joins_kept(old_cut, trimmed) == most_joins(old_cut, new_cut)
  }
}

// The moves themselves break at most six joins.
test "two moves in repeats that are too tangled to search still keep nearly all their joins" {
  var rng = random.new(each(0..5))
  film = any_film(edit rng, 600, separate_shots, 2)
  once = move_any(edit rng, film)
  expect joins_kept(film, move_any(edit rng, once)) >= film.size - 10
}
