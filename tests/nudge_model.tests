// Works out each cue's nudge by walking away from it a frame at a time.

import /recut { compare, nudge_cues }
import /src/cues { Placement }
import /src/helpers { Few, Recut, every_frame, play, split_after }
import /src/nudges { Nudge }

// The lists have the answer for a cue on each frame of the old cut, that frame's shot, and whether
// each frame of the new cut is in a shot that's mixed.
fn nearest_kept(
  cue: Int,
  reach: Int,
  placements: [Placement],
  shot_of: [Int],
  is_mixed: [Bool],
) -> Nudge? {
  if placements[cue] is :placed(_) { return none }
  for distance in 1..=min(reach, placements.size) {
    for offset in [-distance, distance] {
      if placements.get(cue + offset) is some(:placed(new_at))
          and shot_of[cue + offset] == shot_of[cue]
          and not is_mixed[new_at] {
        return Nudge { new_at, offset }
      }
    }
  }

  none
}

// Numbers the shot that each frame is in. A new one starts wherever the audience would see a cut.
fn shot_numbers(film: [(Text, Int)]) -> List<Int> {
  var numbers = List<Int>(), shot = 0
  for at, (source, number) in film {
    if film.get(at - 1) != (source, number - 1) { shot += 1 }
    numbers.push(shot)
  }

  numbers
}

// For each frame of the new cut, says whether its shot has kept frames from several old shots.
fn mixed_frames(placements: [Placement], old_shot_of: [Int], new_shot_of: [Int]) -> List<Bool> {
  var origins = Map<Int, Set<Int>>()
  for cue, placement in placements {
    :placed(at) = placement else continue
    origins.get_or_insert(new_shot_of[at], Set()).add(old_shot_of[cue])
  }

  new_shot_of.map(shot => origins.get(shot) is some(old_shots) and old_shots.size > 1)
}

test "each cue's nudge is the model's" (recut: Recut, few: Few) {
  for (old_cut, new_cut) in recut.pairs() {
    (cues, shot_of) = (every_frame(old_cut), shot_numbers(play(old_cut)))
    comparison = compare(old_cut, new_cut, cues)
    is_mixed = mixed_frames(comparison.cues, shot_of, shot_numbers(play(new_cut)))
    for reach in [0, Int(few), Int.max_value()] {
      answer = nudge_cues(old_cut, new_cut, cues, reach)
      expect answer.comparison == comparison
      expect answer.nudges
        == cues.map(cue => nearest_kept(cue, reach, comparison.cues, shot_of, is_mixed))
    }
  }
}

test "a nudge lands on the cue's own source, as far from its frame as it says" (
  recut: Recut,
  reach: Few,
) {
  for (old_cut, new_cut) in recut.pairs() {
    (old_film, new_film) = (play(old_cut), play(new_cut))
    answer = nudge_cues(old_cut, new_cut, every_frame(old_cut), reach)
    for cue, (source, number) in old_film {
      nudge = answer.nudges[cue] else continue
      expect answer.comparison.cues[cue] is :removed and nudge.offset.abs() <= reach
      expect new_film[nudge.new_at] == (source, number + nudge.offset)
      expect new_film[nudge.new_at] == old_film[cue + nudge.offset]
    }
  }
}

test "no cue from another shot is placed in the shot that a nudge lands in" (recut: Recut) {
  for (old_cut, new_cut) in recut.pairs() {
    (old_shot_of, new_shot_of) = (shot_numbers(play(old_cut)), shot_numbers(play(new_cut)))
    answer = nudge_cues(old_cut, new_cut, every_frame(old_cut), Int.max_value())
    for cue, shot in old_shot_of {
      nudge = answer.nudges[cue] else continue
      for other, placement in answer.comparison.cues {
        :placed(at) = placement else continue
        expect new_shot_of[at] != new_shot_of[nudge.new_at] or old_shot_of[other] == shot
      }
    }
  }
}

test "splits change no nudge" (recut: Recut, reach: Few, m: Few, n: Few) {
  for (old_cut, new_cut) in recut.pairs() {
    cues = every_frame(old_cut)
    expect nudge_cues(split_after(old_cut, m), split_after(new_cut, n), cues, reach)
      == nudge_cues(old_cut, new_cut, cues, reach)
  }
}
