// Nudges across particular recuts.

import /recut { compare, nudge_cues }
import /src/helpers { cut }

// Returns the answer for each cue, in words.
fn answers(old_cut: Str, new_cut: Str, reach: Int, cues: [Int]) -> List<Text> {
  answer = nudge_cues(cut(old_cut), cut(new_cut), cues, reach)
  expect answer.comparison == compare(cut(old_cut), cut(new_cut), cues)
  List.filled_by(cues.size, index => {
    words = if answer.comparison.cues[index] is :placed(at) { "at {at}" } else { "flagged" }
    if answer.nudges[index] is some(nudge) {
      "{words}, to {nudge.new_at} by {nudge.offset}"
    } else {
      words
    }
  })
}

test "a cue on a trimmed head is nudged forward, as far as the reach" {
  expect answers("A B C", "A B:10-100 C", 3, [50, 110, 109, 107, 106])
    == ["at 50", "at 100", "flagged, to 100 by 1", "flagged, to 100 by 3", "flagged"]
}

test "with a reach of 0, or none given, nothing is nudged" {
  expect answers("A B C", "A B:10-100 C", 0, [109]) == ["flagged"]
  expect nudge_cues(cut("A B C"), cut("A B:10-100 C"), [109]).nudges == [none]
}

test "a cue on a trimmed tail is nudged back, and not to the footage that's put there" {
  expect answers("A B C", "A:0-80 X:0-30 B C", 4, [80, 83, 84])
    == ["flagged, to 79 by -1", "flagged, to 79 by -4", "flagged"]
}

test "a cue on a trimmed middle goes to the nearer side, or to the earlier in a tie" {
  expect answers("A", "A:0-40 A:45-100", 3, [41, 42, 43])
    == ["flagged, to 39 by -2", "flagged, to 39 by -3", "flagged, to 40 by 2"]
}

test "a nudge follows a shot that moved" {
  expect answers("A B C:0-150", "C:20-150 A B", 5, [220, 219, 216])
    == ["at 0", "flagged, to 0 by 1", "flagged, to 0 by 4"]
}

test "distances and ties go by the old cut, though the two sides change places" {
  expect answers("A", "A:45-100 X A:0-40", 3, [42, 43])
    == ["flagged, to 194 by -3", "flagged, to 0 by 2"]
}

test "a nudge crosses a split" {
  expect answers("A:0-60 A:60-100 B", "A:0-58 B", 5, [61, 63])
    == ["flagged, to 57 by -4", "flagged"]
}

test "a cue isn't nudged to the shot before or after its own" {
  expect answers("A B C", "A B:10-90 C", 3, [100, 102, 197, 199]).all(words => words == "flagged")
}

test "a cue is nudged within its own shot, though another is as near or nearer" {
  expect answers("A B C", "A B:9-91 C", 9, [100, 104, 199])
    == ["flagged, to 100 by 9", "flagged, to 100 by 5", "flagged, to 181 by -9"]
}

test "a cue whose whole shot went isn't nudged" {
  new_cut = each("A C", "A X C", "A B:100-200 C", "")
  expect answers("A B C", new_cut, Int.max_value(), [100, 199]) == ["flagged", "flagged"]
}

test "a nudge doesn't cross a jump cut or a cutaway, or go to another use of the footage" {
  expect answers("A:0-40 A:41-100", "A:0-40", 9, [40]) == ["flagged"]
  expect answers("A:0-40 X:0-2 A:40-100", "A:0-40 X:0-2", 9, [42]) == ["flagged"]
  expect answers("A:0-9 A:0-5", "A:0-9", 9, [9]) == ["flagged"]
}

test "a shot's one kept frame may be its first or its last" {
  expect answers("A B C", "A B:0-1 C", 99, [199]) == ["flagged, to 100 by -99"]
  expect answers("A B C", "A B:99-100 C", 99, [100]) == ["flagged, to 100 by 99"]
}

test "cues may be unsorted or share a frame, and may all end up on one" {
  expect answers("A", "A:10-100", 2, [9, 10, 8, 9])
    == ["flagged, to 0 by 1", "at 0", "flagged, to 0 by 2", "flagged, to 0 by 1"]
}

test "the reach and the distance may be huge" {
  (reach, limit) = (Int.max_value(), 1 << 56)
  expect answers("A:0-1000000000000", "A:0-10", reach, [999999999999])
    == ["flagged, to 9 by -999999999990"]
  expect answers("A:0-{limit}", "A:{limit - 1}-{limit}", reach, [0])
    == ["flagged, to 0 by {limit - 1}"]
}

test "a negative reach is refused, after bad cuts and bad cues" {
  reach = each(-1, Int.min_value())
  expect answers("A B C", "A C", reach, []) fails :bad_reach
  expect answers("A B C", "A C", reach, [50]) fails :bad_reach
  expect answers("A B C", "A C", reach, [300]) fails :bad_cue(0)
  expect answers("A B:9-8", "A C", reach, [300]) fails :bad_old_clip(1)
  expect answers("A B C", "A:9-8", reach, [300]) fails :bad_new_clip(0)
  expect answers("A B C", "A:0-{Int.max_value()}", reach, [300]) fails :too_long
}

test "a dropped shot's cue isn't nudged into another shot from the same take" {
  expect answers("P A:0-50 Q A:50-100 R", "P Q A:48-100 R", 3, [145, 147, 148])
    == ["flagged", "flagged", "at 200"]
}

test "a nudge passes over frames that another shot gained, to those that its own shot kept" {
  expect answers("P A:0-50 Q A:50-100 R", "P A:0-40 Q A:43-100 R", 3, [142])
    == ["flagged, to 139 by -3"]
}

test "a shot that gains no other shot's frames still takes nudges" {
  expect answers("P A:0-50 Q A:50-100 R", "P Q A:50-97 R", 3, [298]) == ["flagged, to 246 by -2"]
}

test "where a cutaway was taken out, neither half of the shot takes a nudge" {
  expect answers("A:0-50 X A:50-100", "A:2-98", 3, [1, 198]) == ["flagged", "flagged"]
}

test "a shot that's given another cutaway still takes nudges" {
  expect answers("A:0-50 X A:50-100", "A:2-50 Y A:50-98", 3, [1, 198])
    == ["flagged, to 0 by 1", "flagged, to 195 by -1"]
}

test "only the use that survived has its cues nudged" {
  expect answers("P Q A B R A B U", "P A:3-100 B U", 3, [200, 202, 500])
    == ["flagged", "flagged", "flagged, to 100 by 3"]
}
