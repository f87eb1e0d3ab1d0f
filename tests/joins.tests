// Uses with the same marks are told apart by the joins that survive.

import /recut { carry_sounds }
import /src/helpers { changes_between, cues_after, cut, insert, move, remove, replace_with, trim }
import /src/sounds { Sound }

// Returns a sound's verdict, and where it starts if it slid.
fn fate(old_cut: Str, new_cut: Str, start: Int, end: Int, sync_point: Int? = none) -> Text {
  sheet = carry_sounds(cut(old_cut), cut(new_cut), [Sound { start, end, sync_point }])
  sound = sheet.sounds[0]
  if sound.verdict is not :slid { return "{sound.verdict.name}" }
  if sound.whole is some(:placed(whole)) { return "slid to {whole.start}" }
  :placed(at) = sound.parts[0].fate else panic("a sound that slid is placed")
  "slid to {at}"
}

test "deleted work doesn't take the place of work that survived" {
  (old_cut, new_cut) = ("P Q A B R A B U", "P A B U")
  expect changes_between(old_cut, new_cut) == ["Q", "A", "B", "R"].map(shot => remove(100, shot))
  expect cues_after(old_cut, new_cut, [250, 550]) == [:removed, :placed(150)]
  expect fate(old_cut, new_cut, 200, 400) == "lost"
  expect fate(old_cut, new_cut, 500, 700) == "slid to 100"
}

test "a run that survived isn't pieced together from one that was deleted" {
  (old_cut, new_cut) = ("P Q A B:20-60 R A B U", "P A B U")
  expect cues_after(old_cut, new_cut, [250, 490]) == [:removed, :placed(150)]
  expect fate(old_cut, new_cut, 440, 640) == "slid to 100"
}

test "a flash-forward doesn't take its scene's cues" {
  (old_cut, new_cut) = ("P A B Q", "P X A B Y A B Q")
  expect changes_between(old_cut, new_cut)
    == [insert(100, "X"), insert(200, "A"), insert(300, "B"), insert(400, "Y")]
  expect cues_after(old_cut, new_cut, [150, 250]) == [:placed(550), :placed(650)]
  expect fate(old_cut, new_cut, 100, 400, sync_point: 150) == "slid to 500"
}

test "two scenes that change places take their opening cues with them" {
  (old_cut, new_cut) = ("P S A B S C D Q", "P S C D S A B Q")
  expect changes_between(old_cut, new_cut) is [:move(step)] and step.length == 300
  expect cues_after(old_cut, new_cut, [150, 450]) == [:placed(450), :placed(150)]
  expect fate(old_cut, new_cut, 100, 400) == "slid to 400"
}

test "a shot that moves past a repeated one is all that moves" {
  (old_cut, new_cut) = ("P A S B S C", "P S B A S C")
  expect changes_between(old_cut, new_cut) == [move(100, 100, 300)]
  expect cues_after(old_cut, new_cut, [250, 450]) == [:placed(150), :placed(450)]
}

test "a scene that moves past others that open on the same shot is all that moves" {
  (old_cut, new_cut) = ("P S A B S C D S E F Q", "P S C D S E F S A B Q")
  expect changes_between(old_cut, new_cut) == [move(100, 300, 700)]
  expect cues_after(old_cut, new_cut, [150, 450, 750]) == [:placed(750), :placed(150), :placed(450)]
}

test "scenes that change places keep their opening cues, whatever else changed" {
  (old_cut, new_cut) = ("K L P S A B S C D Q T V", "K:10-100 L P S C D S A B Q V")
  [:move(step), first, second] =
    changes_between(old_cut, new_cut) else panic("there isn't just one move")
  expect step.length == 300 and [first, second] == [trim(0, :head, "K:0-10"), remove(990, "T")]
  expect cues_after(old_cut, new_cut, [350, 650]) == [:placed(640), :placed(340)]
}

test "a move among uses with two sets of marks is read the same, whatever else changed" {
  (before, after) = each(("K", "K"), ("K", "X"))
  (old_cut, new_cut) = ("{before} P S S:0-90 S:0-90 S Q", "{after} P S S S:0-90 S:0-90 Q")
  expect cues_after(old_cut, new_cut, [250, 350, 440, 530])
    == [:placed(250), :placed(450), :placed(540), :placed(350)]
}

test "replacing one pass of a loop leaves the others' cues where they were" {
  (old_cut, new_cut) = ("P S S S S Q", "P X S S S Q")
  expect changes_between(old_cut, new_cut) == [replace_with(100, "S", "X")]
  expect cues_after(old_cut, new_cut, [150, 250, 450]) == [:removed, :placed(250), :placed(450)]
}

test "the use that survived keeps its cues, though it's trimmed or given a cutaway" {
  new_cut = each("P A:0-90 B U", "P A B:0-90 U", "P A B U:10-100", "P A:0-60 X A:60-100 B U")
  expect cues_after("P Q A B R A B U", new_cut, [250, 550]) == [:removed, :placed(150)]
}

test "a scene keeps its cues, though it's trimmed just as its flash-forward is" {
  expect cues_after("P A B Q", "P X A:0-90 B Y A:0-90 B Q", [150, 250])
    == [:placed(540), :placed(630)]
}

test "an end of the cut says which run is left" {
  expect cues_after("A B P A B", "X A B", [50, 350]) == [:removed, :placed(150)]
  expect cues_after("A B P A B", "A B X", [50, 350]) == [:placed(50), :removed]
}

test "a use keeps its joins with exactly half its frames, and not with fewer" {
  (old_cut, cues) = ("P Q A B R A B U", [275, 575, 350, 650])
  expect cues_after(old_cut, "P A:50-150 B U", cues)
    == [:removed, :placed(125), :removed, :placed(250)]
  expect cues_after(old_cut, "P A:51-151 B U", cues)
    == [:placed(124), :removed, :removed, :placed(250)]
}

test "order breaks a tie between readings that keep as many joins" {
  expect cues_after("A S B C S D T", "C S B A S D", [150, 450]) == [:placed(150), :placed(450)]
  expect cues_after("A S B C S D T", "A S D C S B", [150, 450]) == [:placed(150), :placed(450)]
}

test "if as many frames move either way, the uses keep their own order" {
  expect cues_after("G S S F C", "S G S F X C", [150, 250]) == [:placed(50), :placed(250)]
}

test "a shot that moves passes no more of its own kind than it has to" {
  expect cues_after("S A S A", "S S A A", [150, 350]) == [:placed(250), :placed(350)]
}

test "replacing any one pass of a long loop leaves the others where they were" {
  before = each(0, 1, 250, 499)
  (passes, rest) = ("S ".repeat(before), "S ".repeat(499 - before))
  expect changes_between("P {passes} S {rest} Q", "P {passes} X {rest} Q")
    == [replace_with(100 + 100 * before, "S", "X")]
}

test "a long loop moves as one" {
  passes = "F:0-2 ".repeat(6000)
  (old_cut, new_cut) = ("P {passes} Q:0-20000 R", "P Q:0-20000 {passes} R")
  expect changes_between(old_cut, new_cut) == [move(100, 12000, 20100)]
  expect cues_after(old_cut, new_cut, [100, 12099]) == [:placed(20100), :placed(32099)]
}

test "one use of a long still moves past another" {
  still = "F:0-1 ".repeat(6000)
  (old_cut, new_cut) = ("P {still} Q R {still} U", "P Q R {still} U {still}")
  expect changes_between(old_cut, new_cut) == [move(100, 6000, 6400)]
  expect cues_after(old_cut, new_cut, [100, 6099, 6300])
    == [:placed(6400), :placed(12399), :placed(300)]
}
