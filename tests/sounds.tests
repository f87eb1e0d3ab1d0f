// Sounds across particular recuts.

import /recut { carry_sounds, compare }
import /src/helpers { changes_between, cut, replace_with }
import /src/parts { SoundPart }
import /src/sounds { CarriedSound, Sound }

fn sound(start: Int, end: Int) -> Sound { Sound { start, end } }
fn music(start: Int, end: Int, sync_point: Int) -> Sound { Sound { start, end, sync_point } }

// Returns the answer for one sound, in words.
fn answer(old_cut: Str, new_cut: Str, given: Sound) -> Text {
  describe(carry_sounds(cut(old_cut), cut(new_cut), [given]).sounds[0])
}

fn describe(carried: CarriedSound) -> Text {
  var words = "{carried.verdict.name}: " + carried.parts.map(describe_part).join(", ")
  for gap in carried.gaps { words.add("; gap {gap.start}-{gap.end}") }
  words.add(match carried.whole {
    none => ""
    some(:lost(change)) => "; sync point lost to {change}"
    some(:placed(whole)) =>
      "; starts at {whole.start}, overhangs {whole.head_overhang} and {whole.tail_overhang}"
  })

  words
}

fn describe_part(part: SoundPart) -> Text {
  words = match part.fate {
    :placed(at) => "{part.start}-{part.end} at {at}"
    :lost(change) => "{part.start}-{part.end} lost to {change}"
  }

  if part.drift is some(drift) { "{words} with drift {drift}" } else { words }
}

test "a trim leaves a sound alone, slides it, divides it or takes it" {
  (old_cut, new_cut) = ("A B C", "A B:20-100 C")
  expect answer(old_cut, new_cut, sound(10, 60)) == "untouched: 10-60 at 10"
  expect answer(old_cut, new_cut, sound(210, 260)) == "slid: 210-260 at 190"
  expect answer(old_cut, new_cut, sound(50, 250))
    == "needs_work: 50-100 at 50, 100-120 lost to 0, 120-250 at 100"
  expect answer(old_cut, new_cut, sound(105, 115)) == "lost: 105-115 lost to 0"
}

test "a gap is a run inside the sound, or an extension of a shot at its edge" {
  (old_cut, new_cut) = ("A B C", "A X:0-30 B:0-110 Y:0-40 C")
  expect answer(old_cut, new_cut, sound(0, 200))
    == "needs_work: 0-100 at 0, 100-200 at 130; gap 100-130; gap 230-240"
  expect answer(old_cut, new_cut, sound(200, 300)) == "slid: 200-300 at 280"
  expect answer(old_cut, new_cut, sound(100, 200)) == "needs_work: 100-200 at 130; gap 230-240"
}

fn gaps(old_cut: Str, new_cut: Str, given: Sound) -> List<(Int, Int)> {
  carried = carry_sounds(cut(old_cut), cut(new_cut), [given]).sounds[0]
  carried.gaps.map(gap => (gap.start, gap.end))
}

test "at the ends of the cut, only an extension is a gap" {
  expect gaps("A:10-90", "X A Y", sound(0, 80)) == [(100, 110), (190, 200)]
  expect gaps("A:10-90", "X A Y", sound(1, 79)).is_empty()
  expect gaps("A", "X A Y", sound(0, 100)).is_empty()
}

test "an extension is one gap however it's split" {
  expect gaps("A B", "A:0-105 A:105-120 X B", sound(0, 100)) == [(100, 120)]
}

test "frames restored to a shot between two sounds are a gap for both" {
  expect gaps("A:0-40 A:60-100", "A", each(sound(0, 40), sound(40, 80))) == [(40, 60)]
}

test "footage that moves in is never a gap, and nor is a new shot beside it" {
  expect gaps("A B M:0-10", "A M:0-10 B", sound(0, 200)).is_empty()
  expect gaps("A B M:0-10", "A:0-105 X M:0-10 Y B", sound(0, 200)) == [(100, 105)]
  expect gaps("A B A:110-120", "A:0-130 B", sound(0, 100)) == [(100, 110)]
}

test "gaps run from head to tail when the sound's shots change places" {
  expect gaps("A B", "B X A:0-110", sound(0, 200)) == [(100, 200), (300, 310)]
}

test "a second use of the sound's footage is added frames" {
  expect gaps("A B C", "A B A C", sound(0, 300)) == [(200, 300)]
}

test "a move divides a sound only where its frames stop following one another" {
  (old_cut, new_cut) = ("A B C:0-150", "C:0-150 A B")
  expect answer(old_cut, new_cut, sound(50, 250)) == "needs_work: 50-200 at 200, 200-250 at 0"
  expect answer(old_cut, new_cut, sound(50, 150)) == "slid: 50-150 at 200"
}

test "each change that takes some of a sound has a part of its own" {
  expect answer("A:0-60 A:60-100 B C D", "A:0-90 X:0-50 D", sound(50, 350))
    == "needs_work: 50-90 at 50, 90-100 lost to 0, 100-200 lost to 1, 200-300 lost to 2"
      + ", 300-350 at 140; gap 90-140"
}

test "a sound that's all lost is lost, however many parts it has" {
  expect answer("A B C", "C", sound(50, 150)) == "lost: 50-100 lost to 0, 100-150 lost to 1"
}

test "a sound that ends up where it was is untouched, whatever changed ahead of it" {
  expect answer("A B C", "B A C", sound(200, 300)) == "untouched: 200-300 at 200"
}

test "a lost part names the change that took its own use of repeated footage" {
  expect answer("S A S B:0-200", "B:0-200 A", sound(0, 300))
    == "needs_work: 0-100 lost to 1, 100-200 at 200, 200-300 lost to 2"
}

test "the README's misread recut sends a sound to the other use, as it does a cue" {
  expect answer("P S Q S:0-90 R", "P S:0-90 Q S:5-100 R", sound(300, 390)) == "slid: 300-390 at 100"
}

test "a sound across a loop loses just the pass that's replaced" {
  (old_cut, new_cut) = ("P S S S S Q", "P S X S S Q")
  expect changes_between(old_cut, new_cut) == [replace_with(200, "S", "X")]
  expect answer(old_cut, new_cut, sound(100, 500))
    == "needs_work: 100-200 at 100, 200-300 lost to 0, 300-500 at 300; gap 200-300"
  expect answer(old_cut, new_cut, music(100, 500, 350))
    == "needs_work: 100-200 at 100 with drift 0, 200-300 lost to 0"
      + ", 300-500 at 300 with drift 0; starts at 100, overhangs 0 and 0"
  expect answer(old_cut, new_cut, music(100, 500, 250))
    == "lost: 100-200 at 100, 200-300 lost to 0, 300-500 at 300; sync point lost to 0"
}

test "music keeps its sync point, and the rest of its picture drifts" {
  expect answer("A B C", "A B:20-100 C", music(50, 250, 220))
    == "needs_work: 50-100 at 50 with drift 20, 100-120 lost to 0"
      + ", 120-250 at 100 with drift 0; starts at 30, overhangs 0 and 0"
  expect answer("A B C", "A B:20-100 C", music(50, 250, 99))
    == "needs_work: 50-100 at 50 with drift 0, 100-120 lost to 0"
      + ", 120-250 at 100 with drift -20; starts at 50, overhangs 0 and 0"
}

test "music whose sync point is removed has its parts, and no place" {
  expect answer("A B C", "A B:20-100 C", music(50, 250, each(100, 110, 119)))
    == "lost: 50-100 at 50, 100-120 lost to 0, 120-250 at 100; sync point lost to 0"
}

test "music overhangs the new cut, and isn't shortened or nudged" {
  expect answer("A B C", "A:40-100 B C:0-50", music(0, 300, 150))
    == "needs_work: 0-40 lost to 0, 40-250 at 0 with drift 0, 250-300 lost to 1"
      + "; starts at -40, overhangs 40 and 50"
}

test "music that stays in one piece is slid" {
  expect answer("A B C", "B C", music(150, 250, 249))
    == "slid: 150-250 at 50 with drift 0; starts at 50, overhangs 0 and 0"
}

test "music has no gaps" {
  expect answer("A", "A:0-110", music(0, 100, 0))
    == "untouched: 0-100 at 0 with drift 0; starts at 0, overhangs 0 and 0"
  expect gaps("A B", "A X B", music(0, 200, 0)).is_empty()
}

test "music may be as long as the longest cut, and overhang it by nearly all of that" {
  end = 1 << 56
  expect answer("A:0-{end}", "A:{end - 1}-{end} A:0-{end - 1}", music(0, end, end - 1))
    == "needs_work: 0-{end - 1} at 1 with drift {end}, {end - 1}-{end} at 0 with drift 0"
      + "; starts at {1 - end}, overhangs {end - 1} and 0"
}

test "a sound of a trillion frames is answered at once" {
  end = 1_000_000_000_000
  (old_cut, new_cut) = ("A:0-{end}", "A:0-30 A:30-{end}")
  expect answer(old_cut, new_cut, sound(0, end)) == "untouched: 0-{end} at 0"
  expect answer(old_cut, new_cut, music(0, end, 30))
    == "untouched: 0-{end} at 0 with drift 0; starts at 0, overhangs 0 and 0"
}

test "sounds are answered in the order given, with the change list" {
  (old_cut, new_cut) = (cut("A B C"), cut("A C"))
  sheet = carry_sounds(old_cut, new_cut, [sound(250, 300), sound(0, 10), sound(250, 300)])
  expect sheet.sounds.map(carried => carried.parts[0].start) == [250, 0, 250]
  expect sheet.changes == compare(old_cut, new_cut, []).changes
  expect carry_sounds([], new_cut, []).sounds.is_empty()
}

test "the first bad sound is named" {
  (low, high) = (Int.min_value(), Int.max_value())
  bad = each(
    sound(40, 40),
    sound(60, 50),
    sound(250, 301),
    sound(-1, 10),
    sound(low, high),
    music(50, 100, 100),
    music(50, 100, 49),
    music(50, 100, low),
  )
  expect carry_sounds(cut("A B C"), cut("A C"), [sound(0, 300), bad, bad]) fails :bad_sound(1)
}

test "bad cuts are refused before bad sounds" {
  (good, bad, sounds) = (cut("A"), cut("A B:9-8"), [sound(40, 40)])
  expect carry_sounds(bad, bad, sounds) fails :bad_old_clip(1)
  expect carry_sounds(good, bad, sounds) fails :bad_new_clip(1)
  expect carry_sounds(good, cut("A:0-{Int.max_value()}"), sounds) fails :too_long
}
