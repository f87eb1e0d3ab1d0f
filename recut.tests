import ./src/findings { find_changes }
import ./src/helpers {
  Few, SmallClip, changes_between, clip, cues_after, cut, every_frame, extend, insert, move, play,
  remove, replace_with, small_cut, split_after, trim,
}
import ./src/session { Session }
import ./src/sharing { SharedFootage }

test "splitting or joining a shot isn't a change" {
  expect changes_between("A B", "A:0-30 A:30-100 B").is_empty()
  expect changes_between("A:0-30 A:30-100", "A:0-70 X:5-5 A:70-100").is_empty()
  expect changes_between("A B", "A:0-30 A:30-100") == [remove(100, "B")]
}

test "either cut may be empty" {
  expect changes_between("", "").is_empty()
  expect changes_between("", "A B") == [insert(0, "A"), insert(100, "B")]
  expect changes_between("A B", "") == [remove(0, "A"), remove(0, "B")]
}

test "a shot that keeps some footage is trimmed or extended" {
  expect changes_between("A B", "A:10-90 B")
    == [trim(0, :head, "A:0-10"), trim(80, :tail, "A:90-100")]
  expect changes_between("A", "A:0-40 A:60-100") == [trim(40, :middle, "A:40-60")]
  expect changes_between("A:0-40 A:60-100", "A") == [extend(40, :middle, "A:40-60")]
}

test "a slip or a roll is a trim and an extension" {
  expect changes_between("A", "A:99-199")
    == [trim(0, :head, "A:0-99"), extend(1, :tail, "A:100-199")]
  expect changes_between("A B:10-100", "A:0-90 B")
    == [trim(90, :tail, "A:90-100"), extend(90, :head, "B:0-10")]
}

test "a shot that keeps no footage is replaced, even from the same source" {
  other = each("X:0-70", "B:100-200")
  expect changes_between("A B C", "A {other} C") == [replace_with(100, "B", other)]
}

test "names are compared byte for byte" {
  (name, lookalike) = each(("A", "a"), ("\u{e0}", "a\u{300}"))
  (old_cut, new_cut) = ("P {name} Q", "P {lookalike} Q")
  expect changes_between(old_cut, new_cut) == [replace_with(100, name, lookalike)]
  expect cues_after(old_cut, new_cut, [150]) == [:removed]
}

test "only footage in the same place is a replacement" {
  expect changes_between("A B C", "X A C") == [insert(0, "X"), remove(200, "B")]
  expect changes_between("A B C D", "A X D") == [replace_with(100, "B", "X"), remove(200, "C")]
  expect changes_between("A B", "A:0-90 X B") == [trim(90, :tail, "A:90-100"), insert(90, "X")]
}

test "a cutaway is inserted into a shot, or replaces its middle" {
  expect changes_between("A", "A:0-40 X A:40-100") == [insert(40, "X")]
  expect changes_between("A", "A:0-40 X:0-20 A:60-100") == [replace_with(40, "A:40-60", "X:0-20")]
}

test "a shot can be both moved and trimmed" {
  expect changes_between("A B C", "C:20-100 A B") == [move(200, 100, 0), trim(0, :head, "C:0-20")]
}

test "a replacement is still seen when a shot moves in beside it" {
  expect changes_between("A X B M:0-10", "A Y M:0-10 B")
    == [move(300, 10, 200), replace_with(100, "X", "Y")]
  expect changes_between("A X B M:0-10", "A M:0-10 Y B")
    == [move(300, 10, 100), replace_with(110, "X", "Y")]
}

test "a replacement is still seen when the shot that moves in beside it is extended" {
  expect changes_between("X B M:5-10", "Y M:0-10 B")
    == [move(200, 5, 100), replace_with(0, "X", "Y"), extend(100, :head, "M:0-5")]
}

test "two replacements are still seen when a shot moves in between them" {
  expect changes_between("A W X B M:0-10", "A Y M:0-10 Z B")
    == [move(400, 10, 200), replace_with(100, "W", "Y"), replace_with(210, "X", "Z")]
}

test "a replacement is still seen when one shot moves away from it and another moves in" {
  expect changes_between("A M:0-10 X B N:0-10", "A Y N:0-10 B M:0-10")
    == [move(310, 10, 210), move(100, 10, 310), replace_with(100, "X", "Y")]
}

test "shots that move can turn a replacement into an insertion and a removal" {
  changes = changes_between("A X B M:0-10 N:0-10", "A M:0-10 Y N:0-10 B")
  expect changes.filter(change => change is not :move(_)) == [insert(110, "Y"), remove(220, "X")]
}

test "shared footage says where it was, where it is, and whether it moved" {
  expect compare(cut("A B C"), cut("C:20-50 X A"), []).shared_footage == [
    SharedFootage { footage: clip("A"), old_at: 0, new_at: 130, is_moved: false },
    SharedFootage { footage: clip("C:20-50"), old_at: 220, new_at: 0, is_moved: true },
  ]
}

fn losses_between(old_cut: Str, new_cut: Str) -> List<(Int, Int, Size)> {
  losses = find_changes(shots(cut(old_cut)), shots(cut(new_cut))).losses
  losses.map(loss => (loss.start, loss.end, loss.change))
}

test "each loss has its range in the old cut, and the change that takes it out" {
  expect losses_between("A B", "A {each("B", "X B")}").is_empty()
  expect losses_between("A B C D", "A:0-90 X:0-50 D")
    == [(90, 100, 0), (100, 200, 1), (200, 300, 2)]
}

test "footage that's moved before it's lost keeps its old range" {
  expect losses_between("A B C", "X C:20-100 A:0-90 B") == [(200, 220, 2), (90, 100, 3)]
}

test "a bad clip is named" {
  bad = cut("A B:9-8")
  expect compare(bad, [], []) fails :bad_old_clip(1)
  expect compare([], [Clip { source: "B", start: -1, end: 5 }], []) fails :bad_new_clip(0)
}

test "frame numbers and lengths may be huge, up to the limit" {
  (top, limit) = (Int.max_value(), 1 << 56)
  expect changes_between("A:{top - 9}-{top}", "A:{top - 5}-{top}")
    == [trim(0, :head, "A:{top - 9}-{top - 5}")]
  expect changes_between("A:0-{limit}", "A:1-{limit} A:0-1") == [move(0, 1, limit - 1)]
  expect changes_between("A", "A:0-{limit} B:0-1") fails :too_long
  expect changes_between("A:0-{top} A:0-{top}", "A") fails :too_long
}

test "following the list gives the new cut, and no change is idle" (
  a: [SmallClip],
  b: [SmallClip],
) {
  changes = compare(small_cut(a), small_cut(b), []).changes
  expect Session.after(small_cut(a), changes).frames() == play(small_cut(b))
}

test "splits make no difference beside other changes" (
  a: [SmallClip],
  b: [SmallClip],
  m: Few,
  n: Few,
) {
  (old_cut, new_cut) = (small_cut(a), small_cut(b))
  cues = every_frame(old_cut)
  expect compare(split_after(old_cut, m), split_after(new_cut, n), cues)
    == compare(old_cut, new_cut, cues)
}

test "cues follow their footage, and may be unsorted or share a frame" {
  expect cues_after("A B C", "C X A B", [299, 0, 150, 0])
    == [:placed(99), :placed(200), :placed(350), :placed(200)]
}

test "a trim flags just the cues on the frames that it takes" {
  expect cues_after("A B", "A:10-90 B", [9, 10, 89, 90, 99, 100])
    == [:removed, :placed(0), :placed(79), :removed, :removed, :placed(80)]
}

test "a cue isn't passed to the shot that replaces its own" {
  expect cues_after("A B C", "A {each("X", "B:100-200")} C", [100, 199]) == [:removed, :removed]
}

test "a cue that's outside the old cut is named" {
  outside = each(Int.min_value(), -1, 100, Int.max_value())
  expect cues_after("A", "A B", [99, outside]) fails :bad_cue(1)
}

test "a frame keeps as many of its cues as the new cut has room for" (
  a: [SmallClip],
  b: [SmallClip],
) {
  (old_film, new_film) = (play(small_cut(a)), play(small_cut(b)))
  var taken = Set<Int>(), lost = Set<(Text, Int)>()
  for cue, placement in compare(small_cut(a), small_cut(b), every_frame(small_cut(a))).cues {
    match placement {
      :placed(at) => {
        expect new_film[at] == old_film[cue] and not taken.has(at)
        taken.add(at)
      }
      :removed => lost.add(old_film[cue])
    }
  }

  for at, frame in new_film { expect taken.has(at) or not lost.has(frame) }
}

test "if nothing changed, every cue stays where it was" (a: [SmallClip]) {
  cues = every_frame(small_cut(a))
  expect compare(small_cut(a), small_cut(a), cues).cues == cues.map(cue => Placement.placed(cue))
}

test "a new last shot leaves every cue where it was" (a: [SmallClip]) {
  cues = every_frame(small_cut(a))
  expect compare(small_cut(a), small_cut(a) + cut("X"), cues).cues
    == cues.map(cue => Placement.placed(cue))
}

test "apply agrees with the model after each change" (a: [SmallClip], b: [SmallClip]) {
  changes = compare(small_cut(a), small_cut(b), []).changes
  var session = Session(small_cut(a))
  for index, change in changes {
    session.follow(index, change)
    expect play(apply(small_cut(a), changes[..index + 1])) == session.frames()
  }
}

test "apply refuses a list that takes out footage which isn't there" {
  changes = changes_between("A B", "A:10-100")
  expect apply(cut("A C"), changes) fails :bad_change(1)
  expect apply(apply(cut("A B"), changes), changes) fails :bad_change(0)
}

test "apply checks its input" {
  expect apply(cut("A B:9-8"), []) fails :bad_old_clip(1)
  bad = each(insert(0, "B:9-8"), remove(0, "A:9-8"), replace_with(0, "A", "B:9-8"))
  expect apply(cut("A"), [bad]) fails :bad_change(0)
  expect apply(cut("A"), [insert(100, "B:0-{Int.max_value()}")]) fails :too_long
}

test "no change list makes apply panic" (a: [SmallClip], changes: [Change]) {
  _ = apply(small_cut(a), changes) catch problem { expect problem is :bad_change(_) | :too_long }
}
