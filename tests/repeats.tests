// When a cut shows the same footage twice, a cue has to stay with its own use of it.

import /recut { compare }
import /src/cues { Placement }
import /src/footage { Clip }
import /src/helpers {
  Few, changes_between, cues_after, cut, every_frame, insert, move, remove, trim,
}

test "a cue on a removed use isn't passed to the use that's left" {
  expect cues_after("P S Q S R", "P Q S R", [150, 350]) == [:removed, :placed(250)]
  expect cues_after("P S Q S R", "P S Q R", [150, 350]) == [:placed(150), :removed]
  expect cues_after("A A:20-40", "A:20-40", [30, 110]) == [:removed, :placed(10)]
}

test "of two uses in the same place, the one that kept its neighbor is the one that's left" {
  expect cues_after("P X S Y S Q", "P {each("S", "S:0-90")} Q", [250, 450])
    == [:removed, :placed(150)]
}

test "a new copy of a shot is an insertion" {
  expect changes_between("P S Q", "S P S Q") == [insert(0, "S")]
  expect changes_between("S P S Q", "P S Q") == [remove(0, "S")]
}

test "a cue that's trimmed from a shot isn't passed to its flashback" {
  expect cues_after("A B A:20-40 C", "A:0-10 B A:20-45 C", [30, 210]) == [:removed, :placed(120)]
}

test "a shot and its flashback keep their cues when they change places" {
  expect cues_after("A B A:20-40 C", "A:20-40 B A C", [30, 210]) == [:placed(150), :placed(10)]
}

test "a neighbor that moves away doesn't take a repeated shot's cues with it" {
  expect cues_after("P S Q R S T", "S Q R P S T", [150, 450]) == [:placed(50), :placed(450)]
}

test "a repeated shot that moves with one neighbor keeps its cues" {
  expect cues_after("P S Q R S T L:0-900", "P Q T L:0-900 R S", [150, 450])
    == [:removed, :placed(1350)]
  expect cues_after("P S Q R S T L:0-900", "P Q R L:0-900 S T", [150, 450])
    == [:removed, :placed(1250)]
}

test "a shot that takes another's place doesn't get its cues because they share a few frames" {
  expect cues_after("P A:0-55 Q A:50-100 R", "P A:50-95 Q R", [152, 257])
    == [:removed, :placed(102)]
}

test "a neighbor that was trimmed still says which use is which" {
  expect cues_after("Q S", "Q:10-100 S S", [150]) == [:placed(140)]
}

test "the neighbor that's kept may be the one before, or the end of the cut" {
  expect cues_after("P S X S Y Q", "P S Q", [150, 350]) == [:placed(150), :removed]
  expect cues_after("X S S", "Y S", [150, 250]) == [:removed, :placed(150)]
}

test "a shot that's known by its marks keeps its cues when it takes another use's place" {
  expect cues_after("P Q S P:0-90", "S P", [50, 350]) == [:placed(150), :removed]
}

test "uses keep their marks if one move explains the recut" {
  (old_cut, new_cut) = ("P S S:0-90 Q", "P S:0-90 S Q")
  expect changes_between(old_cut, new_cut) == [move(200, 90, 100)]
  expect cues_after(old_cut, new_cut, [150, 250]) == [:placed(240), :placed(150)]
}

test "matching marks are ignored if the shots' places account for both" {
  (old_cut, new_cut) = ("P S Q S:0-90 R", "P S:0-90 Q R")
  expect changes_between(old_cut, new_cut) == [trim(190, :tail, "S:90-100"), remove(290, "S:0-90")]
  expect cues_after(old_cut, new_cut, [150, 350]) == [:placed(150), :removed]
}

test "frames that pass from a dropped shot to its flashback take their cues with them" {
  expect cues_after("A B A:20-40 C", "B A:10-50 C", [15, 210, 5, 30])
    == [:placed(105), :placed(120), :removed, :removed]
}

test "a use that's trimmed to another's old marks doesn't take its cues" {
  (old_cut, new_cut) = ("P S Q S:0-90 R", "P S:0-90 Q S:0-80 R")
  expect cues_after(old_cut, new_cut, [150, 350]) == [:placed(150), :placed(340)]
  expect changes_between(old_cut, new_cut)
    == [trim(190, :tail, "S:90-100"), trim(370, :tail, "S:80-90")]
}

test "a dropped scene's cue is flagged, though another scene's shot is trimmed to its marks" {
  expect cues_after("P S Q R S:0-90 T", "P S:0-90 Q", [150, 450]) == [:placed(150), :removed]
}

test "a cutaway that comes or goes doesn't make one use pass for another" {
  expect cues_after("P S:0-40 X S:40-100 Q S R", "P S Q S:0-90 R", [110, 410])
    == [:placed(110), :placed(310)]
  expect cues_after("P S Q S:0-40 R", "P S:0-40 X S:40-100 Q R", [110, 310])
    == [:placed(110), :removed]
}

test "a use that keeps its marks and a neighbor isn't taken for a trim of the one it displaces" {
  old_cut = "P S Q L:0-900 R S:20-40 T"
  expect cues_after(old_cut, "P S:20-40 T Q L:0-900 R", [130, 1310]) == [:removed, :placed(110)]
  expect cues_after(old_cut, "P R S:20-40 Q L:0-900 T", [130, 1310]) == [:removed, :placed(210)]
}

test "a use that moves with one neighbor keeps its cues, though another shares more frames" {
  old_cut = "P S Q R S:0-80 T L:0-900"
  expect cues_after(old_cut, "P Q T L:0-900 R S:0-90", [150, 450]) == [:removed, :placed(1350)]
  expect cues_after(old_cut, "P Q R L:0-900 S:0-90 T", [150, 450]) == [:removed, :placed(1250)]
}

test "a shot that's slipped in its place keeps its cues, though another shares more frames" {
  expect cues_after("P S Q S:20-140 R", "P S:30-130 Q R", [150, 330]) == [:placed(120), :removed]
}

test "a cue stays with a whole copy of its shot, and not with a piece of one" {
  expect cues_after("S", "S:0-50 S S S:50-100", [25]) == [:placed(75)]
}

test "a long freeze frame moves as one" {
  freeze = "F:7-8 ".repeat(10_000)
  old_cut = cut("A:0-20000 X {freeze} B:0-20000")
  new_cut = cut("A:0-20000 B:0-20000 Y {freeze} Z")
  expect compare(old_cut, new_cut, []).changes.count(change => change is :move(_)) == 1
}

test "a long loop moves as one, though each pass is trimmed" {
  (passes, trimmed) = ("F:0-3 ".repeat(100), "F:0-2 ".repeat(100))
  (old_cut, new_cut) = ("P {passes} Q:0-900 R", "P Q:0-900 X {trimmed} Y R")
  expect cues_after(old_cut, new_cut, [100, 102, 398]) == [:placed(1100), :removed, :placed(1299)]
}

test "a loop is read alike with 32 passes and with 33" {
  (count, length, late_cue, late_at) = each((32, 96, 194, 1163), (33, 99, 197, 1165))
  (passes, trimmed) = ("F:0-3 ".repeat(count), "F:0-2 ".repeat(count))
  (old_cut, new_cut) = ("P {passes} Q:0-900 R", "P Q:0-900 X {trimmed} Y R")
  expect changes_between(old_cut, new_cut).filter(change => change is :move(_))
    == [move(100, length, 1000)]
  expect cues_after(old_cut, new_cut, [100, 102, late_cue])
    == [:placed(1100), :removed, :placed(late_at)]
}

// What an editor does to a scene that has a shot of its own on each side of the same stock shot.
data SceneEdit { order: Few, stock: StockEdit }
type StockEdit = drop_scene | drop_shot | trim(Few, Few) | cut_away(Few)

const stock_length = 30

fn stock_ranges(stock: StockEdit) -> List<(Int, Int)> {
  match stock {
    :drop_scene | :drop_shot => []
    :trim(head, tail) => [(head, stock_length - tail)]
    :cut_away(lost) => [(0, 10 - lost), (10, 20 - lost), (20, stock_length)]
  }
}

fn one_frame(source: Str) -> Clip { Clip { source, start: 0, end: 1 } }

test "cues end up where the editor really put their shots" (edits: [SceneEdit]) {
  var old_cut = List<Clip>(), cues = List<Int>()
  for scene in 0..edits.size {
    stock = Clip { source: "stock", start: 0, end: stock_length }
    old_cut.extend([one_frame("open {scene}"), stock, one_frame("close {scene}")])
    for frame in 0..stock_length { cues.push(scene * (stock_length + 2) + 1 + frame) }
  }

  // The new cut is built from single frames, so its size is also its length.
  var new_cut = List<Clip>(), expected = List.filled(cues.size, Placement.removed)
  for scene in List.filled_by(edits.size, index => index).sorted_by(index => edits[index].order) {
    if edits[scene].stock is :drop_scene { continue }
    new_cut.push(one_frame("open {scene}"))
    for index, (start, end) in stock_ranges(edits[scene].stock) {
      if index > 0 { new_cut.push(one_frame("cutaway")) }
      for frame in start..end {
        expected[scene * stock_length + frame] = :placed(new_cut.size)
        new_cut.push(Clip { source: "stock", start: frame, end: frame + 1 })
      }
    }

    new_cut.push(one_frame("close {scene}"))
  }

  expect compare(old_cut, new_cut, cues).cues == expected
}

// A scene in a long cut and in a short one. The stock shot's marks are drawn from so few that one
// scene's often become what another's were.
data Scene { order: Few, start: UpToTwo, end: UpToTwo, long_has_cutaway: Bool, short: Shortening }
type UpToTwo = Int where 0 <= it <= 2
type Shortening = drop_scene | drop_shot | trim(UpToTwo, UpToTwo) | cut_away

const earliest_end = 7

// A frame, and the scene that it's in.
data SceneFrame { scene: Int, frame: Clip }

fn play_scene(scene: Int, start: Int, end: Int, has_cutaway: Bool) -> List<SceneFrame> {
  var frames = List.filled(1, one_frame("open {scene}"))
  for number in start..end {
    if has_cutaway and number == earliest_end { frames.push(one_frame("cutaway {scene}")) }
    frames.push(Clip { source: "stock", start: number, end: number + 1 })
  }

  frames.push(one_frame("close {scene}"))
  frames.map(frame => SceneFrame { scene, frame })
}

fn expect_cues_to_keep_their_scenes(old_film: [SceneFrame], new_film: [SceneFrame]) {
  (old_cut, new_cut) = (old_film.map(shown => shown.frame), new_film.map(shown => shown.frame))
  for cue, placement in compare(old_cut, new_cut, every_frame(old_cut)).cues {
    own_frame = new_film.find(old_film[cue])
    expect placement == if own_frame is some(at) { :placed(at) } else { :removed }
  }
}

test "whatever their marks, uses that only lose frames, or only gain them, keep their cues" (
  scenes: [Scene],
) {
  var long = List<SceneFrame>(), short = List<SceneFrame>()
  for index, scene in scenes {
    (start, end) = (scene.start, earliest_end + scene.end)
    long.append(play_scene(index, start, end, scene.long_has_cutaway))
    short.append(match scene.short {
      :drop_scene => []
      :drop_shot => play_scene(index, start, start, false)
      :trim(head, tail) => play_scene(index, start + head, end - tail, false)
      :cut_away => play_scene(index, start, end, true)
    })
  }

  short.sort_by(shown => scenes[shown.scene].order)
  expect_cues_to_keep_their_scenes(long, short)
  expect_cues_to_keep_their_scenes(short, long)
}

// README.md gives each of these as a limit, with these ways round it.
test "a trim and a slip read as a swap, unless they're compared one at a time" {
  (old_cut, trimmed, new_cut) = ("P S Q S:0-90 R", "P S:0-90 Q S:0-90 R", "P S:0-90 Q S:5-100 R")
  expect cues_after(old_cut, new_cut, [150, 350]) == [:placed(335), :placed(150)]
  expect cues_after(old_cut, trimmed, [150, 350]) == [:placed(150), :placed(340)]
  expect cues_after(trimmed, new_cut, [150, 340]) == [:placed(150), :placed(335)]
}

test "a teaser takes the cues of a shot that's also trimmed, unless it's compared first" {
  (old_cut, copied, new_cut) = ("P A B C Q", "A B C P A B C Q", "A B C P A:0-99 B C Q")
  expect cues_after(old_cut, new_cut, [150, 250, 350]) == [:placed(50), :placed(549), :placed(649)]
  expect cues_after(old_cut, copied, [150]) == [:placed(450)]
  expect cues_after(copied, new_cut, [450]) == [:placed(450)]
}

test "a cue on a frame that's then frozen goes to the end of the hold, unless that has a name" {
  hold = "A:39-40 ".repeat(48)
  expect cues_after("A", "A:0-40 {hold} A:40-100", [39]) == [:placed(87)]
  expect cues_after("A", "A:0-40 hold:0-48 A:40-100", [39]) == [:placed(39)]
}
