// Carries out a change list.

import ./changes {
  Adjustment, Change, Move, Replacement, Splice, added_length, after_change, after_changes,
  is_first_misfit, put_in, taken_out,
}
import ./footage {
  Clip, Frame, are_shots, frames, frames_decide_shots, frames_of, lengths_count_frames, max_length,
  shots,
}

// A cut of the greatest length, and as many frames again that changes have put in.
const max_bench_length = 2 * max_length

pub data DoesNotFit { index: Size }

// Makes each change in turn, and returns the shots of the cut that results.
pub fn make_changes(cut: [Clip], changes: [Change]) -> List<Clip> {
  proved require frames(cut).size <= max_length, added_length(changes) <= max_length
  proved require every change in changes { change.is_measurable() }
  claim if succeeds { after_changes(frames(cut), changes) == frames(result) }
  claim if succeeds { are_shots(result) }
  claim if fails { after_changes(frames(cut), changes) is none }
  claim if fails misfit { is_first_misfit(frames(cut), changes, misfit.index) }

  var bench = Bench { behind: [], ahead: [], position: 0 }
  bench.lay(shots(cut))
  for index, change in changes {
    invariant after_changes(frames(cut), changes[..index]) == bench.film()
    invariant bench.film().size <= frames(cut).size + added_length(changes[..index])

    prove added_length(changes)
      == added_length(changes[..index]) + change.added_length() + added_length(changes[index + 1..])
    if not bench.make(change) {
      proof misfit_is_final(frames(cut), changes, index + 1)
      fail DoesNotFit { index }
    }
  }

  shots(bench.behind + bench.ahead.reversed())
}

// A cut on two reels, as on a film editing bench. It's cut and spliced where the reels meet, so a
// list that runs from head to tail takes one pass.
type Bench {
  behind: List<Clip>,
  // In reverse, so that the next clip to play is the last.
  ahead: List<Clip>,
  position: Int,
}
  claim @position == frames(@behind).size
  claim have_frames(@behind) and have_frames(@ahead)
  claim @film().size <= max_bench_length

spec fn have_frames(clips: [Clip]) -> Bool {
  every clip in clips { 0 < clip.end - clip.start <= max_bench_length }
}

spec fn Bench.film(self) -> [Frame] { frames(@behind) + frames(@ahead.reversed()) }

// This and the next three methods return false if what they're asked doesn't fit the cut.
fn Bench.make(edit self, change: Change) -> Bool {
  proved require change.is_measurable(), @film().size + change.added_length() <= max_bench_length
  claim if result { @film().size <= old @film().size + change.added_length() }
  claim after_change(old @film(), change) == if result { some(@film()) } else { none }

  match change {
    :move(Move { from, length, to }) => {
      if not @wind_to(from) { return false }
      lifted = @lift(length) else return false
      if not @wind_to(to) { return false }
      @lay(lifted)
      true
    }
    :trim(Adjustment { at, footage, .. }) | :remove(Splice { at, footage }) =>
      @take_out(at, footage)
    :extend(Adjustment { at, footage, .. }) | :insert(Splice { at, footage }) =>
      @splice_in(at, footage)
    :replace(Replacement { at, removed, added }) => @take_out(at, removed) and @splice_in(at, added)
  }
}

fn Bench.take_out(edit self, at: Int, footage: Clip) -> Bool {
  proved require footage.end - footage.start <= Int.max_value()
  claim taken_out(old @film(), at, frames_of(footage)) == if result { some(@film()) } else { none }

  if not @wind_to(at) { return false }
  expected = shots([footage])
  if expected.is_empty() { return true }
  found = shots(@lift(footage.length()) else return false)
  prove if frames(found) == frames(expected) { found == expected } by {
    frames_decide_shots(found, expected)
  }

  found == expected
}

fn Bench.splice_in(edit self, at: Int, footage: Clip) -> Bool {
  proved require @film().size + frames_of(footage).size <= max_bench_length
  claim put_in(old @film(), at, frames_of(footage)) == if result { some(@film()) } else { none }

  if not @wind_to(at) { return false }
  @lay(shots([footage]))
  true
}

fn Bench.wind_to(edit self, at: Int) -> Bool {
  claim result == (0 <= at <= old @film().size)
  claim if result { @position == at and @film() == old @film() }

  if at < 0 { return false }
  while @position > at {
    invariant @position == frames(@behind).size and @film() == old @film()
    invariant have_frames(@behind) and have_frames(@ahead)

    clip = @behind.pop() else panic("the position counts the frames that are behind it")
    @position -= clip.length()
    @ahead.push(clip)
  }

  spec to_come = frames(@ahead.reversed())
  passed = @lift(at - @position) else return false
  prove @film().size + frames(passed).size == frames(@behind).size + to_come.size
  @lay(passed)
  true
}

// Takes out the next `length` frames, or returns none if there aren't that many.
fn Bench.lift(edit self, length: Int) -> List<Clip>? {
  spec to_come = frames((old @ahead).reversed())

  claim @behind == old @behind
  claim (result is not none) == (0 <= length <= to_come.size)
  claim if result is some(clips) {
    have_frames(clips)
      and frames(clips).size == length
      and frames(clips) + frames(@ahead.reversed()) == to_come
  }

  if length < 0 { return none }
  var lifted = List<Clip>(), wanted = length
  while wanted > 0 {
    invariant frames(lifted) + frames(@ahead.reversed()) == to_come
    invariant wanted >= 0 and frames(lifted).size + wanted == length
    invariant have_frames(lifted) and have_frames(@ahead)

    var clip = try @ahead.pop()
    if clip.length() > wanted {
      @ahead.push(Clip { ..clip, start: clip.start + wanted })
      clip.end = clip.start + wanted
    }

    wanted -= clip.length()
    lifted.push(clip)
  }

  lifted
}

// Splices clips in where the reels meet, and winds past them.
fn Bench.lay(edit self, take clips: List<Clip>) {
  proved require every clip in clips { clip.start < clip.end }
  proved require @film().size + frames(clips).size <= max_bench_length
  claim frames(@behind) == frames(old @behind) + frames(old clips) and @ahead == old @ahead

  proof lengths_count_frames(clips)
  @position += clips.sum(clip => clip.end - clip.start)
  @behind.append(clips)
}

proof fn misfit_is_final(film: [Frame], changes: [Change], count: Int) {
  require 0 <= count <= changes.size, after_changes(film, changes[..count]) is none
  claim after_changes(film, changes) is none
}
