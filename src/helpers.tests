// Ways to write cuts and changes, to compare and generate cuts, and to play them a frame at a time.

import random
import /recut { compare }
import ./changes { Adjustment, Change, Move, Replacement, ShotPart, Splice }
import ./cues { Placement }
import ./footage { Clip }
import ./matching/uses { Use }

// Reads a clip such as "A:10-40". A name by itself stands for its first 100 frames.
pub fn clip(text: Str) -> Clip {
  (source, rest) = text.cut(':')
  range = rest else return Clip { source, start: 0, end: 100 }
  [start, end] = range.split('-').filter_map(number => number.to_int()) else panic("bad range")
  Clip { source, start, end }
}

pub fn cut(text: Str) -> List<Clip> { text.words().map(word => clip(word)) }

pub fn changes_between(old_cut: Str, new_cut: Str) -> List<Change> {
  compare(cut(old_cut), cut(new_cut), []).changes
}

pub fn cues_after(old_cut: Str, new_cut: Str, cues: [Int]) -> List<Placement> {
  compare(cut(old_cut), cut(new_cut), cues).cues
}

// Returns a use of one frame for each label, such as each letter of a text.
pub fn row(labels: [u8]) -> List<Use> {
  List.filled_by(labels.size, at => Use { label: labels[at], at, length: 1 })
}

pub fn play(clips: [Clip]) -> List<(Text, Int)> {
  var seen = List<(Text, Int)>()
  for next in clips {
    for number in next.start..next.end { seen.push((next.source, number)) }
  }

  seen
}

pub fn every_frame(clips: [Clip]) -> List<Int> { List.filled_by(play(clips).size, at => at) }

// With so little footage, generated clips often repeat, overlap and run into each other.
pub type Source = a | b | c
pub type Few = Int where 0 <= it <= 8
pub data SmallClip { source: Source, start: Few, length: Few }

pub fn small_cut(clips: [SmallClip]) -> List<Clip> {
  clips.map(small => {
    Clip { source: small.source.name, start: small.start, end: small.start + small.length }
  })
}

// Two unrelated cuts, and a seed for cuts that are related as an editor's versions are.
pub data Recut { a: List<SmallClip>, b: List<SmallClip>, seed: u64 }

// Returns pairs of an old cut and a new one. Those with few sources repeat their footage often.
pub fn Recut.pairs(self) -> List<(List<Clip>, List<Clip>)> {
  var rng = random.new(@seed), pairs = List.filled(1, (small_cut(@a), small_cut(@b)))
  for sources in [1, 3, 10, 1000] {
    old_cut = List.filled_by(rng.below(13), _ => any_clip(edit rng, sources))
    var new_cut = copy old_cut
    for _ in 0..=rng.below(8) { make_any_edit(edit new_cut, edit rng, sources) }
    pairs.push((old_cut, new_cut))
  }

  pairs
}

fn any_clip(edit rng: random.Rng, sources: Int) -> Clip {
  start = rng.below(9)
  Clip { source: "{rng.below(sources)}", start, end: start + 1 + rng.below(8) }
}

fn make_any_edit(edit clips: List<Clip>, edit rng: random.Rng, sources: Int) {
  at = rng.below(clips.size + 1)
  other = any_clip(edit rng, sources)
  if at == clips.size {
    clips.insert(rng.below(clips.size + 1), other)
    return
  }

  shot = copy clips[at]
  inside = shot.start + rng.below(shot.end - shot.start + 1)
  match rng.below(8) {
    0 => _ = clips.remove(at)
    1 => clips[at] = other
    2 => clips[at].start = rng.below(shot.end + 1)
    3 => clips[at].end = shot.start + rng.below(10)
    4 => clips.insert(rng.below(clips.size + 1), shot)
    5 => {
      // The shot is split, and may lose its middle or gain a cutaway.
      clips[at].end = inside
      clips.insert(at + 1, Clip { ..shot, start: min(inside + rng.below(3), shot.end) })
      if rng.below(2) == 0 { clips.insert(at + 1, other) }
    }
    else => {
      end = min(at + 1 + rng.below(3), clips.size)
      rest = clips[..at] + clips[end..]
      to = rng.below(rest.size + 1)
      clips = rest[..to] + clips[at..end] + rest[to..]
    }
  }
}

// Splits every clip after `length` frames, which leaves some parts empty.
pub fn split_after(clips: [Clip], length: Few) -> List<Clip> {
  var parts = List<Clip>()
  for whole in clips {
    middle = min(whole.start + length, whole.end)
    parts.push(Clip { ..whole, end: middle })
    parts.push(Clip { ..whole, start: middle })
  }

  parts
}

pub fn move(from: Int, length: Int, to: Int) -> Change { :move(Move { from, length, to }) }

pub fn trim(at: Int, part: ShotPart, footage: Str) -> Change {
  :trim(Adjustment { at, part, footage: clip(footage) })
}

pub fn extend(at: Int, part: ShotPart, footage: Str) -> Change {
  :extend(Adjustment { at, part, footage: clip(footage) })
}

pub fn remove(at: Int, footage: Str) -> Change { :remove(Splice { at, footage: clip(footage) }) }
pub fn insert(at: Int, footage: Str) -> Change { :insert(Splice { at, footage: clip(footage) }) }

pub fn replace_with(at: Int, removed: Str, added: Str) -> Change {
  :replace(Replacement { at, removed: clip(removed), added: clip(added) })
}
