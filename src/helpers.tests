// Ways to write cuts and changes, to generate cuts, and to play them a frame at a time.

import ./changes { Adjustment, Change, Move, Replacement, ShotPart, Splice }
import ./footage { Clip }

// Reads a clip such as "A:10-40". A name by itself stands for its first 100 frames.
pub fn clip(text: Str) -> Clip {
  (source, rest) = text.cut(':')
  range = rest else return Clip { source, start: 0, end: 100 }
  [start, end] = range.split('-').filter_map(number => number.to_int()) else panic("bad range")
  Clip { source, start, end }
}

pub fn cut(text: Str) -> List<Clip> { text.words().map(word => clip(word)) }

pub fn play(clips: [Clip]) -> List<(Text, Int)> {
  var seen = List<(Text, Int)>()
  for next in clips {
    for number in next.start..next.end { seen.push((next.source, number)) }
  }

  seen
}

// With so little footage, generated clips often repeat, overlap and run into each other.
pub type Source = a | b | c
pub type Few = Int where 0 <= it <= 8
pub data SmallClip { source: Source, start: Few, length: Few }

pub fn small_cut(clips: [SmallClip]) -> List<Clip> {
  clips.map(small => {
    Clip { source: small.source.name, start: small.start, end: small.start + small.length }
  })
}

// Splits every clip after `length` frames, which leaves some parts empty.
pub fn split_after(clips: [Clip], length: Few) -> List<Clip> {
  var parts = List<Clip>()
  for whole in clips {
    middle = min(whole.start + length, whole.end)
    parts.push(Clip { ..whole, end: middle })
    parts.push(Clip { ..whole, start: middle })
  }

  parts
}

pub fn move(from: Int, length: Int, to: Int) -> Change { :move(Move { from, length, to }) }

pub fn trim(at: Int, part: ShotPart, footage: Str) -> Change {
  :trim(Adjustment { at, part, footage: clip(footage) })
}

pub fn extend(at: Int, part: ShotPart, footage: Str) -> Change {
  :extend(Adjustment { at, part, footage: clip(footage) })
}

pub fn remove(at: Int, footage: Str) -> Change { :remove(Splice { at, footage: clip(footage) }) }
pub fn insert(at: Int, footage: Str) -> Change { :insert(Splice { at, footage: clip(footage) }) }

pub fn replace_with(at: Int, removed: Str, added: Str) -> Change {
  :replace(Replacement { at, removed: clip(removed), added: clip(added) })
}
