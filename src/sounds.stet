// Carries the mixer's sounds, which may run across cuts, into the new cut.

import ./gaps { Additions, Gap }
import ./parts { SoundPart, parts_within }

// A range of the old cut, from `start` up to, but not including, `end`.
pub data Sound { start: Int, end: Int }

pub data CarriedSound {
  // In the sound's own order, and each as long as possible.
  parts: List<SoundPart>,
  // The ranges of the new cut that have to be filled, from head to tail.
  gaps: List<Gap>,
}

pub fn Sound.is_valid(self, old_length: Int) -> Bool { 0 <= @start < @end <= old_length }

// `cut_parts` are the parts of the whole old cut.
pub fn carry(sound: Sound, cut_parts: [SoundPart], additions: Additions) -> CarriedSound {
  parts = parts_within(cut_parts, sound.start, sound.end)
  CarriedSound { parts, gaps: additions.gaps(sound.start, sound.end) }
}
