// Carries the mixer's sounds, which may run across cuts, into the new cut.

import ./parts { SoundPart, parts_within }

// A range of the old cut, from `start` up to, but not including, `end`.
pub data Sound { start: Int, end: Int }

pub data CarriedSound {
  // In the sound's own order, and each as long as possible.
  parts: List<SoundPart>,
}

pub fn Sound.is_valid(self, old_length: Int) -> Bool { 0 <= @start < @end <= old_length }

// `cut_parts` are the parts of the whole old cut.
pub fn carry(sound: Sound, cut_parts: [SoundPart]) -> CarriedSound {
  CarriedSound { parts: parts_within(cut_parts, sound.start, sound.end) }
}
