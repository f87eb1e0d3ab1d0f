// Carries the mixer's sounds, which may run across cuts, into the new cut.

import ./gaps { Additions, Gap }
import ./parts { SoundPart, fate_of_frame, parts_within }

// A range of the old cut, from `start` up to, but not including, `end`. With a sync point, which is
// a position in that range, the sound is kept whole. Without one, it's cut to picture.
pub data Sound { start: Int, end: Int, sync_point: Int? = none }

pub data CarriedSound {
  verdict: Verdict,
  // In the sound's own order, and each as long as possible.
  parts: List<SoundPart>,
  // If it's cut to picture, the ranges of the new cut that have to be filled, from head to tail.
  gaps: List<Gap>,
  // If it's kept whole, where it goes.
  whole: WholeFate?,
}

// A sound gets the first of these that fits.
pub type Verdict =
  // All its frames are lost, or its sync point is.
  | lost
  // It has several parts, or a gap.
  | needs_work
  // Its position changed.
  | slid
  | untouched

pub type WholeFate =
  | placed(PlacedWhole)
  // The change at this index takes out the sync point's frame.
  | lost(Size)

// `start` is a position in the new cut, and may be negative. The overhangs count the frames of the
// sound that are before that cut's head, and after its tail.
pub data PlacedWhole { start: Int, head_overhang: Int, tail_overhang: Int }

pub fn Sound.is_valid(self, old_length: Int) -> Bool {
  0 <= @start < @end <= old_length and @start <= (@sync_point else @start) < @end
}

// `cut_parts` are the parts of the whole old cut.
pub fn carry(
  sound: Sound,
  cut_parts: [SoundPart],
  additions: Additions,
  new_length: Int,
) -> CarriedSound {
  parts = parts_within(cut_parts, sound.start, sound.end)
  sync_point = sound.sync_point else {
    gaps = additions.gaps(sound.start, sound.end)
    return CarriedSound { verdict: judge(sound, parts, gaps), parts, gaps, whole: none }
  }

  match fate_of_frame(parts, sync_point) {
    :lost(change) => CarriedSound { verdict: :lost, parts, gaps: [], whole: :lost(change) }
    :placed(at) => {
      shift = at - sync_point
      CarriedSound {
        verdict: judge(sound, parts, []),
        parts: parts.map(part => with_drift(part, shift)),
        gaps: [],
        whole: :placed(place_whole(sound, shift, new_length)),
      }
    }
  }
}

// Returns the verdict on a sound that hasn't lost a sync point.
fn judge(sound: Sound, parts: [SoundPart], gaps: [Gap]) -> Verdict {
  if parts.all(part => part.fate is :lost(_)) { return :lost }
  if parts.size > 1 or not gaps.is_empty() { return :needs_work }
  if parts[0].fate == :placed(sound.start) { :untouched } else { :slid }
}

// `shift` is how many frames later the music starts than it did.
fn place_whole(sound: Sound, shift: Int, new_length: Int) -> PlacedWhole {
  (start, end) = (sound.start + shift, sound.end + shift)
  PlacedWhole { start, head_overhang: max(-start, 0), tail_overhang: max(end - new_length, 0) }
}

fn with_drift(part: SoundPart, shift: Int) -> SoundPart {
  :placed(at) = part.fate else return part
  SoundPart { ..part, drift: at - (part.start + shift) }
}
