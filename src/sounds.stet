// Carries the mixer's sounds, which may run across cuts, into the new cut.

import ./carrying { carried, is_taken_by }
import ./changes { Change }
import ./findings { Findings, find_changes }
import ./footage { Clip, are_shots, frames, max_length, running_length }
import ./gaps { Additions, Gap, are_gaps }
import ./parts { SoundPart, are_parts, fate_of_frame, have_no_drift, parts_of_cut, parts_within }
import ./picture { Picture }

// A range of the old cut, from `start` up to, but not including, `end`. With a sync point, which is
// a position in that range, the sound is kept whole. Without one, it's cut to picture.
pub data Sound { start: Int, end: Int, sync_point: Int? = none }

pub data SoundSheet {
  // The list that `compare` gives for the same cuts. The sounds' answers have indexes into it.
  changes: List<Change>,
  // What became of each sound, in the order that they were given.
  sounds: List<CarriedSound>,
}

pub data CarriedSound {
  verdict: Verdict,
  // In the sound's own order, and each as long as possible.
  parts: List<SoundPart>,
  // If it's cut to picture, the ranges of the new cut that have to be filled, from head to tail.
  gaps: List<Gap>,
  // If it's kept whole, where it goes.
  whole: WholeFate?,
}

// A sound gets the first of these that fits.
pub type Verdict =
  // All its frames are lost, or its sync point is.
  | lost
  // It has several parts, or a gap.
  | needs_work
  // Its position changed.
  | slid
  | untouched

pub type WholeFate =
  | placed(PlacedWhole)
  // The change at this index takes out the sync point's frame.
  | lost(Size)

// `start` is a position in the new cut, and may be negative. The overhangs count the frames of the
// sound that are before that cut's head, and after its tail.
pub data PlacedWhole { start: Int, head_overhang: Int, tail_overhang: Int }

pub fn Sound.is_valid(self, old_length: Int) -> Bool {
  0 <= @start < @end <= old_length and @start <= (@sync_point else @start) < @end
}

pub spec fn is_acceptable_sound(sound: Sound, old_length: Int) -> Bool {
  0 <= sound.start < sound.end <= old_length
    and (if sound.sync_point is some(at) { sound.start <= at < sound.end } else { true })
}

// The answer is what the rules give for this sound.
pub spec fn CarriedSound.is_answer(self, sound: Sound, picture: Picture) -> Bool {
  are_parts(@parts, sound.start, sound.end, picture)
    and @has_right_verdict(sound)
    and match sound.sync_point {
      none => are_gaps(@gaps, sound.start, sound.end, picture)
        and @whole is none
        and have_no_drift(@parts)
      some(sync_point) => @gaps.is_empty() and @is_kept_whole(sound, sync_point, picture)
    }
}

pub spec fn CarriedSound.is_kept_whole(
  self,
  sound: Sound,
  sync_point: Int,
  picture: Picture,
) -> Bool {
  match @whole {
    none => false
    some(:lost(change)) =>
      is_taken_by(sync_point, picture.changes, change) and have_no_drift(@parts)
    some(:placed(whole)) => carried(sync_point, picture.changes)
        == whole.start + sync_point - sound.start
      and whole.head_overhang == max(0 - whole.start, 0)
      and whole.tail_overhang
        == max(whole.start + sound.end - sound.start - picture.new_length(), 0)
      and every part in @parts {
        has_right_drift(part, whole.start + part.start - sound.start)
      }
  }
}

pub spec fn has_right_drift(part: SoundPart, heard_at: Int) -> Bool {
  if part.fate is :placed(seen_at) {
    part.drift is some(drift) and heard_at + drift == seen_at
  } else {
    part.drift is none
  }
}

pub spec fn CarriedSound.has_right_verdict(self, sound: Sound) -> Bool {
  is_lost = @whole is some(:lost(_)) or every part in @parts { part.fate is :lost(_) }
  needs_work = @parts.size > 1 or @gaps.size > 0
  has_slid = any part in @parts { part.fate is :placed(at) and at != sound.start }
  match @verdict {
    :lost => is_lost
    :needs_work => not is_lost and needs_work
    :slid => not is_lost and not needs_work and has_slid
    :untouched => not is_lost and not needs_work and not has_slid
  }
}

// The cuts have been checked and joined into shots. The old one is divided into parts, and the
// added frames are found, just once for all the sounds.
pub fn carry_across_shots(old_shots: [Clip], new_shots: [Clip], sounds: [Sound]) -> SoundSheet {
  spec old_length = frames(old_shots).size

  proved require are_shots(old_shots), are_shots(new_shots)
  proved require old_length <= max_length, frames(new_shots).size <= max_length
  proved require every sound in sounds { is_acceptable_sound(sound, old_length) }
  claim result.changes == find_changes(old_shots, new_shots).changes
  claim every at in 0..old_length {
    if carried(at, result.changes) is some(now) {
      frames(new_shots).get(now) == frames(old_shots)[at]
    }
  }

  claim result.sounds.size == sounds.size
  claim every index, sound in sounds {
    result.sounds[index].is_answer(sound, Picture(old_shots, new_shots, result.changes))
  }

  Findings { matches, changes, losses, .. } = find_changes(old_shots, new_shots)
  picture: ProofOnly<Picture> = proof_only(Picture(old_shots, new_shots, changes))
  parts = parts_of_cut(matches, losses, picture)
  additions = Additions(new_shots, matches, picture)
  new_length = Int(running_length(new_shots))
  SoundSheet {
    changes,
    sounds: sounds.map(sound => carry(sound, parts, additions, new_length, picture)),
  }
}

// `cut_parts` are the parts of the whole old cut.
fn carry(
  sound: Sound,
  cut_parts: [SoundPart],
  additions: Additions,
  new_length: Int,
  picture: ProofOnly<Picture>,
) -> CarriedSound {
  proved require picture.is_bounded(), new_length == picture.new_length()
  proved require 0 <= sound.start < sound.end <= picture.old_length
  proved require if sound.sync_point is some(at) { sound.start <= at < sound.end }
  proved require are_parts(cut_parts, 0, picture.old_length, picture), have_no_drift(cut_parts)
  proved require additions.is_of(picture)
  claim result.is_answer(sound, picture)

  parts = parts_within(cut_parts, sound.start, sound.end, picture)
  sync_point = sound.sync_point else {
    gaps = additions.gaps(sound.start, sound.end, picture)
    return CarriedSound { verdict: judge(sound, parts, gaps), parts, gaps, whole: none }
  }

  match fate_of_frame(parts, sync_point, picture) {
    :lost(change) => CarriedSound { verdict: :lost, parts, gaps: [], whole: :lost(change) }
    :placed(at) => {
      shift = at - sync_point
      CarriedSound {
        verdict: judge(sound, parts, []),
        parts: with_drifts(parts, shift, proof_only(sound), picture),
        gaps: [],
        whole: :placed(place_whole(sound, shift, new_length)),
      }
    }
  }
}

// Returns the verdict on a sound that hasn't lost a sync point.
fn judge(sound: Sound, parts: [SoundPart], gaps: [Gap]) -> Verdict {
  if parts.all(part => part.fate is :lost(_)) { return :lost }
  if parts.size > 1 or not gaps.is_empty() { return :needs_work }
  if parts[0].fate == :placed(sound.start) { :untouched } else { :slid }
}

// `shift` is how many frames later the music starts than it did.
fn place_whole(sound: Sound, shift: Int, new_length: Int) -> PlacedWhole {
  proved require 0 <= sound.start < sound.end <= max_length,
    0 <= new_length <= max_length,
    -max_length <= shift <= max_length

  (start, end) = (sound.start + shift, sound.end + shift)
  PlacedWhole { start, head_overhang: max(-start, 0), tail_overhang: max(end - new_length, 0) }
}

fn with_drifts(
  parts: [SoundPart],
  shift: Int,
  sound: ProofOnly<Sound>,
  picture: ProofOnly<Picture>,
) -> List<SoundPart> {
  proved require picture.is_bounded(),
    0 <= sound.start,
    sound.end <= max_length,
    -max_length <= shift <= max_length
  proved require are_parts(parts, sound.start, sound.end, picture), have_no_drift(parts)
  claim are_parts(result, sound.start, sound.end, picture)
  claim every part in result { has_right_drift(part, part.start + shift) }
  claim result.size == parts.size, every i, part in parts { result[i].fate == part.fate }

  parts.map(part => {
    :placed(at) = part.fate else return part
    SoundPart { ..part, drift: at - (part.start + shift) }
  })
}
