// `carry_sounds`, and what's promised about sounds.

part of recut

// Says what becomes of each sound when the old cut is changed into the new one.
export fn carry_sounds(old_cut: [Clip], new_cut: [Clip], sounds: [Sound]) -> SoundSheet
    fails Problem {
  spec old_film = frames(old_cut)
  spec new_film = frames(new_cut)

  claim terminates
  claim succeeds
    == (is_acceptable(old_cut)
      and is_acceptable(new_cut)
      and every sound in sounds { is_acceptable_sound(sound, old_film.size) })

  // A refusal names something that really is wrong. It's a sound only if nothing before it is.
  claim if fails problem {
    match problem {
      :bad_old_clip(index) => has_bad_clip_at(old_cut, index)
      :bad_new_clip(index) => has_bad_clip_at(new_cut, index)
      :too_long => max(old_film.size, new_film.size) > 1 << 56
      :bad_sound(index) => is_acceptable(old_cut)
        and is_acceptable(new_cut)
        and index < sounds.size
        and not is_acceptable_sound(sounds[index], old_film.size)
        and every sound in sounds[..index] { is_acceptable_sound(sound, old_film.size) }
      :bad_cue(_) | :bad_change(_) | :bad_reach => false
    }
  }

  // Every sound is answered, with the parts, gaps, place and verdict that the list gives it.
  claim if succeeds { result.sounds.size == sounds.size }
  claim if succeeds {
    every index, sound in sounds {
      result.sounds[index].is_answer(sound, Picture(old_cut, shots(new_cut), result.changes))
    }
  }

  // The whole answer depends on the shots alone, and not on the clips that they're given as.
  claim if succeeds {
    result == carry_across_shots(shots(old_cut), shots(new_cut), sounds)
  }

  old_length = check_cuts(old_cut, new_cut)
  if sounds.find_where(sound => not sound.is_valid(old_length)) is some(index) {
    fail :bad_sound(index)
  }

  carry_across_shots(shots(old_cut), shots(new_cut), sounds)
}

// The sounds' answers refer to the list that `compare` gives. Each frame of a sound is in a part
// that places or loses it just as a cue on that frame would be.
pub proof fn sounds_go_where_cues_do(
  old_cut: [Clip],
  new_cut: [Clip],
  sounds: [Sound],
  cues: [Int],
) {
  claim if carry_sounds(old_cut, new_cut, sounds) returns sheet
      and compare(old_cut, new_cut, cues) returns answer {
    sheet.changes == answer.changes and every index, sound in sounds {
      every i, cue in cues {
        if sound.start <= cue < sound.end {
          sends_frame_to(sheet.sounds[index].parts, cue, answer.cues[i].position())
        }
      }
    }
  }

  if carry_sounds(old_cut, new_cut, sounds) returns sheet
      and compare(old_cut, new_cut, cues) returns answer {
    picture = Picture(old_cut, shots(new_cut), sheet.changes)

    prove sheet.changes == answer.changes
    prove every index, sound in sounds {
      every at in sound.start..sound.end {
        sends_frame_to(sheet.sounds[index].parts, at, carried(at, sheet.changes))
      }
    } by {
      parts_follow_the_changes(sheet.sounds[index].parts, sound.start, sound.end, picture, at)
    }
  }
}

// No gap covers a frame that an old one lands on, whether or not that's the sound's own.
pub proof fn gaps_cover_no_old_footage(
  old_cut: [Clip],
  new_cut: [Clip],
  sounds: [Sound],
  cue: Int,
) {
  claim if carry_sounds(old_cut, new_cut, sounds) returns sheet
      and compare(old_cut, new_cut, [cue]) returns answer {
    if answer.cues[0] is :placed(at) {
      every sound in sheet.sounds { not has_frame(sound.gaps, at) }
    }
  }

  if carry_sounds(old_cut, new_cut, sounds) returns sheet
      and compare(old_cut, new_cut, [cue]) returns answer {
    picture = Picture(old_cut, shots(new_cut), sheet.changes)

    prove sheet.changes == answer.changes
    if answer.cues[0] is :placed(at) {
      prove carried(cue, sheet.changes) == at and not picture.is_added(at)
      prove every index, sound in sheet.sounds { not has_frame(sound.gaps, at) } by {
        prove sound.is_answer(sounds[index], picture)
      }
    }
  }
}

// Music that's laid at its new start has its sync point on the same frame of footage as before.
pub proof fn music_stays_on_its_sync_point(
  old_cut: [Clip],
  new_cut: [Clip],
  sounds: [Sound],
  index: Size,
) {
  require index < sounds.size
  claim if carry_sounds(old_cut, new_cut, sounds) returns sheet {
    if sounds[index].sync_point is some(sync_point)
        and sheet.sounds[index].whole is some(:placed(whole)) {
      frames(new_cut).get(whole.start + sync_point - sounds[index].start)
        == frames(old_cut)[sync_point]
    }
  }
}

// Splitting or joining shots in either cut changes no sound's answer.
pub proof fn splits_change_no_sound(
  old_cut: [Clip],
  new_cut: [Clip],
  old_resplit: [Clip],
  new_resplit: [Clip],
  sounds: [Sound],
) {
  require frames(old_resplit) == frames(old_cut), frames(new_resplit) == frames(new_cut)
  claim if carry_sounds(old_cut, new_cut, sounds) returns sheet {
    if carry_sounds(old_resplit, new_resplit, sounds) returns other { other == sheet }
  } by {
    frames_decide_shots(shots(old_resplit), shots(old_cut))
    frames_decide_shots(shots(new_resplit), shots(new_cut))
  }
}
