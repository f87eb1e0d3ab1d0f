// What else is promised of `carry_sounds`, beside its own claims in recut.stet.

part of recut

// The sounds' answers refer to the list that `compare` gives. Each frame of a sound is in a part
// that places or loses it just as a cue on that frame would be.
pub proof fn sounds_go_where_cues_do(
  old_cut: [Clip],
  new_cut: [Clip],
  sounds: [Sound],
  cues: [Int],
) {
  claim if carry_sounds(old_cut, new_cut, sounds) returns sheet
      and compare(old_cut, new_cut, cues) returns answer {
    sheet.changes == answer.changes and every index, sound in sounds {
      every i, cue in cues {
        if sound.start <= cue < sound.end {
          sends_frame_to(sheet.sounds[index].parts, cue, answer.cues[i].position())
        }
      }
    }
  }

  if carry_sounds(old_cut, new_cut, sounds) returns sheet
      and compare(old_cut, new_cut, cues) returns answer {
    picture = Picture(old_cut, shots(new_cut), sheet.changes)

    prove sheet.changes == answer.changes
    prove every index, sound in sounds {
      every at in sound.start..sound.end {
        sends_frame_to(sheet.sounds[index].parts, at, carried(at, sheet.changes))
      }
    } by {
      parts_follow_the_changes(sheet.sounds[index].parts, sound.start, sound.end, picture, at)
    }
  }
}

// No gap covers a frame that an old one lands on, whether or not that's the sound's own.
pub proof fn gaps_cover_no_old_footage(
  old_cut: [Clip],
  new_cut: [Clip],
  sounds: [Sound],
  cue: Int,
) {
  claim if carry_sounds(old_cut, new_cut, sounds) returns sheet
      and compare(old_cut, new_cut, [cue]) returns answer {
    if answer.cues[0] is :placed(at) {
      every sound in sheet.sounds { not has_frame(sound.gaps, at) }
    }
  }

  if carry_sounds(old_cut, new_cut, sounds) returns sheet
      and compare(old_cut, new_cut, [cue]) returns answer {
    picture = Picture(old_cut, shots(new_cut), sheet.changes)

    prove sheet.changes == answer.changes
    if answer.cues[0] is :placed(at) {
      prove carried(cue, sheet.changes) == at and not picture.is_added(at)
      prove every index, sound in sheet.sounds { not has_frame(sound.gaps, at) } by {
        prove sound.is_answer(sounds[index], picture)
      }
    }
  }
}

// Music that's laid at its new start has its sync point on the same frame of footage as before.
pub proof fn music_stays_on_its_sync_point(
  old_cut: [Clip],
  new_cut: [Clip],
  sounds: [Sound],
  index: Size,
) {
  require index < sounds.size
  claim if carry_sounds(old_cut, new_cut, sounds) returns sheet {
    if sounds[index].sync_point is some(sync_point)
        and sheet.sounds[index].whole is some(:placed(whole)) {
      frames(new_cut).get(whole.start + sync_point - sounds[index].start)
        == frames(old_cut)[sync_point]
    }
  }
}

// Splitting or joining shots in either cut changes no sound's answer.
pub proof fn splits_change_no_sound(
  old_cut: [Clip],
  new_cut: [Clip],
  old_resplit: [Clip],
  new_resplit: [Clip],
  sounds: [Sound],
) {
  require frames(old_resplit) == frames(old_cut), frames(new_resplit) == frames(new_cut)
  claim if carry_sounds(old_cut, new_cut, sounds) returns sheet {
    if carry_sounds(old_resplit, new_resplit, sounds) returns other { other == sheet }
  } by {
    frames_decide_shots(shots(old_resplit), shots(old_cut))
    frames_decide_shots(shots(new_resplit), shots(new_cut))
  }
}
