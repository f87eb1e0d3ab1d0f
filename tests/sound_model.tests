// Works out each sound's answer a frame at a time, from the change list and the rules' own words.

import random
import /recut { carry_sounds, compare }
import /src/changes { Change }
import /src/cues { Placement }
import /src/footage { Clip }
import /src/gaps { Gap }
import /src/helpers { Few, Recut, every_frame, play, split_after }
import /src/parts { Fate, SoundPart }
import /src/session { Session }
import /src/sounds { CarriedSound, PlacedWhole, Sound, Verdict }

// The fate of each old frame, and for each new frame, its position in the old cut if it has one.
type Model { fates: List<Fate>, origins: List<Int?>, new_film: List<(Text, Int)> }

fn Model.new(old_cut: [Clip], new_cut: [Clip], changes: [Change]) -> Model {
  session = Session.after(old_cut, changes)
  origins = session.cells.map(cell => cell.origin)
  fates = List<Fate>.filled_by(session.taken_by.size, old_at => {
    if origins.find(old_at) is some(at) { return :placed(at) }
    :lost(session.taken_by[old_at] else panic("no fate"))
  })

  Model { fates, origins, new_film: play(new_cut) }
}

fn Model.parts(self, sound: Sound) -> List<SoundPart> {
  var parts = List<SoundPart>()
  for at in sound.start..sound.end {
    is_same_part = at > sound.start and match (@fates[at - 1], @fates[at]) {
      (:placed(first), :placed(second)) => second == first + 1
      (:lost(first), :lost(second)) => second == first
      else => false
    }

    if not is_same_part {
      parts.push(SoundPart { start: at, end: at, fate: @fates[at] })
    }

    parts[parts.size - 1].end += 1
  }

  parts
}

fn Model.gaps(self, sound: Sound) -> List<Gap> {
  var gaps = List<Gap>()
  for at in 0..@origins.size {
    if not @is_to_fill(sound, at) { continue }
    if gaps.last()?.end != at { gaps.push(Gap { start: at, end: at }) }
    gaps[gaps.size - 1].end += 1
  }

  gaps
}

fn Model.is_to_fill(self, sound: Sound, at: Int) -> Bool {
  if not @is_added(at) { return false }
  var before = at, after = at
  while @is_added(before) { before -= 1 }
  while @is_added(after) { after += 1 }

  match (@is_of(sound, before), @is_of(sound, after)) {
    (true, true) => true
    (true, false) => @is_one_shot(before, at)
    (false, true) => @is_one_shot(at, after)
    (false, false) => false
  }
}

fn Model.is_added(self, at: Int) -> Bool { @origins.get(at) is some(none) }

fn Model.is_of(self, sound: Sound, at: Int) -> Bool {
  @origins.get(at) is some(some(old_at)) and sound.start <= old_at < sound.end
}

fn Model.is_one_shot(self, first: Int, last: Int) -> Bool {
  (source, number) = @new_film[first]
  @new_film[first..=last] == play([Clip { source, start: number, end: number + last - first + 1 }])
}

fn Model.answer(self, sound: Sound) -> CarriedSound {
  var carried = CarriedSound { verdict: :untouched, parts: @parts(sound), gaps: [], whole: none }
  match sound.sync_point {
    none => carried.gaps = @gaps(sound)
    some(sync_point) => @keep_whole(sound, sync_point, edit carried)
  }

  carried.verdict = @verdict(sound, carried)
  carried
}

table first_that_fits(is_lost: Bool, needs_work: Bool, has_moved: Bool) -> Verdict {
  true | _    | _    => :lost
  _    | true | _    => :needs_work
  _    | _    | true => :slid
  _    | _    | _    => :untouched
}

fn Model.verdict(self, sound: Sound, carried: CarriedSound) -> Verdict {
  is_lost =
    @fates[sound.start..sound.end].all(fate => fate is :lost(_)) or carried.whole is some(:lost(_))
  needs_work = carried.parts.size > 1 or carried.gaps.size > 0
  first_that_fits(is_lost, needs_work, @fates[sound.start] != :placed(sound.start))
}

fn Model.keep_whole(self, sound: Sound, sync_point: Int, edit carried: CarriedSound) {
  match @fates[sync_point] {
    :lost(change) => carried.whole = :lost(change)
    :placed(at) => {
      // Where each frame of the music plays in the new cut.
      lead_in = sync_point - sound.start
      heard = List.filled_by(sound.end - sound.start, offset => at - lead_in + offset)
      carried.whole = :placed(PlacedWhole {
        start: heard[0],
        head_overhang: heard.count(position => position < 0),
        tail_overhang: heard.count(position => position >= @new_film.size),
      })

      for edit part in carried.parts {
        if part.fate is :placed(seen) { part.drift = seen - heard[part.start - sound.start] }
      }
    }
  }
}

// Returns a sound that covers the cut, and some of each kind that are drawn.
fn any_sounds(cut: [Clip], seed: u64) -> List<Sound> {
  length = play(cut).size
  if length == 0 { return [] }
  var rng = random.new(seed), sounds = List.filled(1, Sound { start: 0, end: length })
  for _ in 0..20 {
    start = rng.below(length)
    end = start + 1 + rng.below(length - start)
    sounds.push(Sound { start, end })
    sounds.push(Sound { start, end, sync_point: start + rng.below(end - start) })
  }

  sounds
}

test "each sound's answer is the model's" (recut: Recut) {
  for (old_cut, new_cut) in recut.pairs() {
    sounds = any_sounds(old_cut, recut.seed)
    sheet = carry_sounds(old_cut, new_cut, sounds)
    model = Model(old_cut, new_cut, sheet.changes)
    expect sheet.sounds.size == sounds.size
    for index, sound in sounds { expect sheet.sounds[index] == model.answer(sound) }
  }
}

test "each frame of a sound goes where a cue on it would" (recut: Recut) {
  for (old_cut, new_cut) in recut.pairs() {
    sounds = any_sounds(old_cut, recut.seed)
    sheet = carry_sounds(old_cut, new_cut, sounds)
    comparison = compare(old_cut, new_cut, every_frame(old_cut))
    expect sheet.changes == comparison.changes
    for index, sound in sounds {
      expect sheet.sounds[index].parts.flat_map(placements)
        == comparison.cues[sound.start..sound.end]
    }
  }
}

fn placements(part: SoundPart) -> List<Placement> {
  List<Placement>.filled_by(part.end - part.start, offset => {
    if part.fate is :placed(at) { :placed(at + offset) } else { :removed }
  })
}

test "splits change no sound's answer" (recut: Recut, m: Few, n: Few) {
  for (old_cut, new_cut) in recut.pairs() {
    sounds = any_sounds(old_cut, recut.seed)
    expect carry_sounds(split_after(old_cut, m), split_after(new_cut, n), sounds)
      == carry_sounds(old_cut, new_cut, sounds)
  }
}
