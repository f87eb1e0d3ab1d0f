// Finds a kept frame for a cue that a trim only just missed.

part proofs/nudges

import ./carrying { carried }
import ./cues { Placement }
import ./footage {
  Clip, Frame, are_shots, are_starts, frames, max_length, plays_at, plays_on, shot_is_what_plays_on,
  shot_starts, start_of,
}
import ./picture { Picture }
import ./sharing { SharedFootage, is_in_both, is_kept_by }

// The kept frame is at `new_at` in the new cut. In the old cut, it was `offset` frames after the
// cue.
pub data Nudge { new_at: Int, offset: Int }

// The old cut's frame `at` is kept, and all that's kept in its new shot came from its old one.
pub spec fn is_target(at: Int, old_film: [Frame], picture: Picture) -> Bool {
  carried(at, picture.changes) is some(now) and every other in 0..old_film.size {
    if carried(other, picture.changes) is some(other_now)
        and plays_on(frames(picture.new_shots), now, other_now) {
      plays_on(old_film, at, other)
    }
  }
}

// The old cut's frame `at` is a target, is in the cue's own shot, and is within reach of it.
pub spec fn is_candidate(
  at: Int,
  cue: Int,
  reach: Int,
  old_film: [Frame],
  picture: Picture,
) -> Bool {
  is_target(at, old_film, picture) and plays_on(old_film, cue, at) and (at - cue).abs() <= reach
}

// Just the flagged cues that have a candidate are nudged, to the nearest and then the earliest.
pub spec fn is_nudge_of(
  answer: Nudge?,
  cue: Int,
  reach: Int,
  old_film: [Frame],
  picture: Picture,
) -> Bool {
  match answer {
    none => carried(cue, picture.changes) is not none
      or every at in 0..old_film.size { not is_candidate(at, cue, reach, old_film, picture) }
    some(found) => carried(cue, picture.changes) is none
      and is_candidate(cue + found.offset, cue, reach, old_film, picture)
      and carried(cue + found.offset, picture.changes) == found.new_at
      and every at in 0..old_film.size {
        if is_candidate(at, cue, reach, old_film, picture) {
          found.offset.abs() < (at - cue).abs()
            or (found.offset.abs() == (at - cue).abs() and cue + found.offset <= at)
        }
      }
  }
}

// The items are kept footage, in the old cut's order, and have just the frames that are targets.
pub spec fn are_targets(items: [SharedFootage], old_film: [Frame], picture: Picture) -> Bool {
  is_in_both(items, old_film, frames(picture.new_shots))
    and (every item in items {
      every at in item.old_at..item.old_at + item.length() {
        carried(at, picture.changes) == at - item.old_at + item.new_at
      }
    })
    and every at in 0..old_film.size {
      is_target(at, old_film, picture) == any item in items { item.has_old(at) }
    }
}

// Returns each cue's nudge, if it has one. `placements` says what became of each.
pub fn find_nudges(
  cues: [Int],
  placements: [Placement],
  reach: Int,
  shared: [SharedFootage],
  old_shots: [Clip],
  new_shots: [Clip],
  picture: ProofOnly<Picture>,
) -> List<Nudge?> {
  spec old_film = frames(old_shots)

  proved require are_shots(old_shots), are_shots(new_shots), picture.new_shots == new_shots
  proved require old_film.size <= max_length, picture.is_bounded()
  proved require is_in_both(shared, old_film, frames(new_shots))
  proved require is_kept_by(shared, picture.changes, old_film.size)
  proved require placements.size == cues.size and every index, cue in cues {
    0 <= cue < old_film.size and carried(cue, picture.changes) == placements[index].position()
  }

  claim result.size == cues.size
  claim every index, cue in cues { is_nudge_of(result[index], cue, reach, old_film, picture) }

  (old_starts, new_starts) = (shot_starts(old_shots), shot_starts(new_shots))
  proof_shots: ProofOnly<List<Clip>> = proof_only(old_shots)
  targets = nudge_targets(shared, old_starts, new_starts, proof_shots, picture)
  List.filled_by(cues.size, index => match placements[index] {
    :placed(_) => none
    :removed => nudge(cues[index], reach, targets, old_starts, proof_shots, picture)
  })
}

// Returns the shared footage that a nudge may land on. A new shot that has frames from several old
// ones is left out, since it's a different shot from at least one of them.
fn nudge_targets(
  shared: [SharedFootage],
  old_starts: [Int],
  new_starts: [Int],
  old_shots: ProofOnly<List<Clip>>,
  picture: ProofOnly<Picture>,
) -> List<SharedFootage> {
  spec old_film = frames(old_shots)
  spec new_shots = picture.new_shots

  proved require are_shots(old_shots), are_starts(old_starts, old_shots)
  proved require are_shots(new_shots), are_starts(new_starts, new_shots)
  proved require old_film.size <= max_length, picture.is_bounded()
  proved require is_in_both(shared, old_film, frames(new_shots))
  proved require is_kept_by(shared, picture.changes, old_film.size)
  claim are_targets(result, old_film, picture)

  routes = shared.map(item => Route {
    old_shot: shot_at(old_starts, item.old_at),
    new_shot: shot_at(new_starts, item.new_at),
  })

  // Shared footage plays without a cut, so it ends in the shots that it starts in.
  prove every index, item in shared {
    is_in_shot(old_shots, routes[index].old_shot, item.old_at, item.length())
      and is_in_shot(new_shots, routes[index].new_shot, item.new_at, item.length())
  } by {
    starts_find_the_shot(old_starts, old_shots, item.old_at)
    starts_find_the_shot(new_starts, new_shots, item.new_at)
    clip_is_in_one_shot(old_shots, routes[index].old_shot, item.old_at, item.footage)
    clip_is_in_one_shot(new_shots, routes[index].new_shot, item.new_at, item.footage)
  }

  mixed = mixed_shots(routes)
  prove every index, item in shared {
    every at in item.old_at..item.old_at + item.length() {
      is_target(at, old_film, picture) != mixed.has(shot_at(new_starts, item.new_at))
    }
  } by {
    target_is_unmixed(shared, routes, old_shots, picture, index, at)
  }

  shared.filter(item => not mixed.has(shot_at(new_starts, item.new_at)))
}

// The shot that some shared footage was in, and the one that it's in now.
data Route { old_shot: Int, new_shot: Int }

// Returns the new shots that more than one old shot leads to.
fn mixed_shots(routes: [Route]) -> Set<Int> {
  claim every route in routes { result.has(route.new_shot) == is_mixed(route, routes) }

  var origins = Map<Int, Int>(), mixed = Set<Int>()
  for done, route in routes {
    invariant every shot, origin in origins {
      routes[..done].has(Route { old_shot: origin, new_shot: shot })
    }

    invariant every earlier in routes[..done] { origins.has(earlier.new_shot) }
    invariant every shot: Int {
      mixed.has(shot) == any earlier in routes[..done] {
        earlier.new_shot == shot and origins.get(shot) != earlier.old_shot
      }
    }

    if origins.get_or_insert(route.new_shot, route.old_shot) != route.old_shot {
      mixed.add(route.new_shot)
    }
  }

  mixed
}

fn shot_at(starts: [Int], at: Int) -> Int { starts.partition_point(start => start <= at) - 1 }

// Returns the nearest target in a flagged cue's shot, if that's within reach. A frame of another
// shot doesn't count, however near, since the tool attaches the cue to it. `starts` are those of
// the old cut's shots.
fn nudge(
  cue: Int,
  reach: Int,
  targets: [SharedFootage],
  starts: [Int],
  old_shots: ProofOnly<List<Clip>>,
  picture: ProofOnly<Picture>,
) -> Nudge? {
  spec old_film = frames(old_shots)

  proved require are_shots(old_shots), are_starts(starts, old_shots)
  proved require 0 <= cue < old_film.size <= max_length, picture.is_bounded()
  proved require are_targets(targets, old_film, picture), carried(cue, picture.changes) is none
  claim is_nudge_of(result, cue, reach, old_film, picture)

  shot = shot_at(starts, cue)
  next_item = targets.partition_point(item => item.old_at <= cue)
  proof shot_is_what_plays_on(old_shots, shot, cue)

  var nearest: Nudge? = none
  if targets.get(next_item - 1) is some(before) {
    last = before.footage.length() - 1
    offset = before.old_at + last - cue
    if cue + offset >= starts[shot] { nearest = Nudge { new_at: before.new_at + last, offset } }
  }

  if targets.get(next_item) is some(after) and after.old_at < starts[shot + 1] {
    offset = after.old_at - cue
    is_beaten = nearest is some(earlier) and -earlier.offset <= offset
    if not is_beaten { nearest = Nudge { new_at: after.new_at, offset } }
  }

  if nearest is some(found) and found.offset.abs() <= reach { found } else { none }
}
