// Decides which frames of the old cut have become which frames of the new one.
//
// That's only in doubt where a cut shows the same footage twice, as a flashback does. A wrong
// choice there would put a cue on the wrong shot, so the strongest evidence is used first. Uses
// that have the same marks are then told apart by the joins that survive.

import ../footage {
  Clip, are_shots, clip_at, clip_plays_at_its_start, frames, max_length, start_of,
}
import ../order { heaviest_in_order }
import ../overlaps {
  Match, Side, are_apart, are_in_old_order, fit, is_complete, is_identity, is_matched, is_matching,
}
import ./joins/rereading { reread }
import ./landmarks { Landmarks, Sides }
import ./ledger { Ledger, exhausted_is_complete }
import ./loops { shared_loops, without_shared_loops }
import ./one_edit { read_as_one_edit }
import ./possible_matches { Coverage, has_pair, overlapping, possible_matches }
import ./timeline { Stretch, Timeline }
import ./twins { Trial, find_twins, shot_pairs }
import ./uses { Use, label_shots }

// Returns the matches in the old cut's order. No frame is in two of them, and a frame is only left
// out if its cut shows that footage more often than the other does.
pub fn match_footage(old_shots: [Clip], new_shots: [Clip]) -> List<Match> {
  proved require frames(old_shots).size <= max_length, frames(new_shots).size <= max_length
  proved require are_shots(old_shots), are_shots(new_shots)
  claim is_matching(result, old_shots, new_shots)
  claim is_complete(result, frames(old_shots), frames(new_shots))
  claim if old_shots == new_shots { is_identity(result, frames(old_shots).size) }

  if old_shots == new_shots { return match_with_itself(old_shots) }

  var labels = Map<Clip, Int>()
  olds = label_shots(old_shots, edit labels)
  news = label_shots(new_shots, edit labels)

  var ledger = Ledger(old_shots, new_shots)
  pair_after_one_edit(edit ledger, olds, news, Landmarks([]))
  pair_unrepeated(edit ledger)
  pair_after_one_edit(edit ledger, olds, news, Landmarks.unmoved(ledger.matches))
  pair_twins(edit ledger)
  pair_by_places(edit ledger)
  pair_loops(edit ledger)
  pair_longest_first(edit ledger)
  pair_by_joins(edit ledger, olds, news)
  proof exhausted_is_complete(ledger)
  in_old_order(ledger.matches)
}

// If nothing has changed, each use of repeated footage is still itself.
fn match_with_itself(shots: [Clip]) -> List<Match> {
  proved require are_shots(shots), frames(shots).size <= max_length
  claim is_matching(result, shots, shots)
  claim every found in result { found.old_at == found.new_at }
  claim every at in 0..frames(shots).size {
    is_matched(result, :old_cut, at) and is_matched(result, :new_cut, at)
  }

  var matches = List<Match>(), at = 0
  for index, shot in shots {
    invariant at == start_of(shots, index) and is_matching(matches, shots, shots)
    invariant every found in matches {
      found.old_at == found.new_at and found.old_at + found.length <= at
    }

    proof clip_plays_at_its_start(shots, index)
    matches.push(Match {
      old_shot: index,
      new_shot: index,
      old_at: at,
      new_at: at,
      length: shot.length(),
    })

    at += shot.length()
  }

  matches
}

fn in_old_order(take matches: List<Match>) -> List<Match> {
  proved require are_apart(matches, :old_cut) and are_apart(matches, :new_cut)
  claim is_permutation(result, old matches)
  claim are_apart(result, :old_cut) and are_apart(result, :new_cut)
  claim are_in_old_order(result)

  matches.sort_by(found => found.old_at)
  matches
}

// If one deletion, insertion or move explains all that's between two landmarks, or a landmark and
// an end of the cut, this pairs the shots that it keeps.
fn pair_after_one_edit(edit ledger: Ledger, olds: [Use], news: [Use], landmarks: Landmarks) {
  proved require olds.size == ledger.old_cut.shots.size, news.size == ledger.new_cut.shots.size
  claim ledger.has_cuts_of(old ledger)

  ends = landmarks.shots() + [(olds.size, news.size)]

  var old_start = 0, new_start = 0
  for (old_end, new_end) in ends {
    if olds.slice(old_start, old_end) is some(old_part)
        and news.slice(new_start, new_end) is some(new_part) {
      for run in read_as_one_edit(old_part, new_part) else [] {
        for offset in 0..run.size {
          ledger.pair(old_start + run.old_start + offset, new_start + run.new_start + offset)
        }
      }
    }

    (old_start, new_start) = (old_end + 1, new_end + 1)
  }
}

// Pairs the shots that share no footage with another shot of their own cut.
fn pair_unrepeated(edit ledger: Ledger) {
  claim ledger.has_cuts_of(old ledger)

  olds = unrepeated(ledger.old_cut.unmatched_stretches())
  news = unrepeated(ledger.new_cut.unmatched_stretches())
  for found in possible_matches(olds, news) { ledger.pair(found.old_shot, found.new_shot) }
}

fn unrepeated(stretches: [Stretch]) -> List<Stretch> {
  claim every stretch in result { stretches.has(stretch) }

  coverage = Coverage(stretches)
  stretches.filter(stretch => coverage.count(stretch.footage) == 1)
}

// Pairs the shots that are known by their in and out points.
fn pair_twins(edit ledger: Ledger) {
  claim ledger.has_cuts_of(old ledger)

  found = find_twins(ledger.old_cut.shots, ledger.new_cut.shots)
  if found.is_empty() { return }

  // Twins that have kept a neighbor need no trial. Freeze frames are spared one, since without
  // their landmarks it would cost the square of their length.
  known = shot_pairs(ledger.matches)
  for twins in found {
    if twins.are_beside_any(known) or twins.are_freeze_frames {
      ledger.pair(twins.old_shot, twins.new_shot)
    }
  }

  trial = try_places(ledger)
  for twins in found {
    if not trial.explains_away(twins) { ledger.pair(twins.old_shot, twins.new_shot) }
  }
}

fn try_places(ledger: Ledger) -> Trial {
  var draft = copy ledger
  pair_by_places(edit draft)
  Trial(draft.matches, draft.old_cut.unmatched_stretches(), draft.new_cut.unmatched_stretches())
}

fn pair_by_places(edit ledger: Ledger) {
  claim ledger.has_cuts_of(old ledger)

  pair_by_place(edit ledger, Landmarks(ledger.matches), :both)
  pair_by_place(edit ledger, Landmarks.unmoved(ledger.matches), :both)
  pair_by_place(edit ledger, Landmarks(ledger.matches), :before)
  pair_by_place(edit ledger, Landmarks(ledger.matches), :after)
}

// Pairs shots that are beside the same landmarks in both cuts.
fn pair_by_place(edit ledger: Ledger, landmarks: Landmarks, sides: Sides) {
  claim ledger.has_cuts_of(old ledger)

  old_places =
    ledger.old_cut.unmatched_stretches().group_by(stretch => landmarks.in_old(stretch.at, sides))
  new_places =
    ledger.new_cut.unmatched_stretches().group_by(stretch => landmarks.in_new(stretch.at, sides))
  for place, olds in old_places {
    news = new_places.get(place) else continue
    pair_in_order(edit ledger, overlapping(olds, news), overlapping(news, olds))
  }
}

// Pairs as much of two runs of footage as it can without changing their order.
fn pair_in_order(edit ledger: Ledger, olds: [Stretch], news: [Stretch]) {
  proved require ledger.old_cut.has_all(olds), ledger.new_cut.has_all(news)
  claim ledger.has_cuts_of(old ledger)

  // Ends that haven't changed are paired directly.
  var start: Size = 0, old_end = olds.size, new_end = news.size
  while start < min(old_end, new_end) and is_undisturbed(ledger, olds[start], news[start]) {
    ledger.pair(olds[start].shot, news[start].shot)
    start += 1
  }

  while start < min(old_end, new_end)
      and is_undisturbed(ledger, olds[old_end - 1], news[new_end - 1]) {
    (old_end, new_end) = (old_end - 1, new_end - 1)
    ledger.pair(olds[old_end].shot, news[new_end].shot)
  }

  (old_rest, new_rest) = (olds[start..old_end], news[start..new_end])
  pair_heaviest(
    edit ledger,
    without_shared_loops(old_rest, new_rest),
    without_shared_loops(new_rest, old_rest),
  )
}

fn pair_heaviest(edit ledger: Ledger, olds: [Stretch], news: [Stretch]) {
  proved require ledger.old_cut.has_all(olds), ledger.new_cut.has_all(news)
  claim ledger.has_cuts_of(old ledger)

  var candidates = possible_matches(olds, news)
  prove every found in candidates { ledger.has_shots(found.old_shot, found.new_shot) }
  candidates.retain(found => not is_slight(ledger, found))
  prove every found in candidates { ledger.has_shots(found.old_shot, found.new_shot) }
  for index, is_chosen in heaviest_in_order(
    candidates,
    candidates.map(found => weight(ledger, found)),
  ) {
    if is_chosen {
      ledger.pair(candidates[index].old_shot, candidates[index].new_shot)
    }
  }
}

// Pairs in order the passes of loops that have no match yet.
fn pair_loops(edit ledger: Ledger) {
  claim ledger.has_cuts_of(old ledger)

  for found in shared_loops(
    ledger.old_cut.unmatched_stretches(),
    ledger.new_cut.unmatched_stretches(),
  ) {
    olds = found.old_shots.filter(shot => ledger.old_cut.has_unmatched(shot, found.footage))
    news = found.new_shots.filter(shot => ledger.new_cut.has_unmatched(shot, found.footage))
    for pass in 0..min(olds.size, news.size) { ledger.pair(olds[pass], news[pass]) }
  }
}

// Pairs all that's left, so that no footage is called removed while the new cut has room for it.
fn pair_longest_first(edit ledger: Ledger) {
  claim ledger.is_all_exhausted()
  claim ledger.has_cuts_of(old ledger)

  (olds, news) = (ledger.old_cut.unmatched_stretches(), ledger.new_cut.unmatched_stretches())
  var candidates = possible_matches(olds, news)
  prove every old_shot in 0..ledger.old_cut.shots.size {
    every new_shot in 0..ledger.new_cut.shots.size {
      ledger.is_exhausted(old_shot, new_shot) or has_pair(candidates, old_shot, new_shot)
    }
  }

  candidates.sort_by(found => (-weight(ledger, found), found.old_at, found.new_at))
  for index, found in candidates {
    invariant every old_shot in 0..ledger.old_cut.shots.size {
      every new_shot in 0..ledger.new_cut.shots.size {
        ledger.is_exhausted(old_shot, new_shot) or has_pair(candidates[index..], old_shot, new_shot)
      }
    }

    ledger.pair(found.old_shot, found.new_shot)
  }
}

// Lets the old shots that have the same marks exchange their matches, and then the new ones.
fn pair_by_joins(edit ledger: Ledger, olds: [Use], news: [Use]) {
  proved require olds.size == ledger.old_cut.shots.size,
    news.size == ledger.new_cut.shots.size,
    ledger.is_all_exhausted()
  claim ledger.is_all_exhausted()
  claim ledger.has_cuts_of(old ledger)

  if reread(olds, news, ledger.matches) is some(pairs) { start_again(edit ledger, pairs) }
  if reread(news, olds, ledger.matches.map(found => found.mirrored())) is some(pairs) {
    start_again(edit ledger, pairs.map(((new_shot, old_shot)) => (old_shot, new_shot)))
  }
}

fn start_again(edit ledger: Ledger, pairs: [(Size, Size)]) {
  proved require every pair in pairs { ledger.has_shots(pair.0, pair.1) }
  claim ledger.is_all_exhausted()
  claim ledger.has_cuts_of(old ledger)

  ledger.clear()
  for (old_shot, new_shot) in pairs { ledger.pair(old_shot, new_shot) }
  pair_longest_first(edit ledger)
}

// A longer match is better. A tie goes to a shot that hasn't changed, and then to one that has kept
// a neighbor.
fn weight(ledger: Ledger, found: Match) -> Int {
  proved require ledger.has_shots(found.old_shot, found.new_shot)
  claim 0 < result <= 8 * found.length

  var weight = 4 * found.length
  if ledger.old_cut.shots[found.old_shot] == ledger.new_cut.shots[found.new_shot] { weight += 2 }
  if share_a_neighbor(ledger, found.old_shot, found.new_shot) { weight += 1 }
  weight
}

// Being in the same place isn't enough to pair shots that share just a few frames. They can still
// be paired at the end, if nothing better has taken those frames.
fn is_slight(ledger: Ledger, found: Match) -> Bool {
  proved require ledger.has_shots(found.old_shot, found.new_shot)

  found.is_slight(
    ledger.old_cut.shots[found.old_shot].length(),
    ledger.new_cut.shots[found.new_shot].length(),
  )
}

fn is_undisturbed(ledger: Ledger, in_old: Stretch, in_new: Stretch) -> Bool {
  in_old.footage == in_new.footage and share_a_neighbor(ledger, in_old.shot, in_new.shot)
}

// The start and the end of a cut count as neighbors too.
fn share_a_neighbor(ledger: Ledger, old_shot: Size, new_shot: Size) -> Bool {
  [-1, 1].any(
    side => match (
      ledger.old_cut.shots.get(old_shot + side),
      ledger.new_cut.shots.get(new_shot + side),
    ) {
      (some(in_old), some(in_new)) => in_old.overlaps(in_new)
      (none, none) => true
      else => false
    }
  )
}
