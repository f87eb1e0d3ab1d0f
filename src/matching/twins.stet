// Twins are an old shot and a new one with the same in and out points, which no other shot has.
//
// They're usually the same shot. But a trim, an extension or a cutaway can give one use of repeated
// footage the marks that another use had.

import ../footage { Clip, max_length }
import ../overlaps { Match }
import ./ledger { Ledger }
import ./loops { continues_freeze }
import ./places { pair_by_places }
import ./possible_matches { overlapping }
import ./timeline { Stretch }

data Twins { old_shot: Size, new_shot: Size, start_freezes: Bool }

// Pairs the shots that are known by their in and out points.
pub fn pair_twins(edit ledger: Ledger) {
  claim ledger.has_cuts_of(old ledger)

  found = find_twins(ledger.old_cut.shots, ledger.new_cut.shots)
  if found.is_empty() { return }

  // Twins that have kept a neighbor need no trial. Nor do those that start freezes, since places
  // can't tell one frame of a freeze from another until these are a landmark.
  known = shot_pairs(ledger.matches)
  for twins in found {
    if twins.are_beside_any(known) or twins.start_freezes {
      ledger.pair(twins.old_shot, twins.new_shot)
    }
  }

  trial = try_places(ledger)
  for twins in found {
    if not trial.explains_away(twins) { ledger.pair(twins.old_shot, twins.new_shot) }
  }
}

fn try_places(ledger: Ledger) -> Trial {
  var draft = copy ledger
  pair_by_places(edit draft)
  Trial(draft.matches, draft.old_cut.unmatched_stretches(), draft.new_cut.unmatched_stretches())
}

fn find_twins(old_shots: [Clip], new_shots: [Clip]) -> List<Twins> {
  proved require every shot in old_shots { 0 < shot.end - shot.start <= max_length }
  proved require every shot in new_shots { 0 < shot.end - shot.start <= max_length }
  claim every twins in result {
    twins.old_shot < old_shots.size and twins.new_shot < new_shots.size
  }

  in_new = one_of_a_kind(new_shots)
  var found = List<Twins>()
  for clip, old_shot in one_of_a_kind(old_shots) {
    new_shot = in_new.get(clip) else continue
    start_freezes =
      continues_freeze(old_shots, old_shot + 1) and continues_freeze(new_shots, new_shot + 1)
    found.push(Twins { old_shot, new_shot, start_freezes })
  }

  found
}

// Returns the index of each shot that has no exact copy. A freeze counts as its first frame.
fn one_of_a_kind(shots: [Clip]) -> Map<Clip, Size> {
  proved require every shot in shots { 0 < shot.end - shot.start <= max_length }
  claim every _, index in result { index < shots.size }

  var indexes = Map<Clip, Size>(), copied = Set<Clip>()
  for index, shot in shots {
    if continues_freeze(shots, index) { continue }
    if indexes.has(shot) { copied.add(shot) } else { indexes[shot] = index }
  }

  indexes.retain((shot, _) => not copied.has(shot))
  indexes
}

// Returns the old shot and the new shot of each match.
fn shot_pairs(matches: [Match]) -> Set<(Int, Int)> {
  Set.of(matches.map(found => (Int(found.old_shot), Int(found.new_shot))))
}

// Returns whether the shots just before the twins, or just after them, are one of these pairs.
fn Twins.are_beside_any(self, pairs: Set<(Int, Int)>) -> Bool {
  [-1, 1].any(side => pairs.has((@old_shot + side, @new_shot + side)))
}

// How the shots pair up if they go by their places, and not by their marks. A shot is unsettled if
// that leaves it, or a shot that it's paired with, with footage that would have to move.
type Trial { pairs: Set<(Int, Int)>, unsettled_olds: Set<Size>, unsettled_news: Set<Size> }

// `olds` and `news` are what the matches leave of each cut.
fn Trial.new(matches: [Match], olds: [Stretch], news: [Stretch]) -> Trial {
  giving = Set.of(overlapping(olds, news).map(stretch => stretch.shot))
  taking = Set.of(overlapping(news, olds).map(stretch => stretch.shot))
  unsettled = matches.filter(found => giving.has(found.old_shot) or taking.has(found.new_shot))
  Trial {
    pairs: shot_pairs(matches),
    unsettled_olds: giving.union(Set.of(unsettled.map(found => found.old_shot))),
    unsettled_news: taking.union(Set.of(unsettled.map(found => found.new_shot))),
  }
}

// Returns whether the places account for both shots in another way, which moves none of their
// footage. Then their marks only agree by chance.
fn Trial.explains_away(self, twins: Twins) -> Bool {
  not @pairs.has((twins.old_shot, twins.new_shot))
    and not @unsettled_olds.has(twins.old_shot)
    and not @unsettled_news.has(twins.new_shot)
}
