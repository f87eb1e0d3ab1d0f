// Decides which frames of the old cut have become which frames of the new one.
//
// That's only in doubt where a cut shows the same footage twice, as a flashback does. A wrong
// choice there would put a cue on the wrong shot, so the strongest evidence is used first. Uses
// that have the same marks are then told apart by the joins that survive.

part proofs/matching

import ../footage {
  Clip, are_shots, clip_at, clip_plays_at_its_start, frames, max_length, start_of,
}
import ../order { heaviest_in_order }
import ../overlaps {
  Match, Side, are_apart, are_in_old_order, fit, is_complete, is_identity, is_matched, is_matching,
}
import ./joins/rereading { reread }
import ./landmarks { Landmarks, Sides }
import ./loops { shared_loops, without_shared_loops }
import ./one_edit { read_as_one_edit }
import ./possible_matches { Coverage, has_pair, overlapping, possible_matches }
import ./timeline { Stretch, Timeline }
import ./twins { Trial, find_twins, shot_pairs }
import ./uses { Use, label_shots }

// Returns the matches in the old cut's order. No frame is in two of them, and a frame is only left
// out if its cut shows that footage more often than the other does.
pub fn match_footage(old_shots: [Clip], new_shots: [Clip]) -> List<Match> {
  proved require frames(old_shots).size <= max_length, frames(new_shots).size <= max_length
  proved require are_shots(old_shots), are_shots(new_shots)
  claim is_matching(result, old_shots, new_shots)
  claim is_complete(result, frames(old_shots), frames(new_shots))
  claim if old_shots == new_shots { is_identity(result, frames(old_shots).size) }

  if old_shots == new_shots { return match_with_itself(old_shots) }

  var labels = Map<Clip, Int>()
  olds = label_shots(old_shots, edit labels)
  news = label_shots(new_shots, edit labels)

  var matcher = Matcher { old_cut: Timeline(old_shots), new_cut: Timeline(new_shots) }
  matcher.pair_after_one_edit(olds, news, Landmarks([]))
  matcher.pair_unrepeated()
  matcher.pair_after_one_edit(olds, news, Landmarks.unmoved(matcher.matches))
  matcher.pair_twins()
  matcher.pair_by_places()
  matcher.pair_loops()
  matcher.pair_longest_first()
  matcher.pair_by_joins(olds, news)
  proof exhausted_is_complete(matcher)
  in_old_order(matcher.matches)
}

// If nothing has changed, each use of repeated footage is still itself.
fn match_with_itself(shots: [Clip]) -> List<Match> {
  proved require are_shots(shots), frames(shots).size <= max_length
  claim is_matching(result, shots, shots)
  claim every found in result { found.old_at == found.new_at }
  claim every at in 0..frames(shots).size {
    is_matched(result, :old_cut, at) and is_matched(result, :new_cut, at)
  }

  var matches = List<Match>(), at = 0
  for index, shot in shots {
    invariant at == start_of(shots, index) and is_matching(matches, shots, shots)
    invariant every found in matches {
      found.old_at == found.new_at and found.old_at + found.length <= at
    }

    proof clip_plays_at_its_start(shots, index)
    matches.push(Match {
      old_shot: index,
      new_shot: index,
      old_at: at,
      new_at: at,
      length: shot.length(),
    })

    at += shot.length()
  }

  matches
}

fn in_old_order(take matches: List<Match>) -> List<Match> {
  proved require are_apart(matches, :old_cut) and are_apart(matches, :new_cut)
  claim is_permutation(result, old matches)
  claim are_apart(result, :old_cut) and are_apart(result, :new_cut)
  claim are_in_old_order(result)

  matches.sort_by(found => found.old_at)
  matches
}

type Matcher { old_cut: Timeline, new_cut: Timeline, matches: List<Match> = [] }
  claim every found in @matches {
    found.is_true_of(frames(@old_cut.shots), frames(@new_cut.shots))
  }
  claim is_record_of(@old_cut, @matches, :old_cut) and is_record_of(@new_cut, @matches, :new_cut)
  claim every method {
    @old_cut.shots == old @old_cut.shots and @new_cut.shots == old @new_cut.shots
  }

// If one deletion, insertion or move explains all that's between two landmarks, or a landmark and
// an end of the cut, this pairs the shots that it keeps.
fn Matcher.pair_after_one_edit(edit self, olds: [Use], news: [Use], landmarks: Landmarks) {
  proved require @has_uses(olds, news)

  ends = landmarks.shots() + [(olds.size, news.size)]

  var old_start = 0, new_start = 0
  for (old_end, new_end) in ends {
    if olds.slice(old_start, old_end) is some(old_part)
        and news.slice(new_start, new_end) is some(new_part) {
      for run in read_as_one_edit(old_part, new_part) else [] {
        for offset in 0..run.size {
          @pair(old_start + run.old_start + offset, new_start + run.new_start + offset)
        }
      }
    }

    (old_start, new_start) = (old_end + 1, new_end + 1)
  }
}

// Pairs the shots that share no footage with another shot of their own cut.
fn Matcher.pair_unrepeated(edit self) {
  olds = unrepeated(@old_cut.unmatched_stretches())
  news = unrepeated(@new_cut.unmatched_stretches())
  for found in possible_matches(olds, news) { @pair(found.old_shot, found.new_shot) }
}

fn unrepeated(stretches: [Stretch]) -> List<Stretch> {
  claim every stretch in result { stretches.has(stretch) }

  coverage = Coverage(stretches)
  stretches.filter(stretch => coverage.count(stretch.footage) == 1)
}

// Pairs the shots that are known by their in and out points.
fn Matcher.pair_twins(edit self) {
  found = find_twins(@old_cut.shots, @new_cut.shots)
  if found.is_empty() { return }

  // Twins that have kept a neighbor need no trial. Freeze frames are spared one, since without
  // their landmarks it would cost the square of their length.
  known = shot_pairs(@matches)
  for twins in found {
    if twins.are_beside_any(known) or twins.are_freeze_frames {
      @pair(twins.old_shot, twins.new_shot)
    }
  }

  trial = @try_places()
  for twins in found {
    if not trial.explains_away(twins) { @pair(twins.old_shot, twins.new_shot) }
  }
}

fn Matcher.try_places(self) -> Trial {
  var draft = copy self
  draft.pair_by_places()
  Trial(draft.matches, draft.old_cut.unmatched_stretches(), draft.new_cut.unmatched_stretches())
}

fn Matcher.pair_by_places(edit self) {
  @pair_by_place(Landmarks(@matches), :both)
  @pair_by_place(Landmarks.unmoved(@matches), :both)
  @pair_by_place(Landmarks(@matches), :before)
  @pair_by_place(Landmarks(@matches), :after)
}

// Pairs shots that are beside the same landmarks in both cuts.
fn Matcher.pair_by_place(edit self, landmarks: Landmarks, sides: Sides) {
  old_places =
    @old_cut.unmatched_stretches().group_by(stretch => landmarks.in_old(stretch.at, sides))
  new_places =
    @new_cut.unmatched_stretches().group_by(stretch => landmarks.in_new(stretch.at, sides))
  for place, olds in old_places {
    news = new_places.get(place) else continue
    @pair_in_order(overlapping(olds, news), overlapping(news, olds))
  }
}

// Pairs as much of two runs of footage as it can without changing their order.
fn Matcher.pair_in_order(edit self, olds: [Stretch], news: [Stretch]) {
  proved require @old_cut.has_all(olds), @new_cut.has_all(news)

  // Ends that haven't changed are paired directly.
  var start: Size = 0, old_end = olds.size, new_end = news.size
  while start < min(old_end, new_end) and @is_undisturbed(olds[start], news[start]) {
    @pair(olds[start].shot, news[start].shot)
    start += 1
  }

  while start < min(old_end, new_end) and @is_undisturbed(olds[old_end - 1], news[new_end - 1]) {
    (old_end, new_end) = (old_end - 1, new_end - 1)
    @pair(olds[old_end].shot, news[new_end].shot)
  }

  (old_rest, new_rest) = (olds[start..old_end], news[start..new_end])
  @pair_heaviest(without_shared_loops(old_rest, new_rest), without_shared_loops(new_rest, old_rest))
}

fn Matcher.pair_heaviest(edit self, olds: [Stretch], news: [Stretch]) {
  proved require @old_cut.has_all(olds), @new_cut.has_all(news)

  var candidates = possible_matches(olds, news)
  prove every found in candidates { @has_shots(found.old_shot, found.new_shot) }
  candidates.retain(found => not @is_slight(found))
  prove every found in candidates { @has_shots(found.old_shot, found.new_shot) }
  for index, is_chosen in heaviest_in_order(candidates, candidates.map(found => @weight(found))) {
    if is_chosen {
      @pair(candidates[index].old_shot, candidates[index].new_shot)
    }
  }
}

// Pairs in order the passes of loops that have no match yet.
fn Matcher.pair_loops(edit self) {
  for found in shared_loops(@old_cut.unmatched_stretches(), @new_cut.unmatched_stretches()) {
    olds = found.old_shots.filter(shot => @old_cut.has_unmatched(shot, found.footage))
    news = found.new_shots.filter(shot => @new_cut.has_unmatched(shot, found.footage))
    for pass in 0..min(olds.size, news.size) { @pair(olds[pass], news[pass]) }
  }
}

// Pairs all that's left, so that no footage is called removed while the new cut has room for it.
fn Matcher.pair_longest_first(edit self) {
  claim @is_all_exhausted()

  (olds, news) = (@old_cut.unmatched_stretches(), @new_cut.unmatched_stretches())
  var candidates = possible_matches(olds, news)
  prove every old_shot in 0..@old_cut.shots.size {
    every new_shot in 0..@new_cut.shots.size {
      @is_exhausted(old_shot, new_shot) or has_pair(candidates, old_shot, new_shot)
    }
  }

  candidates.sort_by(found => (-@weight(found), found.old_at, found.new_at))
  for index, found in candidates {
    invariant every old_shot in 0..@old_cut.shots.size {
      every new_shot in 0..@new_cut.shots.size {
        @is_exhausted(old_shot, new_shot) or has_pair(candidates[index..], old_shot, new_shot)
      }
    }

    @pair(found.old_shot, found.new_shot)
  }
}

// Lets the old shots that have the same marks exchange their matches, and then the new ones.
fn Matcher.pair_by_joins(edit self, olds: [Use], news: [Use]) {
  proved require @has_uses(olds, news), @is_all_exhausted()
  claim @is_all_exhausted()

  if reread(olds, news, @matches) is some(pairs) { @start_again(pairs) }
  if reread(news, olds, @matches.map(found => found.mirrored())) is some(pairs) {
    @start_again(pairs.map(((new_shot, old_shot)) => (old_shot, new_shot)))
  }
}

fn Matcher.start_again(edit self, pairs: [(Size, Size)]) {
  proved require every pair in pairs { @has_shots(pair.0, pair.1) }
  claim @is_all_exhausted()

  self = Matcher { old_cut: Timeline(@old_cut.shots), new_cut: Timeline(@new_cut.shots) }
  for (old_shot, new_shot) in pairs { @pair(old_shot, new_shot) }
  @pair_longest_first()
}

// A longer match is better. A tie goes to a shot that hasn't changed, and then to one that has kept
// a neighbor.
fn Matcher.weight(self, found: Match) -> Int {
  proved require @has_shots(found.old_shot, found.new_shot)
  claim 0 < result <= 8 * found.length

  var weight = 4 * found.length
  if @old_cut.shots[found.old_shot] == @new_cut.shots[found.new_shot] { weight += 2 }
  if @share_a_neighbor(found.old_shot, found.new_shot) { weight += 1 }
  weight
}

// Being in the same place isn't enough to pair shots that share just a few frames. They can still
// be paired at the end, if nothing better has taken those frames.
fn Matcher.is_slight(self, found: Match) -> Bool {
  proved require @has_shots(found.old_shot, found.new_shot)

  found.is_slight(@old_cut.shots[found.old_shot].length(), @new_cut.shots[found.new_shot].length())
}

fn Matcher.is_undisturbed(self, in_old: Stretch, in_new: Stretch) -> Bool {
  in_old.footage == in_new.footage and @share_a_neighbor(in_old.shot, in_new.shot)
}

// The start and the end of a cut count as neighbors too.
fn Matcher.share_a_neighbor(self, old_shot: Size, new_shot: Size) -> Bool {
  [-1, 1].any(
    side => match (@old_cut.shots.get(old_shot + side), @new_cut.shots.get(new_shot + side)) {
      (some(in_old), some(in_new)) => in_old.overlaps(in_new)
      (none, none) => true
      else => false
    }
  )
}

// Matches all the footage that two shots share, apart from what has a match already.
fn Matcher.pair(edit self, old_shot: Size, new_shot: Size) {
  proved require @has_shots(old_shot, new_shot)
  claim @is_exhausted(old_shot, new_shot)
  claim @old_cut.has_no_more_free_than(old @old_cut)
    and @new_cut.has_no_more_free_than(old @new_cut)

  common = @old_cut.shots[old_shot].common(@new_cut.shots[new_shot]) else return
  parts = @old_cut.unmatched_in(old_shot, common)
  for index, free_in_old in parts {
    invariant @old_cut.has_no_more_free_than(old @old_cut)
      and @new_cut.has_no_more_free_than(old @new_cut)
    invariant every i in 0..index { @new_cut.is_all_matched(new_shot, parts[i]) }

    @pair_part(old_shot, new_shot, free_in_old)
  }
}

// Matches a free part of an old shot with all of it that's free in a new shot.
fn Matcher.pair_part(edit self, old_shot: Size, new_shot: Size, part: Clip) {
  proved require old_shot < @old_cut.shots.size and part.is_part_of(@old_cut.shots[old_shot])
  proved require new_shot < @new_cut.shots.size and part.is_part_of(@new_cut.shots[new_shot])
  proved require @old_cut.is_all_free(old_shot, part)
  claim @new_cut.is_all_matched(new_shot, part)
  claim @old_cut.has_no_more_free_than(old @old_cut)
    and @new_cut.has_no_more_free_than(old @new_cut)
  claim every number: Int {
    part.start <= number < part.end
      or @old_cut.is_free(old_shot, number) == (old @old_cut).is_free(old_shot, number)
  }

  parts = @new_cut.unmatched_in(new_shot, part)
  for index, footage in parts {
    invariant every i in index..parts.size {
      @old_cut.is_all_free(old_shot, parts[i]) and @new_cut.is_all_free(new_shot, parts[i])
    }

    invariant every i in 0..index { @new_cut.is_all_matched(new_shot, parts[i]) }

    @add(old_shot, new_shot, footage)
  }
}

fn Matcher.add(edit self, old_shot: Size, new_shot: Size, footage: Clip) {
  proved require old_shot < @old_cut.shots.size and footage.is_part_of(@old_cut.shots[old_shot])
  proved require new_shot < @new_cut.shots.size and footage.is_part_of(@new_cut.shots[new_shot])
  proved require @old_cut.is_all_free(old_shot, footage) and @new_cut.is_all_free(new_shot, footage)
  claim @old_cut.is_after_matching(old @old_cut, old_shot, footage)
  claim @new_cut.is_after_matching(old @new_cut, new_shot, footage)

  @old_cut.set_matched(old_shot, footage)
  @new_cut.set_matched(new_shot, footage)
  old_at = @old_cut.position(old_shot, footage)
  new_at = @new_cut.position(new_shot, footage)
  found = Match { old_shot, new_shot, old_at, new_at, length: footage.length() }
  proof one_more_match(old @old_cut, @old_cut, @matches, found, :old_cut, footage)
  proof one_more_match(old @new_cut, @new_cut, @matches, found, :new_cut, footage)
  @matches.push(found)
}
