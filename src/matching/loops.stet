// Finds the footage that a cut plays over and over, as in a loop or a still.
//
// Every old pass of a loop could be any new one, so weighing each such pair would cost the square
// of the loop's length. They're paired in order instead.

import ../footage { Clip }
import ./ledger { Ledger }
import ./possible_matches { Coverage, possible_matches }
import ./timeline { Stretch }

// Footage that plays more often than this is a loop.
const max_plain_uses = 32

// The shots that have a pass of a loop, in order, and the first of those passes.
data Loop { shots: List<Size>, first: Stretch }

fn find_loops(stretches: [Stretch]) -> List<Loop> {
  if stretches.size <= max_plain_uses { return [] }
  stretches.group_by(stretch => stretch.footage).filter_map((_, passes) => {
    if passes.size <= max_plain_uses { return none }
    Loop { shots: passes.map(pass => pass.shot), first: passes[0] }
  })
}

// Leaves out each loop that shares frames with a loop in `others`.
pub fn without_shared_loops(stretches: [Stretch], others: [Stretch]) -> List<Stretch> {
  claim every stretch in result { stretches.has(stretch) }

  other_loops = find_loops(others).map(other => other.first)
  coverage = Coverage(other_loops)
  looped = find_loops(stretches).map(found => found.first.footage)
  shared = Set.of(looped.filter(footage => coverage.count(footage) > 0))
  stretches.filter(stretch => not shared.has(stretch.footage))
}

// Pairs in order the passes of loops that have no match yet.
pub fn pair_loops(edit ledger: Ledger) {
  claim ledger.has_cuts_of(old ledger)

  for found in shared_loops(
    ledger.old_cut.unmatched_stretches(),
    ledger.new_cut.unmatched_stretches(),
  ) {
    olds = found.old_shots.filter(shot => ledger.old_cut.has_unmatched(shot, found.footage))
    news = found.new_shots.filter(shot => ledger.new_cut.has_unmatched(shot, found.footage))
    for pass in 0..min(olds.size, news.size) { ledger.pair(olds[pass], news[pass]) }
  }
}

// Frames that are in each pass of an old loop and of a new one, and the shots of those passes.
data SharedLoop { footage: Clip, old_shots: List<Size>, new_shots: List<Size> }

// Returns the longest first. A tie goes to a loop that hasn't changed.
fn shared_loops(olds: [Stretch], news: [Stretch]) -> List<SharedLoop> {
  (old_loops, new_loops) = (find_loops(olds), find_loops(news))
  var candidates = possible_matches(numbered(old_loops), numbered(new_loops))
  candidates.sort_by(
    found => (
      -found.length,
      old_loops[found.old_shot].first.footage != new_loops[found.new_shot].first.footage,
    )
  )
  candidates.filter_map(found => {
    (in_old, in_new) = (old_loops[found.old_shot], new_loops[found.new_shot])
    footage = try in_old.first.footage.common(in_new.first.footage)
    SharedLoop { footage, old_shots: in_old.shots, new_shots: in_new.shots }
  })
}

// Returns the first pass of each loop, with the loop's index in place of its shot's.
fn numbered(loops: [Loop]) -> List<Stretch> {
  claim every stretch in result { stretch.shot < loops.size }

  List.filled_by(loops.size, index => Stretch { ..loops[index].first, shot: index })
}
