// Deals with the footage that a cut plays over and over, as in a loop, a still or a freeze.
//
// Every old pass of a loop could be any new one, so weighing each such pair would cost the square
// of the loop's length. Two steps of the matcher weigh pairs, and each needs its own way round:
// - Pairing by places leaves loops out, by `without_shared_loops`.
// - `pair_loops` then pairs them in order, before the leftovers are weighed.
// hosts/cpp/long_loops.cpp goes over its limits without either one.
//
// `continues_freeze` is about which frame is which, and not about cost. It lets a freeze of any
// length count as one shot, so that its first frame can be a twin, and then a landmark for the
// rest.

import ../footage { Clip, max_length }
import ./ledger { Ledger }
import ./possible_matches { Coverage, possible_matches }
import ./timeline { Stretch }

// Footage that plays more often than this is a loop.
const max_plain_uses = 32

// The shots that have a pass of a loop, in order, and the first of those passes.
data Loop { shots: List<Size>, first: Stretch }

// Returns the loops in the order that they start.
fn find_loops(stretches: [Stretch]) -> List<Loop> {
  if stretches.size <= max_plain_uses { return [] }
  stretches.group_by(stretch => stretch.footage).filter_map((_, passes) => {
    if passes.size <= max_plain_uses { return none }
    Loop { shots: passes.map(pass => pass.shot), first: passes[0] }
  })
}

// Leaves out each loop that shares frames with a loop in `others`.
pub fn without_shared_loops(stretches: [Stretch], others: [Stretch]) -> List<Stretch> {
  claim every stretch in result { stretches.has(stretch) }

  other_loops = find_loops(others).map(other => other.first)
  coverage = Coverage(other_loops)
  looped = find_loops(stretches).map(found => found.first.footage)
  shared = Set.of(looped.filter(footage => coverage.count(footage) > 0))
  stretches.filter(stretch => not shared.has(stretch.footage))
}

// Pairs in order the passes of loops that have no match yet.
pub fn pair_loops(edit ledger: Ledger) {
  claim ledger.has_cuts_of(old ledger)

  old_loops = find_loops(ledger.old_cut.unmatched_stretches())
  new_loops = find_loops(ledger.new_cut.unmatched_stretches())
  for found in shared_loops(old_loops, new_loops) {
    olds = found.old_shots.filter(shot => ledger.old_cut.has_unmatched(shot, found.footage))
    news = found.new_shots.filter(shot => ledger.new_cut.has_unmatched(shot, found.footage))
    for pass in 0..min(olds.size, news.size) { ledger.pair(olds[pass], news[pass]) }
  }
}

// Frames that are in each pass of an old loop and of a new one, and the shots of those passes.
data SharedLoop { footage: Clip, is_changed: Bool, old_shots: List<Size>, new_shots: List<Size> }

// Returns the longest first. A tie goes to a loop that hasn't changed.
fn shared_loops(olds: [Loop], news: [Loop]) -> List<SharedLoop> {
  candidates = possible_matches(olds.map(found => found.first), news.map(found => found.first))
  var shared = candidates.filter_map(found => {
    (in_old, in_new) = (try loop_at(olds, found.old_at), try loop_at(news, found.new_at))
    SharedLoop {
      footage: try in_old.first.footage.common(in_new.first.footage),
      is_changed: in_old.first.footage != in_new.first.footage,
      old_shots: in_old.shots,
      new_shots: in_new.shots,
    }
  })

  shared.sort_by(found => (-found.footage.length(), found.is_changed))
  shared
}

// `at` is a position in the first pass of one of the loops. Returns that loop.
fn loop_at(loops: [Loop], at: Int) -> read Loop? {
  loops.get(loops.partition_point(found => found.first.at <= at) - 1)
}

// A freeze is one frame over and over. Returns whether this shot is in one, and isn't its first.
pub fn continues_freeze(shots: [Clip], index: Int) -> Bool {
  proved require every shot in shots { 0 < shot.end - shot.start <= max_length }

  shots.get(index) is some(shot) and shot.length() == 1 and shots.get(index - 1) == shot
}
