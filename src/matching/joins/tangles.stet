// Divides the repeats into tangles, and gives each the reading in which the most joins survive.

import ../../order { unmoved }
import ../one_edit { read_as_one_edit }
import ../uses { Run, Use }
import ./long_runs { long_runs_first }
import ./pairing { Kind, Pairing, Row }
import ./search { Reading, Tangle, best_readings, join_run }

// A tangle's search has this many steps, and more if it's small, since a step then costs less.
const least_steps = 32
const extra_work = 50_000

// The order of a use is judged among the uses that are this near to it, in either row.
const order_range = 8

// `pairing` has to pair as many uses as the labels allow, and still does afterwards. A tangle only
// changes if another reading keeps more joins, or as many joins and more frames in order. Returns
// whether any did.
pub fn keep_most_joins(edit pairing: Pairing) -> Bool {
  claim pairing.news.uses == old pairing.news.uses

  var certain = pair_unique_uses(pairing.olds.uses, pairing.news.uses), has_changed = false
  for tangle in find_tangles(certain) {
    current = tangle.reading(pairing)
    known = [current, quick_reading(certain, tangle)]
    steps = least_steps + extra_work / (1 + tangle.old_joins.size + tangle.new_joins.size)
    readings = best_readings(edit certain, tangle, known, steps)
    best = most_in_order(edit pairing, tangle, readings) else continue
    if readings[best] == current { continue }
    pairing.pair_runs(readings[best])
    has_changed = true
  }

  has_changed
}

fn pair_unique_uses(olds: [Use], news: [Use]) -> Pairing {
  var pairing = Pairing(olds, news)
  in_new = indexes_by_label(news)
  for label, in_old in indexes_by_label(olds) {
    if in_old is [only] and in_new.get(label) is some([partner]) { pairing.pair(only, partner) }
  }

  pairing
}

fn indexes_by_label(uses: [Use]) -> Map<Int, List<Size>> {
  List<Size>.filled_by(uses.size, at => at).group_by(at => uses[at].label)
}

// Joins compete if they're of the same kind, or are on the two sides of a use that's in doubt.
// Those of a kind that only one row has can't survive, and are in no tangle.
fn find_tangles(certain: Pairing) -> List<Tangle> {
  new_kinds = doubtful_joins(certain.news)
  var unvisited = Map<Kind?, Tangle>()
  for kind, old_joins in doubtful_joins(certain.olds) {
    if new_kinds.get(kind) is some(new_joins) { unvisited[kind] = Tangle { old_joins, new_joins } }
  }

  var tangles = List<Tangle>()
  for first in unvisited.keys() {
    var tangle = Tangle { old_joins: [], new_joins: [] }, waiting = List.filled(1, first)
    while waiting.pop() is some(kind) {
      decreases (unvisited.size, waiting.size)

      Tangle { old_joins, new_joins } = unvisited.swap_remove(kind) else continue
      waiting.append(kinds_beside(certain.olds, old_joins))
      waiting.append(kinds_beside(certain.news, new_joins))
      tangle.old_joins.append(old_joins)
      tangle.new_joins.append(new_joins)
    }

    if tangle.old_joins.is_empty() { continue }
    tangle.old_joins.sort()
    tangle.new_joins.sort()
    tangles.push(tangle)
  }

  tangles
}

fn doubtful_joins(row: Row) -> Map<Kind?, List<Size>> {
  List<Size>
    .filled_by(max(row.uses.size - 1, 0), join => join)
    .filter(join => row.partner(join) is none or row.partner(join + 1) is none)
    .group_by(join => row.kind(join))
}

// Returns the kinds of the joins that share a use that's in doubt with one of these.
fn kinds_beside(row: Row, joins: [Size]) -> List<Kind?> {
  var kinds = List<Kind?>()
  for join in joins {
    if join > 0 and row.is_unpaired(join) { kinds.push(row.kind(join - 1)) }
    if row.is_unpaired(join + 1) { kinds.push(row.kind(join + 1)) }
  }

  kinds
}

// A search may not get far in a big tangle, so it starts from this. It's the best reading if
// there's just one edit in the tangle, whatever has changed outside it.
fn quick_reading(certain: Pairing, tangle: Tangle) -> Reading {
  old_indexes = uses_near(tangle.old_joins, certain.olds, 0)
  new_indexes = uses_near(tangle.new_joins, certain.news, 0)
  olds = old_indexes.map(at => certain.olds.uses[at])
  news = new_indexes.map(at => certain.news.uses[at])
  runs = read_as_one_edit(olds, news) else long_runs_first(olds, news)

  var partners = Map<Int, Size>()
  for run in runs {
    for offset in 0..run.size {
      partners[old_indexes[run.old_start + offset]] = new_indexes[run.new_start + offset]
    }
  }

  tangle.old_joins.filter_map(join => {
    new_start = try partners.get(join)
    if partners.get(join + 1) != new_start + 1 { return none }
    join_run(join, new_start)
  })
}

// Returns the index of the first reading that leaves the most frames unmoved around the tangle, and
// then has the fewest uses out of turn. `pairing` is left as it was.
fn most_in_order(edit pairing: Pairing, tangle: Tangle, readings: [Reading]) -> Size? {
  claim if result is some(index) { index < readings.size }

  if readings.size == 1 { return 0 }
  var nearby = uses_near(tangle.old_joins, pairing.olds, order_range)
  nearby.append(
    uses_near(tangle.new_joins, pairing.news, order_range)
      .filter_map(at => pairing.news.partner(at))
  )
  nearby.sort()
  nearby.dedup()

  before = pairs_of(pairing, nearby)
  var scores = List<(i128, Int)>()
  for reading in readings {
    pairing.pair_runs(reading)
    pairs = pairs_of(pairing, nearby)
    scores.push((frames_in_order(pairing, pairs), -count_out_of_turn(pairing, pairs)))
    pairing.pair_runs(before)
  }

  scores.find_max_by(score => score)
}

// Returns the uses that meet at some joins, and `range` more on each side. The joins have to be in
// order.
fn uses_near(joins: [Size], row: Row, range: Size) -> List<Size> {
  claim every at in result { at < row.uses.size }

  var uses = List<Size>()
  for join in joins {
    first = max(join - range, (uses.last() else -1) + 1)
    for at in first..min(join + 2 + range, row.uses.size) { uses.push(at) }
  }

  uses
}

// Returns a run of one use for each of these old uses that has a partner.
fn pairs_of(pairing: Pairing, olds: [Size]) -> List<Run> {
  claim pairing.has_all(result)

  olds.filter_map(at => Run { old_start: at, new_start: try pairing.olds.partner(at), size: 1 })
}

fn frames_in_order(pairing: Pairing, pairs: [Run]) -> i128 {
  proved require pairing.has_all(pairs)

  matches = pairs.filter_map(pair => pairing.match_of(pair.old_start, pair.new_start))
  unmoved(matches).sum(found => i128(found.length))
}

// Counts the uses that now come before the one with the same label that they followed.
fn count_out_of_turn(pairing: Pairing, pairs: [Run]) -> Int {
  proved require pairing.has_all(pairs)

  var latest = Map<Int, Size>(), count: Size = 0
  for pair in pairs {
    label = pairing.olds.uses[pair.old_start].label
    if latest.get(label) is some(before) and before > pair.new_start { count += 1 }
    latest[label] = pair.new_start
  }

  count
}
