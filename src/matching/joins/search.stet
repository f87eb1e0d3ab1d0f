// Searches for the readings of some repeats in which the most joins survive.
//
// That's NP-hard in general, so the search has a limit. It goes a run at a time. Where a pair of
// uses is followed or led by more that could be paired, a best reading either pairs that whole run,
// or keeps one of the two joins at its far end in some other way. If it did neither, pairing the
// run would gain a join and lose none.

import ../uses { Run }
import ./pairing { Kind, Pairing, Row }

// Joins of each row, in order, that compete with each other and with no others.
pub data Tangle { old_joins: List<Size>, new_joins: List<Size> }

// The joins that survive, in the old row's order. Each is a run of two uses.
pub type Reading = List<Run>

pub fn Tangle.reading(self, pairing: Pairing) -> Reading {
  @old_joins.filter_map(join => pairing.survivor(join))
}

// The most readings that are kept, of those that have as many joins as each other.
const max_ties = 32

// Returns the best readings that are found in `max_steps` steps, each of which looks at the whole
// tangle. Any of the `known` ones that are as good come first. `pairing` has the uses that aren't
// in doubt, and is left as it was.
pub fn best_readings(
  edit pairing: Pairing,
  tangle: Tangle,
  known: [Reading],
  max_steps: Size,
) -> List<Reading> {
  var search = Search { choices: [Choice { depth: 0, first_join: 0, run: none }] }
  for reading in known { search.offer(reading) }
  for _ in 0..max_steps {
    choice = search.choices.pop() else break
    search.go_back(edit pairing, choice.depth)
    if choice.run is some(run) { search.pair(edit pairing, run) }
    search.step(edit pairing, tangle, choice.first_join)
  }

  search.go_back(edit pairing, 0)
  search.best
}

// A way to go on from when `depth` uses had been paired. Old joins before `first_join` have been
// tried already, so no run starts from them.
data Choice { depth: Size, first_join: Size, run: Run? }

type Search {
  // The last is tried first.
  choices: List<Choice>,
  // The old uses that have been paired, in that order.
  trail: List<Size> = [],
  best: List<Reading> = [],
}

// Returns whether a reading with this many joins would be kept.
fn Search.wants(self, joins: i128) -> Bool {
  most = @best.first()?.size else return true
  joins > most or (joins == most and @best.size < max_ties)
}

fn Search.offer(edit self, take reading: Reading) {
  if not @wants(reading.size) { return }
  @best.retain(other => other.size == reading.size)
  @best.push_unique(reading)
}

fn Search.pair(edit self, edit pairing: Pairing, run: Run) {
  for offset in 0..run.size {
    (in_old, in_new) = (run.old_start + offset, run.new_start + offset)
    if not pairing.olds.can_pair(in_old, pairing.news, in_new) { continue }
    pairing.pair(in_old, in_new)
    @trail.push(in_old)
  }
}

fn Search.go_back(edit self, edit pairing: Pairing, depth: Size) {
  for in_old in @trail.split_off(min(depth, @trail.size)) { pairing.unpair(in_old) }
}

// Adds the ways to go on from a pairing, or offers its reading if there are none.
fn Search.step(edit self, edit pairing: Pairing, tangle: Tangle, first_join: Size) {
  free = FreeJoins {
    olds: free_by_kind(pairing.olds, tangle.old_joins.filter(join => join >= first_join)),
    news: free_by_kind(pairing.news, tangle.new_joins),
  }

  reading = tangle.reading(pairing)
  openings = tangle.old_joins.filter_map(join => opening_at(pairing, join))
  if not @wants(free.most_that_survive() + reading.size + openings.size) { return }

  // A run that has no rival is in every best reading.
  contests = openings.map(opening => free.contest(pairing, opening))
  easiest = contests.find_min_by(contest => contest)
  if easiest is some(index) and contests[index] == (0, 0) {
    for other, opening in openings {
      if contests[other] == (0, 0) { @pair(edit pairing, opening.run) }
    }

    @add_choice(first_join, none)
  } else if easiest is some(index) {
    (in_old, in_new) = free.rivals(pairing, openings[index], Int.max_value())
    for run in reverse in_old + in_new { @add_choice(first_join, run) }
    @add_choice(first_join, openings[index].run)
  } else if free.first_shared() is some((join, new_joins)) {
    @add_choice(join + 1, none)
    for new_join in reverse new_joins { @add_choice(join, join_run(join, new_join)) }
  } else {
    @offer(reading)
  }
}

fn Search.add_choice(edit self, first_join: Size, run: Run?) {
  @choices.push(Choice { depth: @trail.size, first_join, run })
}

pub fn join_run(old_start: Size, new_start: Size) -> Run { Run { old_start, new_start, size: 2 } }

// The longest run that could be paired beside a pair of uses, and the joins at its far end. One of
// those is -1 if the run reaches the head of that row.
data Opening { run: Run, old_far: Int, new_far: Int }

fn opening_at(pairing: Pairing, old_join: Size) -> Opening? {
  new_join = try pairing.olds.opening(old_join, pairing.news)
  if pairing.olds.partner(old_join) is none {
    run = pairing.run_through(old_join, new_join)
    Opening { run, old_far: run.old_start - 1, new_far: run.new_start - 1 }
  } else {
    run = pairing.run_through(old_join + 1, new_join + 1)
    Opening { run, old_far: old_join + run.size, new_far: new_join + run.size }
  }
}

// The joins between uses that have no partners yet.
data FreeJoins { olds: Map<Kind?, List<Size>>, news: Map<Kind?, List<Size>> }

fn free_by_kind(row: Row, joins: [Size]) -> Map<Kind?, List<Size>> {
  joins.filter(join => row.is_free(join)).group_by(join => row.kind(join))
}

fn FreeJoins.most_that_survive(self) -> i128 {
  @olds
    .map((kind, joins) => min(joins.size, @news.get(kind)?.size else 0))
    .sum(count => i128(count))
}

// Returns the first old join that could survive, and the new joins that it could become.
fn FreeJoins.first_shared(self) -> (Size, List<Size>)? {
  for kind, joins in @olds {
    if @news.get(kind) is some(new_joins) { return (try joins.first(), new_joins) }
  }

  none
}

// Returns up to `limit` other ways to keep each of the joins at the far end of a run.
fn FreeJoins.rivals(
  self,
  pairing: Pairing,
  opening: Opening,
  limit: Int,
) -> (List<Run>, List<Run>) {
  proved require limit >= 0

  Pairing { olds, news } = pairing
  var in_old = List<Run>(), in_new = List<Run>()
  if Size.of(opening.old_far) is some(far) {
    if olds.opening(far, news) == opening.new_far { return ([], []) }  // The run itself keeps both.
    in_old = counterparts(far, olds, news, @news, limit).map(join => join_run(far, join))
  }

  if Size.of(opening.new_far) is some(far) {
    in_new = counterparts(far, news, olds, @olds, limit).map(join => join_run(join, far))
  }

  (in_old, in_new)
}

// Every run's rivals are counted at every step, and in a loop each has as many as there are passes.
// So the count stops here, which still tells none, one, two and many apart. It decides which run is
// tried first, so another number would break some ties differently.
const max_rivals_counted = 3

// Says roughly how many rivals a run has, at the join that has fewer and at the other. If one has
// none, pairing the run can't cost a join. So such runs go first, in case the search is cut short.
fn FreeJoins.contest(self, pairing: Pairing, opening: Opening) -> (Int, Int) {
  (in_old, in_new) = @rivals(pairing, opening, max_rivals_counted)
  (min(in_old.size, in_new.size), max(in_old.size, in_new.size))
}

// Returns up to `limit` joins of the other row that this one could become.
fn counterparts(
  join: Size,
  row: Row,
  other: Row,
  free: Map<Kind?, List<Size>>,
  limit: Int,
) -> List<Size> {
  proved require limit >= 0

  if row.opening(join, other) is some(found) { return [found] }
  if not row.is_free(join) { return [] }
  joins = free.get(row.kind(join)) else return []
  joins.first_items(limit).list()
}
