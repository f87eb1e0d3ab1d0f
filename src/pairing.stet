// Says which use in an old row has become which in a new one.
//
// A join is where two uses meet, and has the index of the first. It survives if their partners meet
// in the same order.

import ./uses { Run, Use }

// The labels on the two sides of a join.
pub data Kind { before: Int, after: Int }

pub type Row { pub readonly uses: List<Use>, partners: List<Size?> }
  claim @partners.size == @uses.size

fn Row.new(uses: [Use]) -> Row { Row { uses, partners: List<Size?>.filled(uses.size, none) } }

pub fn Row.partner(self, at: Int) -> Size? { try @partners.get(at) }

fn Row.set_partner(edit self, at: Size?, partner: Size?) {
  if at is some(index) and index < @partners.size { @partners[index] = partner }
}

// Returns the label of a use that has no partner yet.
fn Row.free_label(self, at: Int) -> Int? {
  if @partner(at) is none { @uses.get(at)?.label } else { none }
}

pub fn Row.can_pair(self, at: Int, other: Row, other_at: Int) -> Bool {
  claim if result { 0 <= at < @uses.size and 0 <= other_at < other.uses.size }

  @free_label(at) is some(label) and other.free_label(other_at) == label
}

pub fn Row.kind(self, join: Size) -> Kind? {
  Kind { before: try @uses.get(join)?.label, after: try @uses.get(join + 1)?.label }
}

// Returns whether neither the first nor the last of some uses has a partner.
pub fn Row.has_free_ends(self, start: Size, size: Size) -> Bool {
  @partner(start) is none and @partner(start + size - 1) is none
}

pub fn Row.is_free(self, join: Size) -> Bool { @has_free_ends(join, 2) }

// If just one of a join's uses has a partner, returns the join beside it that this could become.
pub fn Row.opening(self, join: Size, other: Row) -> Size? {
  match (@partner(join), @partner(join + 1)) {
    (some(before), none) if @can_pair(join + 1, other, before + 1) => before
    (none, some(after)) if @can_pair(join, other, after - 1) => after - 1
    else => none
  }
}

pub type Pairing { pub readonly olds: Row, pub readonly news: Row }

// Nothing is paired at first.
pub fn Pairing.new(olds: [Use], news: [Use]) -> Pairing {
  Pairing { olds: Row(olds), news: Row(news) }
}

// Pairs two uses, and pairs any partners that they had with each other.
pub fn Pairing.pair(edit self, in_old: Size, in_new: Size) {
  (left_in_old, left_in_new) = (@news.partner(in_new), @olds.partner(in_old))
  @olds.set_partner(left_in_old, left_in_new)
  @news.set_partner(left_in_new, left_in_old)
  @olds.set_partner(in_old, in_new)
  @news.set_partner(in_new, in_old)
}

pub fn Pairing.pair_runs(edit self, runs: [Run]) {
  for run in runs {
    for offset in 0..run.size { @pair(run.old_start + offset, run.new_start + offset) }
  }
}

pub fn Pairing.unpair(edit self, in_old: Size) {
  @news.set_partner(@olds.partner(in_old), none)
  @olds.set_partner(in_old, none)
}

// Returns the longest run that could be paired, of those that would pair these two uses.
pub fn Pairing.run_through(self, in_old: Size, in_new: Size) -> Run {
  var behind: Size = 0, ahead: Size = 0
  while @olds.can_pair(in_old - behind - 1, @news, in_new - behind - 1) { behind += 1 }
  while @olds.can_pair(in_old + ahead, @news, in_new + ahead) { ahead += 1 }
  Run { old_start: in_old - behind, new_start: in_new - behind, size: behind + ahead }
}

// Returns the run of two uses that meet at this old join, if it survives.
pub fn Pairing.survivor(self, join: Size) -> Run? {
  new_start = try @olds.partner(join)
  if @olds.partner(join + 1) != new_start + 1 { return none }
  Run { old_start: join, new_start, size: 2 }
}
