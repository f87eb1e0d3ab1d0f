// Says which use in an old row has become which in a new one.
//
// A join is where two uses meet, and has the index of the first. It survives if their partners meet
// in the same order.

import ../../overlaps { Match }
import ../uses { Run, Use }

// The labels on the two sides of a join.
pub data Kind { before: Int, after: Int }

pub type Row { pub readonly uses: List<Use>, partners: List<Size?> }
  claim @partners.size == @uses.size

fn Row.new(uses: [Use]) -> Row { Row { uses, partners: List<Size?>.filled(uses.size, none) } }

pub fn Row.partner(self, at: Int) -> Size? { try @partners.get(at) }

fn Row.set_partner(edit self, at: Size?, partner: Size?) {
  if at is some(index) and index < @partners.size { @partners[index] = partner }
}

// Returns whether the row has this use, and it has no partner.
pub fn Row.is_unpaired(self, at: Int) -> Bool { @partners.get(at) is some(none) }

// Returns whether both rows have these uses, with the same label.
fn Row.is_like(self, at: Int, other: Row, other_at: Int) -> Bool {
  @uses.get(at) is some(use) and other.uses.get(other_at)?.label == use.label
}

pub fn Row.can_pair(self, at: Int, other: Row, other_at: Int) -> Bool {
  claim if result { 0 <= at < @uses.size and 0 <= other_at < other.uses.size }

  @is_unpaired(at) and other.is_unpaired(other_at) and @is_like(at, other, other_at)
}

pub fn Row.kind(self, join: Size) -> Kind? {
  Kind { before: try @uses.get(join)?.label, after: try @uses.get(join + 1)?.label }
}

// Returns whether neither the first nor the last of some uses has a partner.
pub fn Row.has_free_ends(self, start: Size, size: Size) -> Bool {
  @is_unpaired(start) and @is_unpaired(start + size - 1)
}

pub fn Row.is_free(self, join: Size) -> Bool { @has_free_ends(join, 2) }

// If just one of a join's uses has a partner, returns the join beside it that this could become.
pub fn Row.opening(self, join: Size, other: Row) -> Size? {
  match (@partner(join), @partner(join + 1)) {
    (some(before), none) if @can_pair(join + 1, other, before + 1) => before
    (none, some(after)) if @can_pair(join, other, after - 1) => after - 1
    else => none
  }
}

pub type Pairing { pub readonly olds: Row, pub readonly news: Row }
  claim @olds.points_into(@news) and @news.points_into(@olds)
  claim every method {
    @olds.uses == old @olds.uses and @news.uses == old @news.uses
  }

spec fn Row.points_into(self, other: Row) -> Bool {
  every partner in @partners {
    if partner is some(at) { at < other.uses.size }
  }
}

pub spec fn Pairing.has_all(self, runs: [Run]) -> Bool {
  every run in runs { run.size > 0 and run.fits(@olds.uses.size, @news.uses.size) }
}

// Nothing is paired at first.
pub fn Pairing.new(olds: [Use], news: [Use]) -> Pairing {
  Pairing { olds: Row(olds), news: Row(news) }
}

// Pairs two uses if they have the same label, and pairs any partners that they had with each other.
pub fn Pairing.pair(edit self, in_old: Int, in_new: Int) {
  if not @olds.is_like(in_old, @news, in_new) { return }
  (left_in_old, left_in_new) = (@news.partner(in_new), @olds.partner(in_old))
  @olds.set_partner(left_in_old, left_in_new)
  @news.set_partner(left_in_new, left_in_old)
  @olds.set_partner(in_old, in_new)
  @news.set_partner(in_new, in_old)
}

pub fn Pairing.pair_runs(edit self, runs: [Run]) {
  for run in runs {
    for offset in 0..run.size { @pair(run.old_start + offset, run.new_start + offset) }
  }
}

pub fn Pairing.unpair(edit self, in_old: Size) {
  @news.set_partner(@olds.partner(in_old), none)
  @olds.set_partner(in_old, none)
}

// Returns the longest run that could be paired, of those that would pair these two uses.
pub fn Pairing.run_through(self, in_old: Size, in_new: Size) -> Run {
  claim if in_old <= @olds.uses.size and in_new <= @news.uses.size {
    result.fits(@olds.uses.size, @news.uses.size)
  }

  var behind: Size = 0, ahead: Size = 0
  while @olds.can_pair(in_old - behind - 1, @news, in_new - behind - 1) { behind += 1 }
  while @olds.can_pair(in_old + ahead, @news, in_new + ahead) { ahead += 1 }
  Run { old_start: in_old - behind, new_start: in_new - behind, size: behind + ahead }
}

// Returns the run of two uses that meet at this old join, if it survives.
pub fn Pairing.survivor(self, join: Size) -> Run? {
  new_start = try @olds.partner(join)
  if @olds.partner(join + 1) != new_start + 1 { return none }
  Run { old_start: join, new_start, size: 2 }
}

// A row is a cut with its uses for shots. So this returns the match that two uses have if they're
// paired, or none if they have no frames, as at the ends of a cut.
pub fn Pairing.match_of(self, old_shot: Size, new_shot: Size) -> Match? {
  proved require old_shot < @olds.uses.size, new_shot < @news.uses.size

  (in_old, in_new) = (@olds.uses[old_shot], @news.uses[new_shot])
  length = min(in_old.length, in_new.length)
  if length == 0 { return none }
  Match { old_shot, new_shot, old_at: in_old.at, new_at: in_new.at, length }
}
