// Recognizes a recut that only deletes, inserts or moves one stretch of uses.
//
// No pairing keeps more joins than that edit does. Rows that differ break at least one join of the
// shorter, as a deletion or an insertion does, and a new order breaks at least three, as a move
// does. Finding the edit takes linear time, however the uses repeat.

import ./landmarks { Landmarks, Section }
import ./ledger { Ledger }
import ./uses { Run, Use }

// If one edit explains the whole recut, this pairs the shots that it keeps.
pub fn pair_film_after_one_edit(edit ledger: Ledger, olds: [Use], news: [Use]) {
  proved require olds.size == ledger.old_cut.shots.size, news.size == ledger.new_cut.shots.size
  claim ledger.has_cuts_of(old ledger)

  film = Section { old_start: 0, old_end: olds.size, new_start: 0, new_end: news.size }
  pair_after_one_edit(edit ledger, olds, news, film)
}

// Does the same for each section between the landmarks that haven't moved.
pub fn pair_sections_after_one_edit(edit ledger: Ledger, olds: [Use], news: [Use]) {
  proved require olds.size == ledger.old_cut.shots.size, news.size == ledger.new_cut.shots.size
  claim ledger.has_cuts_of(old ledger)

  for section in Landmarks.unmoved(ledger.matches).sections(olds.size, news.size) {
    pair_after_one_edit(edit ledger, olds, news, section)
  }
}

fn pair_after_one_edit(edit ledger: Ledger, olds: [Use], news: [Use], section: Section) {
  proved require olds.size == ledger.old_cut.shots.size, news.size == ledger.new_cut.shots.size
  claim ledger.has_cuts_of(old ledger)

  Section { old_start, old_end, new_start, new_end } = section
  old_uses = olds.slice(old_start, old_end) else return
  new_uses = news.slice(new_start, new_end) else return
  for run in read_as_one_edit(old_uses, new_uses) else [] {
    for offset in 0..run.size {
      ledger.pair(old_start + run.old_start + offset, new_start + run.new_start + offset)
    }
  }
}

// Returns the runs that one edit leaves, or none if no one edit turns the old row into the new one.
pub fn read_as_one_edit(olds: [Use], news: [Use]) -> List<Run>? {
  claim if result is some(runs) {
    every run in runs { run.fits(olds.size, news.size) }
  }

  (old_labels, new_labels) = (olds.map(use => use.label), news.map(use => use.label))
  head = old_labels.common_prefix(new_labels).size
  tail = old_labels[head..].common_suffix(new_labels[head..]).size
  if head + tail == min(olds.size, news.size) {
    return [
      Run { old_start: 0, new_start: 0, size: head },
      Run { old_start: olds.size - tail, new_start: news.size - tail, size: tail },
    ]
  }

  if olds.size != news.size { return none }
  exchanges = find_exchanges(old_labels, new_labels, head, olds.size - head - tail)
  Exchange { start, first, second } = try exchanges.min_by(found => found.cost(olds, news))
  end = start + first + second
  [
    Run { old_start: 0, new_start: 0, size: start },
    Run { old_start: start, new_start: start + second, size: first },
    Run { old_start: start + first, new_start: start, size: second },
    Run { old_start: end, new_start: end, size: olds.size - end },
  ]
}

// A move is two neighboring stretches changing places. These are their sizes, in the old order.
data Exchange { start: Size, first: Size, second: Size }

spec fn Exchange.fits(self, size: Int) -> Bool {
  @first > 0 and @second > 0 and @start + @first + @second <= size
}

// Order breaks a tie, so it's best to move the fewest frames, and then to pass the fewest.
fn Exchange.cost(self, olds: [Use], news: [Use]) -> (Int, Int) {
  proved require @fits(olds.size), olds.size == news.size

  first_length = olds[@start + @first].at - olds[@start].at
  second_length = news[@start + @second].at - news[@start].at
  (min(first_length, second_length), max(first_length, second_length))
}

// The rows agree on their first `head` labels, and again after the `span` that follows those.
//
// An exchange can start inside the head, if its stretches open alike. But it needn't start a whole
// stretch back, since the shorter would then open the longer, and could pass just the rest of it.
// So both stretches take in the first difference, and each lies within one agreement there.
fn find_exchanges(olds: [Int], news: [Int], head: Size, span: Size) -> List<Exchange> {
  proved require head <= olds.size, olds.size == news.size
  claim every found in result { found.fits(olds.size) }

  // The second stretch comes earlier by the size of the first, and the first later by the second's.
  (earlier, later) = (agreements(news, olds, head), agreements(olds, news, head))
  likely_sizes(earlier, later).filter_map(((first, second)) => {
    (of_second, of_first) = (try earlier.get(first), try later.get(second))
    back = max(0, max(second - of_second.ahead, first - of_first.ahead))
    if back > min(of_first.behind, of_second.behind) or back >= min(first, second) { return none }
    if first + second - back < span { return none }
    Exchange { start: head - back, first, second }
  })
}

// Returns the sizes of the two stretches that are worth trying.
//
// An exchange can slide towards the tail until it starts at the first difference, or a stretch
// reaches the end of its agreement. If it stops at the difference, one of the stretches is just the
// rest of its agreement. If it stops sooner, the two agreements end at the same place.
fn likely_sizes(earlier: [Agreement], later: [Agreement]) -> List<(Size, Size)> {
  var sizes = earlier.map(found => (found.shift, found.ahead))
  sizes.append(later.map(found => (found.ahead, found.shift)))

  var later_by_end = later.filter(found => found.ahead > 0).group_by(found => found.end())
  for end, group in earlier.filter(found => found.ahead > 0).group_by(found => found.end()) {
    // For each of the group, this finds the least shift that's at least as long as the agreement
    // runs ahead, and that agrees far enough behind to make up the difference.
    var waiting = later_by_end.swap_remove(end) else continue
    var open = List<Agreement>()
    for found in group {
      while waiting.last() is some(other) and other.shift >= found.ahead {
        open.push(other)
        waiting.pop()
      }

      while open.last() is some(other) and other.shift - other.behind > found.ahead { open.pop() }
      if open.last() is some(other) { sizes.push((found.shift, other.shift)) }
    }
  }

  sizes
}

// How many labels agree behind and ahead of a place in one row, and a place `shift` later in the
// other.
data Agreement { shift: Size, behind: Size, ahead: Size }

fn Agreement.end(self) -> Int { @shift + @ahead }

// Returns the agreement at each shift, in order from 0.
fn agreements(row: [Int], other: [Int], at: Size) -> List<Agreement> {
  proved require at <= row.size, row.size == other.size
  claim every shift, found in result { found.behind <= at and at + shift + found.ahead <= row.size }

  ahead = prefix_lengths(row[at..], other[at..])
  behind = prefix_lengths(row[..at].reversed(), other.reversed())
  List.filled_by(ahead.size, shift => Agreement {
    shift,
    behind: behind[row.size - at - shift],
    ahead: ahead[shift],
  })
}

// For each place in `text`, and for its end, returns how much of `pattern` starts there. This is
// the Z algorithm.
fn prefix_lengths(pattern: [Int], text: [Int]) -> List<Size> {
  claim result.size == text.size + 1
  claim every at, length in result { length <= min(pattern.size, text.size - at) }

  labels = pattern + text

  // `start..end` is the copy of a prefix that reaches furthest.
  var lengths = List<Size>.filled(labels.size + 1, 0), start: Size = 0, end: Size = 0
  for at in 1..labels.size {
    invariant lengths.size == labels.size + 1 and end <= labels.size

    var length: Size = if at < end { min(end - at, lengths[at - start]) } else { 0 }
    while at + length < labels.size and labels[length] == labels[at + length] { length += 1 }
    lengths[at] = length
    if at + length > end { (start, end) = (at, at + length) }
  }

  lengths[pattern.size..].map(length => min(length, pattern.size))
}
