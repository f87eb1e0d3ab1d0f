// Finds the matches that play in the same order in both cuts.

import ./overlaps { Match }

// Chooses the heaviest set of matches that follow one another in both cuts without overlapping.
// Returns whether each match is in that set.
pub fn heaviest_in_order(matches: [Match], weight: fn(Match) -> Int) -> List<Bool> {
  claim result.size == matches.size

  indexes = List.filled_by(matches.size, index => index)
  by_old_end = indexes.sorted_by(index => matches[index].old_end())

  // This sweeps along the old cut. A chain can be continued once the sweep has passed its end.
  var finished = BestChains(matches), finished_count: Size = 0
  var totals = List.filled(matches.size, 0), previous = List<Int?>.filled(matches.size, none)
  for index in indexes.sorted_by(index => matches[index].old_at) {
    while matches[by_old_end[finished_count]].old_end() <= matches[index].old_at {
      last = by_old_end[finished_count]
      finished.offer(matches[last].new_end(), Chain { total: totals[last], last })
      finished_count += 1
    }

    before = finished.best_ending_by(matches[index].new_at)
    totals[index] = before.total + weight(matches[index])
    previous[index] = before.last
  }

  var is_chosen = List.filled(matches.size, false), next: Int? = totals.find_max_by(total => total)
  while next is some(index) {
    is_chosen[index] = true
    next = previous[index]
  }

  is_chosen
}

// Matches that are in order, given by their total weight and the index of the last one.
data Chain { total: Int = 0, last: Int? = none }

// A Fenwick tree of the heaviest chains, by where they end in the new cut.
type BestChains { ends: List<Int>, tree: List<Chain> }

fn BestChains.new(matches: [Match]) -> BestChains {
  var ends = matches.map(found => found.new_end())
  ends.sort()
  ends.dedup()
  BestChains { tree: List.filled(ends.size, Chain {}), ends }
}

fn BestChains.offer(edit self, end: Int, chain: Chain) {
  var node = @ends.partition_point(other => other < end)
  while node < @tree.size {
    if chain.total > @tree[node].total { @tree[node] = chain }
    node |= node + 1
  }
}

fn BestChains.best_ending_by(self, position: Int) -> Chain {
  var best = Chain {}, count = @ends.partition_point(end => end <= position)
  while count > 0 {
    if @tree[count - 1].total > best.total { best = @tree[count - 1] }
    count &= count - 1
  }

  best
}
