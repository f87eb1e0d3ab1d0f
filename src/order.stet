// Finds the matches that play in the same order in both cuts.

part proofs/order

import ./overlaps { Match }

// The chosen matches are in order, and each of the others is out of order with one of them.
pub spec fn is_full_order(is_chosen: [Bool], matches: [Match]) -> Bool {
  is_chosen.size == matches.size
    and (every i in 0..matches.size {
      every j in 0..matches.size {
        if is_chosen[i] and is_chosen[j] and i != j { matches[i].is_in_order_with(matches[j]) }
      }
    })
    and every i in 0..matches.size {
      is_chosen[i]
        or any j in 0..matches.size { is_chosen[j] and not matches[i].is_in_order_with(matches[j]) }
    }
}

// The limit on a weight keeps the total of any chain in range.
pub spec fn are_weights(weights: [Int], matches: [Match]) -> Bool {
  weights.size == matches.size
    and every index, weight in weights { 0 < weight <= 8 * matches[index].length }
}

// The matches at these indexes follow one another in both cuts.
pub spec fn is_chain(indexes: [Int], matches: [Match]) -> Bool {
  (every index in indexes { 0 <= index < matches.size })
    and every i in 1..indexes.size { matches[indexes[i - 1]].is_before(matches[indexes[i]]) }
}

pub spec fn chain_weight(indexes: [Int], weights: [Int]) -> Int {
  indexes.sum(index => weights.get(index) else 0)
}

pub spec fn chosen_weight(is_chosen: [Bool], weights: [Int]) -> Int {
  range_list(0, weights.size)
    .sum(index => if is_chosen.get(index) == true { weights.get(index) else 0 } else { 0 })
}

// When shots change places, the most frames possible stay put. Returns whether each match does.
pub fn stays_put(matches: [Match]) -> List<Bool> {
  heaviest_in_order(matches, matches.map(found => found.length))
}

// Returns the matches that stay put.
pub fn unmoved(matches: [Match]) -> List<Match> {
  var kept = List<Match>()
  for index, stays in stays_put(matches) {
    if stays { kept.push(matches[index]) }
  }

  kept
}

// Chooses the heaviest set of matches that follow one another in both cuts without overlapping.
// Returns whether each match is in that set.
pub fn heaviest_in_order(matches: [Match], weights: [Int]) -> List<Bool> {
  proved require are_weights(weights, matches)
  claim is_full_order(result, matches)
  claim every chain: List<Int> {
    if is_chain(chain, matches) {
      chain_weight(chain, weights) <= chosen_weight(result, weights)
    }
  }

  links = link_matches(matches, weights)
  var is_chosen = List.filled(matches.size, false)
  var next: Int? = links.find_max_by(link => link.total)
  spec best = if next is some(n) { links[n].total } else { 0 }
  prove every chain: List<Int> {
    if is_chain(chain, matches) { chain_weight(chain, weights) <= best }
  } by {
    links_bound_chains(links, matches, weights, chain)
  }

  while next is some(index) {
    decreases if next is some(n) { matches[n].old_at + 1 } else { 0 }
    invariant if next is some(n) {
      0 <= n < matches.size and every j in 0..matches.size {
        if is_chosen[j] { matches[n].is_before(matches[j]) }
      }
    }

    invariant chosen_weight(is_chosen, weights) + (if next is some(n) { links[n].total } else { 0 })
      == best

    // A match that would fit in ahead of those chosen so far is no better than the next one.
    invariant every i in 0..matches.size {
      is_chosen[i]
        or (any j in 0..matches.size {
          is_chosen[j] and not matches[i].is_in_order_with(matches[j])
        })
        or (next is some(n) and links[i].total <= links[n].total)
    }

    proof choosing_adds_weight(is_chosen, weights, index)
    is_chosen[index] = true
    next = links[index].previous
  }

  is_chosen
}

// The heaviest chain that ends with some match: its weight, and the match before that one.
data Link { total: Int = 0, previous: Int? = none }

// Returns a link for each match.
fn link_matches(matches: [Match], weights: [Int]) -> List<Link> {
  proved require are_weights(weights, matches)
  claim result.size == matches.size
  claim every index in 0..matches.size { is_best_link(result, matches, weights, index) }

  by_old_at = sorted_indexes(matches.map(found => found.old_at))
  by_old_end = sorted_indexes(matches.map(found => found.old_end()))

  // This sweeps along the old cut. A chain can be continued once the sweep has passed its end.
  var finished = BestChains(matches), finished_count: Size = 0
  var links = List.filled(matches.size, Link {})
  for done, index in by_old_at {
    invariant every i in by_old_at[..done] { is_best_link(links, matches, weights, i) }
    invariant every i in by_old_end[..finished_count] {
      finished.has_at_least(matches[i].new_at + matches[i].length, links[i].total)
    }

    invariant every i in by_old_end[..finished_count] {
      every j in by_old_at[done..] { matches[i].old_at + matches[i].length <= matches[j].old_at }
    }

    invariant finished.has_only(by_old_end[..finished_count], links, matches)

    proof earlier_starts_are_done(by_old_at, done, matches)
    while matches[by_old_end[finished_count]].old_end() <= matches[index].old_at {
      invariant finished_count <= matches.size and finished.is_for(matches)
      invariant every i in by_old_end[..finished_count] {
        finished.has_at_least(matches[i].new_at + matches[i].length, links[i].total)
      }

      invariant every i in by_old_end[..finished_count] {
        matches[i].old_at + matches[i].length <= matches[index].old_at
      }

      invariant finished.has_only(by_old_end[..finished_count], links, matches)

      last = by_old_end[finished_count]
      finished.offer(matches[last].new_end(), Chain { total: links[last].total, last })
      finished_count += 1
    }

    before = finished.best_ending_by(matches[index].new_at)
    prove every i in 0..matches.size {
      if matches[i].is_before(matches[index]) { links[i].total <= before.total }
    }

    prove if before.last is some(i) {
      0 <= i < matches.size
        and matches[i].is_before(matches[index])
        and before.total == links[i].total
    } else {
      before.total == 0
    }

    prove if before.last is some(i) { is_best_link(links, matches, weights, i) }
    link = Link { total: before.total + weights[index], previous: before.last }

    // This link is the best for its match, and none of the earlier links depends on it.
    proof linking_keeps_the_best(links, link, by_old_at[..done], index, matches, weights)
    links[index] = link
  }

  links
}

// Returns each index of `keys` once, in the order of their keys. Ties keep their order.
fn sorted_indexes(keys: [Int]) -> List<Int> {
  claim result.size == keys.size and every index in result { 0 <= index < keys.size }
  claim every index in 0..keys.size { result.has(index) }
  claim every j in 0..result.size {
    every i in 0..j {
      result[i] != result[j] and keys[result[i]] <= keys[result[j]]
    }
  }

  var indexes = List.filled_by(keys.size, index => index)
  indexes.sort_by(index => keys[index])
  indexes
}

// Matches that are in order, given by their total weight and the index of the last one.
data Chain { total: Int = 0, last: Int? = none }

// A Fenwick tree of the heaviest chains, by where they end in the new cut.
type BestChains { ends: List<Int>, tree: List<Chain> }
  claim @tree.size == @ends.size
  claim every j in 0..@ends.size {
    every i in 0..j { @ends[i] < @ends[j] }
  }

fn BestChains.new(matches: [Match]) -> BestChains {
  claim result.is_for(matches) and every chain in result.tree { chain == Chain {} }

  var ends = matches.map(found => found.new_end())
  ends.sort()
  ends.dedup()
  BestChains { tree: List.filled(ends.size, Chain {}), ends }
}

fn BestChains.offer(edit self, end: Int, chain: Chain) {
  proved require @ends.has(end)
  claim @ends == old @ends and @has_at_least(end, chain.total)
  claim every node, best in @tree {
    best == (old @tree)[node]
      or (best == chain and end <= @ends[node] and chain.total > (old @tree)[node].total)
  }

  var node = @ends.partition_point(other => other < end)
  spec rank = node
  while node < @tree.size {
    invariant rank <= node and @tree.size == @ends.size
    invariant every other in rank..min(node, @tree.size) {
      if first_under(other) <= rank { @tree[other].total >= chain.total }
    }

    if chain.total > @tree[node].total { @tree[node] = chain }

    // None of the nodes that are skipped stands for this end.
    prove every other in node + 1..min(node | (node + 1), @tree.size) { first_under(other) > node }

    node |= node + 1
  }
}

fn BestChains.best_ending_by(self, position: Int) -> Chain {
  claim result.total >= 0
  claim result == Chain {}
    or any node, chain in @tree { chain == result and @ends[node] <= position }
  claim every rank, end in @ends {
    if end <= position { @is_counted_in(rank, result) }
  }

  var best = Chain {}, count = @ends.partition_point(end => end <= position)
  spec all = count
  while count > 0 {
    // The nodes that have been visited stand for all the ends from `count` on.
    invariant every rank in count..all { @is_counted_in(rank, best) }

    if @tree[count - 1].total > best.total { best = @tree[count - 1] }
    count &= count - 1
  }

  best
}
