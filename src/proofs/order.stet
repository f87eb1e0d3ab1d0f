// The terms in which the search for the heaviest order is proved.

part of order

// The link continues a chain that it can follow, and no other such chain is heavier.
spec fn is_best_link(links: [Link], matches: [Match], weights: [Int], index: Int) -> Bool {
  if not (0 <= index < matches.size and links.size == matches.size == weights.size) { return false }
  link = links[index]
  before = link.total - weights[index]
  0 <= before <= 8 * matches[index].old_at
    and (if link.previous is some(i) {
      0 <= i < matches.size and matches[i].is_before(matches[index]) and links[i].total == before
    } else {
      before == 0
    })
    and every i in 0..matches.size {
      if matches[i].is_before(matches[index]) { links[i].total <= before }
    }
}

// The sweep has linked each match that starts before this one, and none that starts after it.
proof fn earlier_starts_are_done(by_old_at: [Int], done: Int, matches: [Match]) {
  require 0 <= done < by_old_at.size, every index in by_old_at { 0 <= index < matches.size }
  require every index in 0..matches.size { by_old_at.has(index) }
  require every j in 0..by_old_at.size {
    every i in 0..j {
      by_old_at[i] != by_old_at[j] and matches[by_old_at[i]].old_at <= matches[by_old_at[j]].old_at
    }
  }

  spec start = matches[by_old_at[done]].old_at
  claim every index, found in matches {
    if found.old_at < start { by_old_at[..done].has(index) }
  }

  claim every index in by_old_at[..done] {
    index != by_old_at[done] and matches[index].old_at <= start
  }
}

proof fn linking_keeps_the_best(
  links: [Link],
  link: Link,
  done: [Int],
  index: Int,
  matches: [Match],
  weights: [Int],
) {
  spec before = link.total - weights[index]

  require are_weights(weights, matches), links.size == matches.size, 0 <= index < matches.size
  require every i in done {
    is_best_link(links, matches, weights, i)
      and i != index
      and matches[i].old_at <= matches[index].old_at
  }

  require every i, found in matches {
    if found.is_before(matches[index]) { links[i].total <= before }
  }

  require if link.previous is some(i) {
    is_best_link(links, matches, weights, i)
      and matches[i].is_before(matches[index])
      and links[i].total == before
  } else {
    before == 0
  }

  claim every i in done + [index] {
    is_best_link(links.with_item_at(index, link), matches, weights, i)
  }
}

proof fn links_bound_chains(links: [Link], matches: [Match], weights: [Int], chain: [Int]) {
  require is_chain(chain, matches), links.size == matches.size
  require every index in 0..matches.size { is_best_link(links, matches, weights, index) }
  claim chain_weight(chain, weights)
    <= if chain.last() is some(last) { links[last].total } else { 0 }
  decreases chain.size

  if chain.last() is some(last) {
    links_bound_chains(links, matches, weights, chain[..chain.size - 1])
  }
}

proof fn choosing_adds_weight(is_chosen: [Bool], weights: [Int], index: Int) {
  require 0 <= index < is_chosen.size, is_chosen.size == weights.size, not is_chosen[index]
  claim chosen_weight(is_chosen.with_item_at(index, true), weights)
    == chosen_weight(is_chosen, weights) + weights[index]
}

// A node of the tree stands for the ends from this index up to its own.
spec fn first_under(node: Size) -> Int { node & (node + 1) }

spec fn BestChains.is_for(self, matches: [Match]) -> Bool {
  every found in matches {
    any end in @ends { end == found.new_at + found.length }
  }
}

// Each node that stands for this end has a chain that's at least this heavy.
spec fn BestChains.has_at_least(self, end: Int, total: Int) -> Bool {
  every rank in 0..@ends.size {
    every node in rank..@tree.size {
      if @ends[rank] == end and first_under(node) <= rank { @tree[node].total >= total }
    }
  }
}

// The chain is at least as heavy as that of some node which stands for this end.
spec fn BestChains.is_counted_in(self, rank: Size, chain: Chain) -> Bool {
  any node in rank..@tree.size {
    first_under(node) <= rank and @tree[node].total <= chain.total
  }
}

// Each node is empty, or has the best chain of one of these matches that ends early enough.
spec fn BestChains.has_only(self, indexes: [Int], links: [Link], matches: [Match]) -> Bool {
  every node, chain in @tree {
    if chain.last is some(last) {
      indexes.has(last)
        and 0 <= last < min(links.size, matches.size)
        and chain.total == links[last].total
        and matches[last].new_at + matches[last].length <= @ends[node]
    } else {
      chain.total == 0
    }
  }
}
