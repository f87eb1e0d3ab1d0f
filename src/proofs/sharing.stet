// Why what's known of the matches is true of the shared footage.

part of sharing

pub proof fn matches_are_shared(
  shared: [SharedFootage],
  matches: [Match],
  old_shots: [Clip],
  new_shots: [Clip],
) {
  spec old_film = frames(old_shots)
  spec new_film = frames(new_shots)

  require describes(shared, matches, old_film), is_matching(matches, old_shots, new_shots)
  require is_complete(matches, old_film, new_film)

  claim is_in_both(shared, old_film, new_film)
  claim leaves_nothing_out(shared, old_film, new_film)

  prove every index, item in shared { plays_at(new_film, item.new_at, item.footage) } by {
    plays_in_both(matches[index], item.footage, old_film, new_film)
  }
}

pub proof fn the_heaviest_order_is_unmoved(
  shared: [SharedFootage],
  matches: [Match],
  stays: [Bool],
  old_film: [Frame],
) {
  spec lengths = matches.map(found => found.length)

  require describes(shared, matches, old_film),
    are_in_old_order(matches),
    are_apart(matches, :new_cut)
  require is_full_order(stays, matches),
    every index, item in shared { item.is_moved != stays[index] }
  require every chain: List<Int> {
    if is_chain(chain, matches) {
      chain_weight(chain, lengths) <= chosen_weight(stays, lengths)
    }
  }

  claim is_moved_only_if_reordered(shared)
  claim keeps_the_most_in_place(shared)

  prove chosen_weight(stays, lengths)
    == shared.sum(item => if item.is_moved { 0 } else { item.length() })
}
