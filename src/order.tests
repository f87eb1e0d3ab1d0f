type Position = Int where 0 <= it <= 20
type Length = Int where 1 <= it <= 6
type Drawn = List<(Position, Position, Length)> where it.size <= 10

fn is_before(a: Match, b: Match) -> Bool {
  a.old_at + a.length <= b.old_at and a.new_at + a.length <= b.new_at
}

fn best_by_trying_all(matches: [Match]) -> Int {
  var best = 0
  for first in matches {
    rest = matches.filter(other => is_before(first, other))
    best = max(best, first.length + best_by_trying_all(rest))
  }

  best
}

test "the chosen matches are in order, and no other choice is heavier" (drawn: Drawn) {
  matches = drawn.map(((old_at, new_at, length)) => {
    Match { old_shot: 0, new_shot: 0, old_at, new_at, length }
  })

  var chosen = List<Match>()
  for index, is_chosen in heaviest_in_order(matches, matches.map(found => found.length)) {
    if is_chosen { chosen.push(matches[index]) }
  }

  chosen.sort_by(found => found.old_at)
  for index in 1..chosen.size { expect is_before(chosen[index - 1], chosen[index]) }
  expect chosen.sum(found => found.length) == best_by_trying_all(matches)
}
