// Passes matches between the uses that have the same marks, so that more joins survive.
//
// What the matches made of one old shot, with any trims and cutaways, is its role in the new cut.
// Any old shot with the same marks could have that role instead. So the old cut is a row of shots,
// the new cut is a row of roles, and both are labeled by the old shots' marks.

import ../../overlaps { Match }
import ../ledger { Ledger }
import ../leftovers { pair_longest_first }
import ../uses { Use }
import ./pairing { Pairing }
import ./tangles { keep_most_joins }

// The ends of a cut are uses too, since staying first or last counts as a join.
const head = Use { label: -1, at: 0, length: 0 }
const tail = Use { label: -2, at: 0, length: 0 }

// This stands between roles that don't meet. The old row has nothing like it.
const gap = Use { label: -3, at: 0, length: 0 }

type Role =
  // What the matches made of this old shot.
  | of_old_shot(Size)
  // This new shot has no match, but it's just like some that have.
  | spare(Size)
  | marker

data Part { role: Role, use: Use }

// Lets the old shots that have the same marks exchange their matches, and then the new ones.
pub fn pair_by_joins(edit ledger: Ledger, olds: [Use], news: [Use]) {
  proved require olds.size == ledger.old_cut.shots.size,
    news.size == ledger.new_cut.shots.size,
    ledger.is_all_exhausted()
  claim ledger.is_all_exhausted()
  claim ledger.has_cuts_of(old ledger)

  if reread(olds, news, ledger.matches) is some(pairs) { start_again(edit ledger, pairs) }
  if reread(news, olds, ledger.matches.map(found => found.mirrored())) is some(pairs) {
    start_again(edit ledger, pairs.map(((new_shot, old_shot)) => (old_shot, new_shot)))
  }
}

fn start_again(edit ledger: Ledger, pairs: [(Size, Size)]) {
  proved require every pair in pairs { ledger.has_shots(pair.0, pair.1) }
  claim ledger.is_all_exhausted()
  claim ledger.has_cuts_of(old ledger)

  ledger.clear()
  for (old_shot, new_shot) in pairs { ledger.pair(old_shot, new_shot) }
  pair_longest_first(edit ledger)
}

// Returns the old and new shots to pair, in order, or none if the matches can't be bettered.
// There's a use for each shot.
fn reread(olds: [Use], news: [Use], matches: [Match]) -> List<(Size, Size)>? {
  proved require are_of_shots(matches, olds.size, news.size)
  claim if result is some(pairs) {
    every pair in pairs { pair.0 < olds.size and pair.1 < news.size }
  }

  if Set.of(olds.map(use => use.label)).size == olds.size { return none }  // None has a double.
  parts = list_roles(olds, news, matches)

  // An old shot's index in its row is one more than in its cut.
  var pairing = Pairing([head] + olds + [tail], parts.map(part => part.use))
  for index, part in parts {
    if part.role is :of_old_shot(shot) { pairing.pair(shot + 1, index) }
    if part.use == head { pairing.pair(0, index) }
    if part.use == tail { pairing.pair(olds.size + 1, index) }
  }

  if not keep_most_joins(edit pairing) { return none }

  var takers = Map<Role, Size>()
  for shot in 0..olds.size {
    invariant every _, taker in takers { taker < olds.size }

    if pairing.olds.partner(shot + 1) is some(index) { takers[parts[index].role] = shot }
  }

  var pairs =
    matches.filter_map(found => (try takers.get(:of_old_shot(found.old_shot)), found.new_shot))
  for new_shot in 0..news.size {
    if takers.get(:spare(new_shot)) is some(shot) { pairs.push((shot, new_shot)) }
  }

  pairs
}

pub spec fn are_of_shots(matches: [Match], old_count: Int, new_count: Int) -> Bool {
  every found in matches { found.old_shot < old_count and found.new_shot < new_count }
}

// Returns the new cut's row. A role that's cut in two meets what's before its first piece and
// what's after its last, so whatever is between them comes later in the row.
fn list_roles(olds: [Use], news: [Use], matches: [Match]) -> List<Part> {
  proved require are_of_shots(matches, olds.size, news.size)

  // A few frames that pass from one shot to another say nothing about which shots meet.
  pieces = matches
    .filter(found => not found.is_slight(olds[found.old_shot].length, news[found.new_shot].length))
    .sorted_by(found => found.new_at)
  last_pieces = Map.of(pieces, found => (found.old_shot, found.new_at))
  pieces_by_shot =
    pieces.map(found => (found, part_of(found, olds))).group_by(((found, _)) => found.new_shot)
  spares = spare_labels(olds, news, matches)

  var chains = Chains {}
  chains.add(Part { role: :marker, use: head })
  for shot, use in news {
    if pieces_by_shot.get(shot) is some(in_shot) {
      for (found, part) in in_shot {
        chains.add(part)
        if last_pieces.get(found.old_shot) != found.new_at { chains.open = none }
      }
    } else if spares.get(shot) is some(label) {
      chains.add(Part { role: :spare(shot), use: Use { ..use, label } })
    } else {
      chains.open = none
    }
  }

  chains.add(Part { role: :marker, use: tail })
  for found in matches {
    chains.open = none
    chains.add(part_of(found, olds))
  }

  chains.parts.flat_map(chain => chain + [Part { role: :marker, use: gap }])
}

fn part_of(found: Match, olds: [Use]) -> Part {
  proved require found.old_shot < olds.size

  use = Use { label: olds[found.old_shot].label, at: found.new_at, length: found.length }
  Part { role: :of_old_shot(found.old_shot), use }
}

// Runs of roles that meet. `open` is the one that the next role continues, if any does.
type Chains { parts: List<List<Part>> = [], chain_of: Map<Size, Size> = Map(), open: Size? = none }

// A role that's been added already opens its own chain again.
fn Chains.add(edit self, part: Part) {
  if part.role is :of_old_shot(shot) and @chain_of.get(shot) is some(chain) {
    @open = chain
    return
  }

  chain = @open else @parts.size
  @parts.grow_to(chain + 1, [])
  @parts[chain].push(part)
  if part.role is :of_old_shot(shot) { @chain_of[shot] = chain }
  @open = chain
}

// Returns the old label that each spare shot could take. That's only known if its marks and that
// label are matched with each other alone.
fn spare_labels(olds: [Use], news: [Use], matches: [Match]) -> Map<Size, Int> {
  proved require are_of_shots(matches, olds.size, news.size)

  links =
    Set.of(matches.map(found => (olds[found.old_shot].label, news[found.new_shot].label))).keys()
  (by_old, by_new) = (links.group_by(link => link.0), links.group_by(link => link.1))
  matched = Set.of(matches.map(found => found.new_shot))
  var spares = Map<Size, Int>()
  for shot, use in news {
    if matched.has(shot) { continue }
    if by_new.get(use.label) is some([(label, _)]) and by_old.get(label) is some([_]) {
      spares[shot] = label
    }
  }

  spares
}
