// Passes matches between the uses that have the same marks, so that more joins survive.
//
// The two cuts are laid out as rows, and paired as the matches have them. If another pairing keeps
// more joins, each old shot takes over the appearance that it's paired with there.

import ../../overlaps { Match }
import ../ledger { Ledger }
import ../leftovers { pair_longest_first }
import ../uses { Use }
import ./appearances { Entry, Subject, are_of_shots, new_row, old_row }
import ./pairing { Pairing }
import ./tangles { keep_most_joins }

// Lets the old shots that have the same marks exchange their matches, and then the new ones.
pub fn pair_by_joins(edit ledger: Ledger, olds: [Use], news: [Use]) {
  proved require olds.size == ledger.old_cut.shots.size,
    news.size == ledger.new_cut.shots.size,
    ledger.is_all_exhausted()
  claim ledger.is_all_exhausted()
  claim ledger.has_cuts_of(old ledger)

  if reread(olds, news, ledger.matches) is some(pairs) { start_again(edit ledger, pairs) }
  if reread(news, olds, ledger.matches.map(found => found.mirrored())) is some(pairs) {
    start_again(edit ledger, pairs.map(((new_shot, old_shot)) => (old_shot, new_shot)))
  }
}

fn start_again(edit ledger: Ledger, pairs: [(Size, Size)]) {
  proved require every pair in pairs { ledger.has_shots(pair.0, pair.1) }
  claim ledger.is_all_exhausted()
  claim ledger.has_cuts_of(old ledger)

  ledger.clear()
  for (old_shot, new_shot) in pairs { ledger.pair(old_shot, new_shot) }
  pair_longest_first(edit ledger)
}

// Returns the old and new shots to pair, in order, or none if the matches can't be bettered.
// There's a use for each shot.
fn reread(olds: [Use], news: [Use], matches: [Match]) -> List<(Size, Size)>? {
  proved require are_of_shots(matches, olds.size, news.size)
  claim if result is some(pairs) {
    every pair in pairs { pair.0 < olds.size and pair.1 < news.size }
  }

  if Set.of(olds.map(use => use.label)).size == olds.size { return none }  // None has a double.
  (old_entries, new_entries) = (old_row(olds), new_row(olds, news, matches))
  var pairing = pair_as_matched(old_entries, new_entries)
  if not keep_most_joins(edit pairing) { return none }

  // The old shot that has each appearance now.
  var owners = Map<Subject, Size>()
  for at, entry in old_entries {
    invariant every _, owner in owners { owner < olds.size }

    :old_shot(shot) = entry.subject else continue
    if pairing.olds.partner(at) is some(now) { owners[new_entries[now].subject] = shot }
  }

  var pairs =
    matches.filter_map(found => (try owners.get(:old_shot(found.old_shot)), found.new_shot))
  for new_shot in 0..news.size {
    if owners.get(:spare(new_shot)) is some(shot) { pairs.push((shot, new_shot)) }
  }

  pairs
}

// Pairs the entries that have the same subject.
fn pair_as_matched(olds: [Entry], news: [Entry]) -> Pairing {
  claim result.news.uses.size == news.size

  var in_old = Map<Subject, Size>()
  for at, entry in olds { in_old[entry.subject] = at }

  var pairing = Pairing(olds.map(entry => entry.use), news.map(entry => entry.use))
  for now, entry in news {
    if in_old.get(entry.subject) is some(at) { pairing.pair(at, now) }
  }

  pairing
}
