// Lays out the two cuts as rows whose joins can be compared.
//
// What the matches made of one old shot, with any trims and cutaways, is its appearance in the new
// cut. Any old shot with the same marks could have made it instead. So the old cut is a row of
// shots, the new cut is a row of appearances, and both are labeled by the old shots' marks.

import ../../overlaps { Match }
import ../uses { Use }

// What an entry of a row stands for.
pub type Subject =
  // In the old row this shot, and in the new row its appearance.
  | old_shot(Size)
  // This new shot has no match, but it's just like some that have.
  | spare(Size)
  // The ends of a cut are in its row, since staying first or last counts as a join.
  | head
  | tail
  // This stands between appearances that don't meet. The old row has nothing like it.
  | separator

pub data Entry { subject: Subject, use: Use }

// No shot has a negative label.
const head = Entry { subject: :head, use: Use { label: -1, at: 0, length: 0 } }
const tail = Entry { subject: :tail, use: Use { label: -2, at: 0, length: 0 } }
const separator = Entry { subject: :separator, use: Use { label: -3, at: 0, length: 0 } }

pub spec fn are_of_shots(matches: [Match], old_count: Int, new_count: Int) -> Bool {
  every found in matches { found.old_shot < old_count and found.new_shot < new_count }
}

pub fn old_row(olds: [Use]) -> List<Entry> {
  claim every entry in result {
    if entry.subject is :old_shot(shot) { shot < olds.size }
  }

  shots = List.filled_by(olds.size, shot => Entry { subject: :old_shot(shot), use: olds[shot] })
  [head] + shots + [tail]
}

// An appearance that's cut in two meets what's before its first sighting and what's after its last,
// so whatever is between them comes later in the row.
pub fn new_row(olds: [Use], news: [Use], matches: [Match]) -> List<Entry> {
  proved require are_of_shots(matches, olds.size, news.size)

  sightings = list_sightings(olds, news, matches)
  spares = spare_labels(olds, news, matches)

  var sequences = Sequences {}
  sequences.add(head)
  for shot, use in news {
    if not sightings[shot].is_empty() {
      for sighting in sightings[shot] {
        sequences.add(sighting.appearance)
        if not sighting.is_last { sequences.break_off() }
      }
    } else if spares.get(shot) is some(label) {
      sequences.add(Entry { subject: :spare(shot), use: Use { ..use, label } })
    } else {
      sequences.break_off()
    }
  }

  sequences.add(tail)

  // An appearance that has only slight matches meets nothing. It's still in the row, by itself,
  // because its matches would be dropped if no old shot were paired with it.
  for found in matches.filter(found => is_slight(found, olds, news)) {
    sequences.break_off()
    sequences.add(appearance_of(found, olds))
  }

  sequences.row()
}

// A few frames that pass from one shot to another say nothing about which shots meet.
fn is_slight(found: Match, olds: [Use], news: [Use]) -> Bool {
  proved require found.old_shot < olds.size, found.new_shot < news.size

  found.is_slight(olds[found.old_shot].length, news[found.new_shot].length)
}

fn appearance_of(found: Match, olds: [Use]) -> Entry {
  proved require found.old_shot < olds.size

  use = Use { label: olds[found.old_shot].label, at: found.new_at, length: found.length }
  Entry { subject: :old_shot(found.old_shot), use }
}

// One match of an appearance, and whether it's the last of them to play.
data Sighting { appearance: Entry, is_last: Bool }

// Returns the sightings that each new shot has, in the order that they play.
fn list_sightings(olds: [Use], news: [Use], matches: [Match]) -> List<List<Sighting>> {
  proved require are_of_shots(matches, olds.size, news.size)
  claim result.size == news.size

  var in_new_order = matches.filter(found => not is_slight(found, olds, news))
  in_new_order.sort_by(found => found.new_at)

  var last_at = List.filled(olds.size, 0)
  for found in in_new_order { last_at[found.old_shot] = found.new_at }

  var sightings = List.filled(news.size, List<Sighting>())
  for found in in_new_order {
    is_last = last_at[found.old_shot] == found.new_at
    sightings[found.new_shot].push(Sighting { appearance: appearance_of(found, olds), is_last })
  }

  sightings
}

// Returns the old label that each spare shot could take. That's only known if its marks and that
// label are matched with each other alone.
fn spare_labels(olds: [Use], news: [Use], matches: [Match]) -> Map<Size, Int> {
  proved require are_of_shots(matches, olds.size, news.size)

  links =
    Set.of(matches.map(found => (olds[found.old_shot].label, news[found.new_shot].label))).keys()
  (by_old, by_new) = (links.group_by(link => link.0), links.group_by(link => link.1))
  var is_matched = List.filled(news.size, false)
  for found in matches { is_matched[found.new_shot] = true }

  var spares = Map<Size, Int>()
  for shot, use in news {
    if is_matched[shot] { continue }
    if by_new.get(use.label) is some([(label, _)]) and by_old.get(label) is some([_]) {
      spares[shot] = label
    }
  }

  spares
}

// Lists of entries that meet. `open` is the one that the next entry continues, if any does.
type Sequences {
  lists: List<List<Entry>> = [],
  list_of_shot: Map<Size, Size> = Map(),
  open: Size? = none,
}

// An appearance that's been added already isn't added again, but its own list is reopened.
fn Sequences.add(edit self, entry: Entry) {
  list = @open else @lists.size
  if entry.subject is :old_shot(shot) {
    if @list_of_shot.get(shot) is some(own_list) {
      @open = own_list
      return
    }

    @list_of_shot[shot] = list
  }

  @lists.grow_to(list + 1, [])
  @lists[list].push(entry)
  @open = list
}

// The next entry won't meet the last one.
fn Sequences.break_off(edit self) { @open = none }

fn Sequences.row(self) -> List<Entry> {
  var row = List<Entry>()
  for list in @lists {
    row.extend(list)
    row.push(separator)
  }

  row
}
