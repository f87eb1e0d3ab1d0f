// A landmark is footage that's already matched. A place in a cut is known by those around it.

import ../order { unmoved }
import ../overlaps { Match }
import ./ledger { Ledger }
import ./possible_matches { Coverage, possible_matches }
import ./timeline { Stretch }

// Pairs the shots that share no footage with another shot of their own cut.
pub fn pair_unrepeated(edit ledger: Ledger) {
  claim ledger.has_cuts_of(old ledger)

  olds = unrepeated(ledger.old_cut.unmatched_stretches())
  news = unrepeated(ledger.new_cut.unmatched_stretches())
  for found in possible_matches(olds, news) { ledger.pair(found.old_shot, found.new_shot) }
}

fn unrepeated(stretches: [Stretch]) -> List<Stretch> {
  claim every stretch in result { stretches.has(stretch) }

  coverage = Coverage(stretches)
  stretches.filter(stretch => coverage.count(stretch.footage) == 1)
}

pub type Landmarks { in_old_order: List<Match>, in_new_order: List<Match> }

// Which of a position's two neighbors count towards its place.
pub type Sides = both | before | after

// The nearest landmarks, which are named by their old positions so that both cuts agree. A side is
// none if it doesn't count, or if it reaches the end of the cut.
pub data Place { before: Int?, after: Int? }

pub fn Landmarks.new(matches: [Match]) -> Landmarks {
  Landmarks {
    in_old_order: matches.sorted_by(found => found.old_at),
    in_new_order: matches.sorted_by(found => found.new_at),
  }
}

// Leaves out the matches that moved, so that a place is still known after one leaves or arrives.
pub fn Landmarks.unmoved(matches: [Match]) -> Landmarks { Landmarks(unmoved(matches)) }

// A range of each cut's shots. It's backwards in a cut that has both its landmarks in one shot.
pub data Section { old_start: Int, old_end: Int, new_start: Int, new_end: Int }

// Returns the shots before the first landmark, between each and the next, and after the last. The
// counts are of each cut's shots.
pub fn Landmarks.sections(self, old_count: Size, new_count: Size) -> List<Section> {
  var sections = List<Section>(), old_start = 0, new_start = 0
  for found in @in_old_order {
    (old_end, new_end) = (found.old_shot, found.new_shot)
    sections.push(Section { old_start, old_end, new_start, new_end })
    (old_start, new_start) = (old_end + 1, new_end + 1)
  }

  sections.push(Section { old_start, old_end: old_count, new_start, new_end: new_count })
  sections
}

pub fn Landmarks.in_old(self, at: Int, sides: Sides) -> Place {
  place(@in_old_order, @in_old_order.partition_point(found => found.old_at < at), sides)
}

pub fn Landmarks.in_new(self, at: Int, sides: Sides) -> Place {
  place(@in_new_order, @in_new_order.partition_point(found => found.new_at < at), sides)
}

fn place(landmarks: [Match], next: Size, sides: Sides) -> Place {
  Place {
    before: if sides is :after { none } else { landmarks.get(next - 1)?.old_at },
    after: if sides is :before { none } else { landmarks.get(next)?.old_at },
  }
}
