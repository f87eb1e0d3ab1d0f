// Finds the added frames that a sound has to be filled across.

import ./footage { Clip }
import ./overlaps { Match }

// A range of the new cut, from `start` up to, but not including, `end`.
pub data Gap { start: Int, end: Int }

// A longest run of the new cut's frames on which no old frame lands. At an end of the cut, it has
// no neighbor.
data Run { start: Int, end: Int, before: Neighbor?, after: Neighbor? }

// The frame beside a run: where it was in the old cut, and the range of its shot in the new one.
data Neighbor { old_at: Int, shot_start: Int, shot_end: Int }

// A neighbor's position in the old cut, and the index of its run.
data Contact { old_at: Int, run: Size }

// The runs are in the new cut's order. The contacts are in the old cut's, so that a sound visits
// only the runs that it touches.
pub type Additions { runs: List<Run>, contacts: List<Contact> }

pub fn Additions.new(new_shots: [Clip], matches: [Match]) -> Additions {
  runs = find_runs(matches.sorted_by(found => found.new_at), shot_starts(new_shots))
  Additions { runs, contacts: list_contacts(runs).sorted_by(contact => contact.old_at) }
}

// Returns where each shot starts, and then where the cut ends.
fn shot_starts(shots: [Clip]) -> List<Int> {
  var starts = List.filled(1, 0)
  for index, shot in shots { starts.push(starts[index] + shot.length()) }

  starts
}

// The matches are in the new cut's order.
fn find_runs(matches: [Match], starts: [Int]) -> List<Run> {
  var runs = List<Run>()
  for next in 0..matches.size + 1 {
    var run = Run { start: 0, end: starts[starts.size - 1], before: none, after: none }
    if matches.get(next - 1) is some(found) {
      run.start = found.new_end()
      run.before = neighbor(found.old_end() - 1, found.new_shot, starts)
    }

    if matches.get(next) is some(found) {
      run.end = found.new_at
      run.after = neighbor(found.old_at, found.new_shot, starts)
    }

    if run.start < run.end { runs.push(run) }
  }

  runs
}

fn neighbor(old_at: Int, new_shot: Size, starts: [Int]) -> Neighbor {
  Neighbor { old_at, shot_start: starts[new_shot], shot_end: starts[new_shot + 1] }
}

fn list_contacts(runs: [Run]) -> List<Contact> {
  var contacts = List<Contact>()
  for index, run in runs {
    if run.before is some(frame) { contacts.push(Contact { old_at: frame.old_at, run: index }) }
    if run.after is some(frame) { contacts.push(Contact { old_at: frame.old_at, run: index }) }
  }

  contacts
}

// Returns the gaps of a sound that has the old cut's frames `start..end`, from head to tail.
pub fn Additions.gaps(self, start: Int, end: Int) -> List<Gap> {
  first = @contacts.partition_point(contact => contact.old_at < start)
  count = @contacts[first..].partition_point(contact => contact.old_at < end)
  var touched = @contacts[first..first + count].map(contact => contact.run)
  touched.sort()
  touched.dedup()
  touched.filter_map(index => @runs[index].gap(start, end))
}

// Returns as much of the run as a sound with the old cut's frames `start..end` has to fill.
fn Run.gap(self, start: Int, end: Int) -> Gap? {
  gap = match (if_within(@before, start, end), if_within(@after, start, end)) {
    (some(_), some(_)) => Gap { start: @start, end: @end }
    (some(before), none) => Gap { start: @start, end: min(@end, before.shot_end) }
    (none, some(after)) => Gap { start: max(@start, after.shot_start), end: @end }
    (none, none) => return none
  }

  if gap.start < gap.end { gap } else { none }
}

fn if_within(frame: Neighbor?, start: Int, end: Int) -> Neighbor? {
  if frame is some(found) and start <= found.old_at < end { found } else { none }
}
