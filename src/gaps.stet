// Finds the added frames that a sound has to be filled across.

part proofs/gaps

import ./carrying { carried }
import ./footage { Clip, are_shots, are_starts, max_length, shot_starts, start_of }
import ./overlaps { Match, is_matched }
import ./picture { Picture }

// A range of the new cut, from `start` up to, but not including, `end`.
pub data Gap { start: Int, end: Int }

pub spec fn has_frame(gaps: [Gap], at: Int) -> Bool {
  any gap in gaps { gap.start <= at < gap.end }
}

// They're the gaps of a sound that has the old cut's frames `start..end`. They have only added
// frames, run from head to tail without touching, and have just the right frames of each run.
pub spec fn are_gaps(gaps: [Gap], start: Int, end: Int, picture: Picture) -> Bool {
  (every gap in gaps {
    gap.start < gap.end and every at in gap.start..gap.end { picture.is_added(at) }
  })
    and (every j in 0..gaps.size {
      every i in 0..j { gaps[i].end < gaps[j].start }
    })
    and every run: Gap {
      if picture.is_run(run.start, run.end) {
        every at in run.start..run.end {
          has_frame(gaps, at) == is_to_fill(at, run.start, run.end, start, end, picture)
        }
      }
    }
}

// The rule for one frame of a run.
pub spec fn is_to_fill(
  at: Int,
  run_start: Int,
  run_end: Int,
  start: Int,
  end: Int,
  picture: Picture,
) -> Bool {
  has_before = picture.lands(start, end, run_start - 1)
  has_after = picture.lands(start, end, run_end)
  (has_before and has_after)
    or (has_before and picture.is_one_shot(run_start - 1, at))
    or (has_after and picture.is_one_shot(at, run_end))
}

// A longest run of the new cut's frames on which no old frame lands. At an end of the cut, it has
// no neighbor.
data AddedRun { start: Int, end: Int, before: Neighbor?, after: Neighbor? }

// The frame beside a run: where it was in the old cut, and the range of its shot in the new one.
data Neighbor { old_at: Int, shot_start: Int, shot_end: Int }

// A neighbor's position in the old cut, and the index of its run.
data Contact { old_at: Int, run: Size }

// The runs are in the new cut's order. The contacts are in the old cut's, so that a sound visits
// only the runs that it touches.
pub type Additions { runs: List<AddedRun>, contacts: List<Contact> }

pub spec fn Additions.is_of(self, picture: Picture) -> Bool {
  are_runs(@runs, picture.new_length(), picture)
    and are_contacts(@contacts, @runs)
    and every j in 0..@contacts.size {
      every i in 0..j { @contacts[i].old_at <= @contacts[j].old_at }
    }
}

pub fn Additions.new(
  new_shots: [Clip],
  matches: [Match],
  picture: ProofOnly<Picture>,
) -> Additions {
  proved require are_shots(new_shots), new_shots == picture.new_shots
  proved require picture.is_bounded(), picture.follows(matches)
  claim result.is_of(picture)

  in_new_order = matches.sorted_by(found => found.new_at)
  runs = find_runs(in_new_order, shot_starts(new_shots), picture)
  Additions { runs, contacts: list_contacts(runs).sorted_by(contact => contact.old_at) }
}

// The matches are in the new cut's order.
fn find_runs(matches: [Match], starts: [Int], picture: ProofOnly<Picture>) -> List<AddedRun> {
  proved require picture.follows(matches),
    are_in_new_order(matches),
    are_starts(starts, picture.new_shots)
  claim are_runs(result, picture.new_length(), picture)

  var runs = List<AddedRun>()
  for next in 0..matches.size + 1 {
    // Every run that's ahead of the last match so far has been found.
    invariant are_runs(runs, match_start(matches, next - 1, picture), picture)

    var run = AddedRun { start: 0, end: starts[starts.size - 1], before: none, after: none }
    if matches.get(next - 1) is some(found) {
      run.start = found.new_end()
      run.before = neighbor(found.old_end() - 1, found.new_shot, starts)
    }

    if matches.get(next) is some(found) {
      run.end = found.new_at
      run.after = neighbor(found.old_at, found.new_shot, starts)
    }

    proof one_more_run(runs, run, matches, next, picture)
    if run.start < run.end { runs.push(run) }
  }

  runs
}

fn neighbor(old_at: Int, new_shot: Size, starts: [Int]) -> Neighbor {
  proved require new_shot + 1 < starts.size

  Neighbor { old_at, shot_start: starts[new_shot], shot_end: starts[new_shot + 1] }
}

fn list_contacts(runs: [AddedRun]) -> List<Contact> {
  claim are_contacts(result, runs)

  var contacts = List<Contact>()
  for index, run in runs {
    if run.before is some(frame) { contacts.push(Contact { old_at: frame.old_at, run: index }) }
    if run.after is some(frame) { contacts.push(Contact { old_at: frame.old_at, run: index }) }
  }

  contacts
}

// Returns the gaps of a sound that has the old cut's frames `start..end`, from head to tail.
pub fn Additions.gaps(self, start: Int, end: Int, picture: ProofOnly<Picture>) -> List<Gap> {
  proved require @is_of(picture), picture.is_bounded(), 0 <= start < end <= picture.old_length
  claim are_gaps(result, start, end, picture)

  first = @contacts.partition_point(contact => contact.old_at < start)
  count = @contacts[first..].partition_point(contact => contact.old_at < end)
  var touched = @contacts[first..first + count].map(contact => contact.run)
  touched.sort()
  touched.dedup()
  prove every j in 0..touched.size {
    every i in 0..j { touched[i] < touched[j] }
  }

  prove every index, run in @runs {
    if run.touches(start, end) { touched.has(index) }
  }

  var gaps = List<Gap>()
  for done, index in touched {
    invariant every gap in gaps {
      any i in 0..done { @runs[touched[i]].gap(start, end) == gap }
    }

    invariant every i in 0..done {
      if @runs[touched[i]].gap(start, end) is some(gap) { gaps.has(gap) }
    }

    if @runs[index].gap(start, end) is some(gap) { gaps.push(gap) }
  }

  proof runs_give_gaps(gaps, @runs, start, end, picture)
  gaps
}

// Returns as much of the run as a sound with the old cut's frames `start..end` has to fill.
fn AddedRun.gap(self, start: Int, end: Int) -> Gap? {
  gap = match (if_within(@before, start, end), if_within(@after, start, end)) {
    (some(_), some(_)) => Gap { start: @start, end: @end }
    (some(before), none) => Gap { start: @start, end: min(@end, before.shot_end) }
    (none, some(after)) => Gap { start: max(@start, after.shot_start), end: @end }
    (none, none) => return none
  }

  if gap.start < gap.end { gap } else { none }
}

fn if_within(frame: Neighbor?, start: Int, end: Int) -> Neighbor? {
  if frame is some(found) and start <= found.old_at < end { found } else { none }
}
