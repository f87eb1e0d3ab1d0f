// Why the runs between the matches give each sound just its gaps.

part of gaps

spec fn are_in_new_order(matches: [Match]) -> Bool {
  every j in 0..matches.size {
    every i in 0..j { matches[i].new_at + matches[i].length <= matches[j].new_at }
  }
}

// Where a match starts in the new cut. The cut's two ends stand for those that aren't in the list.
spec fn match_start(matches: [Match], index: Int, picture: Picture) -> Int {
  if index < 0 {
    0
  } else if index < matches.size {
    matches[index].new_at
  } else {
    picture.new_length()
  }
}

// They're the runs of the new cut as far as `end`, in order.
spec fn are_runs(runs: [AddedRun], end: Int, picture: Picture) -> Bool {
  (every run in runs { run.is_true_of(picture) and run.end <= end })
    and (every j in 0..runs.size {
      every i in 0..j { runs[i].end < runs[j].start }
    })
    and every at in 0..end {
      if picture.is_added(at) {
        any run in runs { run.start <= at < run.end }
      }
    }
}

spec fn AddedRun.is_true_of(self, picture: Picture) -> Bool {
  picture.is_run(@start, @end)
    and is_frame_at(@before, @start - 1, picture)
    and is_frame_at(@after, @end, picture)
    and (if @before is some(frame) {
      every at in @start..@end { picture.is_one_shot(@start - 1, at) == (at < frame.shot_end) }
    } else {
      true
    })
    and (if @after is some(frame) {
      every at in @start..@end { picture.is_one_shot(at, @end) == (frame.shot_start <= at) }
    } else {
      true
    })
}

// No other old frame lands on this position, and the neighbor does, if there is one.
spec fn is_frame_at(frame: Neighbor?, at: Int, picture: Picture) -> Bool {
  every old_at in 0..picture.old_length {
    (carried(old_at, picture.changes) == at) == (frame is some(found) and found.old_at == old_at)
  }
}

spec fn AddedRun.touches(self, start: Int, end: Int) -> Bool {
  (@before is some(frame) and start <= frame.old_at < end)
    or (@after is some(frame) and start <= frame.old_at < end)
}

spec fn are_contacts(contacts: [Contact], runs: [AddedRun]) -> Bool {
  (every contact in contacts { contact.run < runs.size }) and every index, run in runs {
    has_contact(contacts, run.before, index) and has_contact(contacts, run.after, index)
  }
}

spec fn has_contact(contacts: [Contact], frame: Neighbor?, run: Int) -> Bool {
  found = frame else return true
  any contact in contacts { contact.old_at == found.old_at and contact.run == run }
}

spec fn Neighbor.is_in(self, found: Match, old_at: Int, shots: [Clip]) -> Bool {
  @old_at == old_at
    and found.new_shot < shots.size
    and @shot_start == start_of(shots, found.new_shot)
    and @shot_end == start_of(shots, found.new_shot + 1)
}

// The run is all that's between match `next` and the one before it.
spec fn AddedRun.is_ahead_of(self, matches: [Match], next: Int, picture: Picture) -> Bool {
  (if matches.get(next - 1) is some(found) {
    @start == found.new_at + found.length
      and @before is some(frame)
      and frame.is_in(found, found.old_at + found.length - 1, picture.new_shots)
  } else {
    @start == 0 and @before is none
  })
    and (if matches.get(next) is some(found) {
      @end == found.new_at
        and @after is some(frame)
        and frame.is_in(found, found.old_at, picture.new_shots)
    } else {
      @end == picture.new_length() and @after is none
    })
}

proof fn one_more_run(
  runs: [AddedRun],
  run: AddedRun,
  matches: [Match],
  next: Int,
  picture: Picture,
) {
  require picture.follows(matches), are_in_new_order(matches), 0 <= next <= matches.size
  require are_runs(runs, match_start(matches, next - 1, picture), picture)
  require run.is_ahead_of(matches, next, picture)
  claim are_runs(if run.start < run.end { runs + [run] } else { runs }, run.end, picture)

  added_is_unmatched(matches, picture)
  if run.start < run.end { run_is_true(run, matches, next, picture) }
}

proof fn added_is_unmatched(matches: [Match], picture: Picture) {
  require picture.follows(matches)
  claim every at in 0..picture.new_length() {
    picture.is_added(at) != is_matched(matches, :new_cut, at)
  } by {
    if matches.first_where(found => found.new_at <= at < found.new_at + found.length)
        is some(found) {
      prove carried(at - found.new_at + found.old_at, picture.changes) == at
    }
  }
}

proof fn run_is_true(run: AddedRun, matches: [Match], next: Int, picture: Picture) {
  require picture.follows(matches), are_in_new_order(matches), 0 <= next <= matches.size
  require run.is_ahead_of(matches, next, picture), run.start < run.end
  claim run.is_true_of(picture)

  added_is_unmatched(matches, picture)

  // Each neighbor is inside the shot of its match.
  if next > 0 {
    shot_has_just_its_range(matches[next - 1].new_shot, run.start - 1, picture)
  }

  if next < matches.size {
    shot_has_just_its_range(matches[next].new_shot, run.end, picture)
  }
}

proof fn shot_has_just_its_range(shot: Int, inside: Int, picture: Picture) {
  spec shots = picture.new_shots

  require 0 <= shot < shots.size, start_of(shots, shot) <= inside < start_of(shots, shot + 1)

  claim every at in inside..picture.new_length() {
    picture.is_one_shot(inside, at) == (at < start_of(shots, shot + 1))
  }

  claim every at in 0..inside {
    picture.is_one_shot(at, inside) == (start_of(shots, shot) <= at)
  }
}

proof fn runs_give_gaps(gaps: [Gap], runs: [AddedRun], start: Int, end: Int, picture: Picture) {
  require are_runs(runs, picture.new_length(), picture),
    0 <= start < end <= picture.old_length <= max_length
  require every gap in gaps {
    any run in runs { run.gap(start, end) == gap }
  }

  require every run in runs {
    if run.gap(start, end) is some(gap) { gaps.has(gap) }
  }

  require every j in 0..gaps.size {
    every i in 0..j { gaps[i].end < gaps[j].start }
  }

  claim are_gaps(gaps, start, end, picture)

  prove every run in runs {
    every at in run.start..run.end {
      has_frame(gaps, at) == is_to_fill(at, run.start, run.end, start, end, picture)
    }
  } by {
    gap_follows_the_rule(run, at, start, end, picture)
  }
}

proof fn gap_follows_the_rule(run: AddedRun, at: Int, start: Int, end: Int, picture: Picture) {
  require run.is_true_of(picture),
    run.start <= at < run.end,
    0 <= start < end <= picture.old_length <= max_length
  claim (run.gap(start, end) is some(gap) and gap.start <= at < gap.end)
    == is_to_fill(at, run.start, run.end, start, end, picture)

  prove picture.lands(start, end, run.start - 1)
    == (run.before is some(frame) and start <= frame.old_at < end)
  prove picture.lands(start, end, run.end)
    == (run.after is some(frame) and start <= frame.old_at < end)
}
