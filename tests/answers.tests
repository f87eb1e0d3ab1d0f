// A mixer follows the change list a frame at a time, and finds what the rest of the answer says.

import /recut { compare }
import /src/changes { Change, Replacement, ShotPart }
import /src/comparison { Comparison }
import /src/cues { Placement }
import /src/footage { Clip }
import /src/helpers { Recut, every_frame, play }
import /src/session { Session }

// Compares the cuts with a cue on every frame, and follows the list.
fn follow_list(old_cut: [Clip], new_cut: [Clip]) -> (Comparison, Session) {
  answer = compare(old_cut, new_cut, every_frame(old_cut))
  session = Session.after(old_cut, answer.changes)
  expect session.frames() == play(new_cut)
  (answer, session)
}

test "following the list carries each cue to the position that's given for it" (recut: Recut) {
  for (old_cut, new_cut) in recut.pairs() {
    (answer, session) = follow_list(old_cut, new_cut)
    var carried = List.filled(answer.cues.size, Placement.removed)
    for at, cell in session.cells {
      if cell.origin is some(cue) { carried[cue] = :placed(at) }
    }

    expect answer.cues == carried
  }
}

test "the shared footage is what the list keeps, and is moved if the list moves it" (recut: Recut) {
  for (old_cut, new_cut) in recut.pairs() {
    (answer, session) = follow_list(old_cut, new_cut)

    // Each frame as its old position, its new position, what it shows and whether it moved.
    var said = List<(Int, Int, (Text, Int), Bool)>()
    for shared in answer.shared_footage {
      expect shared.footage.start < shared.footage.end
      for offset, frame in play([shared.footage]) {
        said.push((shared.old_at + offset, shared.new_at + offset, frame, shared.is_moved))
      }
    }

    var seen = List<(Int, Int, (Text, Int), Bool)>()
    for at, cell in session.cells {
      origin = cell.origin else continue
      seen.push((origin, at, cell.frame, session.moved_by[origin] is not none))
    }

    expect said == seen.sorted()
  }
}

test "the list takes out and puts in only what the cuts differ by" (recut: Recut) {
  for (old_cut, new_cut) in recut.pairs() {
    var taken = List<(Text, Int)>(), added = List<(Text, Int)>()
    for change in compare(old_cut, new_cut, []).changes {
      if change.removed() is some(footage) { taken.append(play([footage])) }
      if change.added() is some(footage) { added.append(play([footage])) }
    }

    expect taken.sorted() == surplus(play(old_cut), play(new_cut))
    expect added.sorted() == surplus(play(new_cut), play(old_cut))
  }
}

// Returns the frames that are left in `film` once each frame of `other` has cancelled one.
fn surplus(film: [(Text, Int)], other: [(Text, Int)]) -> List<(Text, Int)> {
  var left = film.sorted()
  for frame in other {
    if left.find(frame) is some(at) { _ = left.remove(at) }
  }

  left
}

test "the most frames possible stay put, and each that moves passes one of them" (recut: Recut) {
  for (old_cut, new_cut) in recut.pairs() {
    (_, session) = follow_list(old_cut, new_cut)
    origins = session.cells.filter_map(cell => cell.origin)
    unmoved = origins.filter(origin => session.moved_by[origin] is none)
    expect unmoved.is_sorted() and unmoved.size == longest_rise(origins)

    for at, origin in origins {
      if session.moved_by[origin] is none { continue }
      expect origins[..at].any(other => other > origin and unmoved.has(other))
        or origins[at..].any(other => other < origin and unmoved.has(other))
    }
  }
}

// Returns the most numbers that can be picked out in rising order.
fn longest_rise(numbers: [Int]) -> Int {
  var ending_at = List.filled(numbers.size, 1)
  for last in 0..numbers.size {
    for before in 0..last {
      if numbers[before] < numbers[last] {
        ending_at[last] = max(ending_at[last], ending_at[before] + 1)
      }
    }
  }

  ending_at.max() else 0
}

test "footage that stays together is one move, and no move is only of lost footage" (recut: Recut) {
  for (old_cut, new_cut) in recut.pairs() {
    (answer, session) = follow_list(old_cut, new_cut)
    in_new_order = session.cells.filter_map(cell => cell.origin)
    in_old_order = in_new_order.sorted()
    for at in 1..in_new_order.size {
      (first, second) = (in_new_order[at - 1], in_new_order[at])
      if in_old_order.first_where(origin => origin > first) == second {
        expect session.moved_by[first] == session.moved_by[second]
      }
    }

    for index, change in answer.changes {
      expect (change is :move(_)) == in_new_order.any(origin => session.moved_by[origin] == index)
    }
  }
}

test "the moves come first, and the rest run from head to tail" (recut: Recut) {
  for (old_cut, new_cut) in recut.pairs() {
    expect compare(old_cut, new_cut, []).changes.map(position).is_sorted()
  }
}

// A move counts as being before the head of the cut.
fn position(change: Change) -> Int {
  match change {
    :move(_) => -1
    :trim(step) | :extend(step) => step.at
    :remove(step) | :insert(step) => step.at
    :replace(step) => step.at
  }
}

// Frames in a row of one shot that the other cut doesn't keep. `part` is none for a whole shot.
data UnkeptRun { footage: Clip, part: ShotPart? }

// Returns the runs of a film by where they start, given which of its frames are kept.
fn unkept_runs(film: [(Text, Int)], is_kept: [Bool]) -> Map<Int, UnkeptRun> {
  var runs = Map<Int, UnkeptRun>(), start = 0
  for at, (source, number) in film {
    ends_shot = film.get(at + 1) != (source, number + 1)
    if not is_kept[at] and not ends_shot and not is_kept[at + 1] { continue }
    if not is_kept[at] {
      first = film[start].1
      part: ShotPart? = match (film.get(start - 1) != (source, first - 1), ends_shot) {
        (true, true) => none
        (true, false) => :head
        (false, false) => :middle
        (false, true) => :tail
      }

      runs[start] = UnkeptRun { footage: Clip { source, start: first, end: number + 1 }, part }
    }

    start = at + 1
  }

  runs
}

test "each change is of the kind that the shot it touches calls for" (recut: Recut) {
  for (old_cut, new_cut) in recut.pairs() {
    (answer, done) = follow_list(old_cut, new_cut)
    var lost = unkept_runs(play(old_cut), answer.cues.map(cue => cue is :placed(_)))
    var gained = unkept_runs(play(new_cut), done.cells.map(cell => cell.origin is not none))

    var session = Session.new(old_cut)
    for index, change in answer.changes {
      at = position(change)
      taken = if change.removed() is none {
        none
      } else {
        lost.swap_remove(session.cells[at].origin else panic("new footage is taken out"))
      }

      added = if change.added() is none { none } else { gained.swap_remove(at) }
      match change {
        :move(_) => {}
        :trim(step) => expect taken == UnkeptRun { footage: step.footage, part: step.part }
        :extend(step) => expect added == UnkeptRun { footage: step.footage, part: step.part }
        :remove(step) => expect taken == UnkeptRun { footage: step.footage, part: none }
        :insert(step) => expect added == UnkeptRun { footage: step.footage, part: none }
        :replace(step) => {
          expect taken is some(run) and run.footage == step.removed and is_replaceable(run.part)
          expect added is some(run) and run.footage == step.added and is_replaceable(run.part)
        }
      }

      session.follow(index, change)
    }

    expect lost.is_empty() and gained.is_empty()
  }
}

fn is_replaceable(part: ShotPart?) -> Bool { part is none | some(:middle) }

test "shots that go and come in one place are replacements, paired in order" (recut: Recut) {
  for (old_cut, new_cut) in recut.pairs() {
    (answer, session) = follow_list(old_cut, new_cut)

    // A place is named by how much kept footage plays before it.
    places = answer.changes.filter(change => change is not :move(_)).group_by(change => {
      session.cells[..position(change)].count(cell => cell.origin is not none)
    })

    for _, changes in places {
      // Tails come first, then replacements, then what was left over, and then heads.
      stages = changes.map(stage)
      expect stages.is_sorted()
      left_over = changes.filter(change => stage(change) == 2)
      expect left_over.all(change => change.added() is none)
        or left_over.all(change => change.removed() is none)
    }
  }
}

fn stage(change: Change) -> Int {
  match change {
    :trim(step) | :extend(step) if step.part is :tail => 0
    :replace(_) => 1
    :trim(step) | :extend(step) if step.part is :head => 3
    else => 2
  }
}

test "shots that go and come between the same unmoved footage are replacements" (recut: Recut) {
  for (old_cut, new_cut) in recut.pairs() {
    (answer, session) = follow_list(old_cut, new_cut)
    origins = session.cells.map(cell => cell.origin)
    lost = unkept_runs(play(old_cut), answer.cues.map(cue => cue is :placed(_)))
    gained = unkept_runs(play(new_cut), origins.map(origin => origin is not none))
    unmoved =
      origins.filter_map(origin => origin).filter(origin => session.moved_by[origin] is none)

    // A place is named by how much unmoved footage plays before it, so it doesn't depend on where
    // the moves land. A shot that's inside a scene that moves has its place in that scene.
    var to_replace = Map<Int, Deque<Clip>>()
    for at, run in lost {
      if not is_replaceable(run.part) or session.moved_by[at] is not none { continue }
      to_replace.get_or_insert(unmoved.count(origin => origin < at), Deque()).push_back(run.footage)
    }

    for at, run in gained {
      (before, after) = (session.movers(0, at), session.movers(at, origins.size))
      is_inside_a_move = before.last() is some(some(_)) and before.last() == after.first()
      if not is_replaceable(run.part) or is_inside_a_move { continue }
      edit waiting = to_replace.get(before.count(mover => mover is none)) else continue
      removed = waiting.pop_front() else continue
      expect answer.changes.has(:replace(Replacement { at, removed, added: run.footage }))
    }
  }
}

// For each frame in this range that came from the old cut, returns the change that moved it.
fn Session.movers(self, start: Int, end: Int) -> List<Size?> {
  @cells[start..end].filter_map(cell => cell.origin).map(origin => @moved_by[origin])
}
