// A mixer follows the change list a frame at a time, and finds what the rest of the answer says.

import /recut { Comparison, compare }
import /src/changes { Change }
import /src/cues { Placement }
import /src/footage { Clip }
import /src/helpers { Recut, every_frame, play }

// A frame on the mixer's timeline. `origin` is its position in the old cut, if it came from there.
data Cell { frame: (Text, Int), origin: Int? }

// The timeline, and for each frame of the old cut, the change that moved it.
type Session { cells: List<Cell>, moved_by: List<Size?> }

fn Session.lift(edit self, at: Int, length: Int) -> List<Cell> {
  lifted = copy @cells[at..at + length]
  @cells.remove_range(at, at + length)
  lifted
}

fn Session.put(edit self, at: Int, cells: [Cell]) { @cells = @cells[..at] + cells + @cells[at..] }

fn Session.take_out(edit self, at: Int, footage: Clip) {
  lifted = @lift(at, footage.end - footage.start)
  expect lifted.map(cell => cell.frame) == play([footage])
}

fn Session.put_in(edit self, at: Int, footage: Clip) {
  @put(at, play([footage]).map(frame => Cell { frame, origin: none }))
}

fn Session.follow(edit self, index: Size, change: Change) {
  match change {
    :move(step) => {
      lifted = @lift(step.from, step.length)
      for origin in lifted.filter_map(cell => cell.origin) {
        expect @moved_by[origin] is none
        @moved_by[origin] = index
      }

      @put(step.to, lifted)
    }
    :trim(step) => @take_out(step.at, step.footage)
    :remove(step) => @take_out(step.at, step.footage)
    :extend(step) => @put_in(step.at, step.footage)
    :insert(step) => @put_in(step.at, step.footage)
    :replace(step) => {
      @take_out(step.at, step.removed)
      @put_in(step.at, step.added)
    }
  }
}

// Compares the cuts with a cue on every frame, and follows the list.
fn follow_list(old_cut: [Clip], new_cut: [Clip]) -> (Comparison, Session) {
  answer = compare(old_cut, new_cut, every_frame(old_cut))
  film = play(old_cut)
  var session = Session {
    cells: List.filled_by(film.size, at => Cell { frame: film[at], origin: at }),
    moved_by: List<Size?>.filled(film.size, none),
  }

  for index, change in answer.changes { session.follow(index, change) }
  expect session.cells.map(cell => cell.frame) == play(new_cut)
  (answer, session)
}

test "following the list carries each cue to the position that's given for it" (recut: Recut) {
  for (old_cut, new_cut) in recut.pairs() {
    (answer, session) = follow_list(old_cut, new_cut)
    var carried = List.filled(answer.cues.size, Placement.removed)
    for at, cell in session.cells {
      if cell.origin is some(cue) { carried[cue] = :placed(at) }
    }

    expect answer.cues == carried
  }
}

test "the shared footage is what the list keeps, and is moved if the list moves it" (recut: Recut) {
  for (old_cut, new_cut) in recut.pairs() {
    (answer, session) = follow_list(old_cut, new_cut)

    // Each frame as its old position, its new position, what it shows and whether it moved.
    var said = List<(Int, Int, (Text, Int), Bool)>()
    for shared in answer.shared_footage {
      expect shared.footage.start < shared.footage.end
      for offset, frame in play([shared.footage]) {
        said.push((shared.old_at + offset, shared.new_at + offset, frame, shared.is_moved))
      }
    }

    var seen = List<(Int, Int, (Text, Int), Bool)>()
    for at, cell in session.cells {
      origin = cell.origin else continue
      seen.push((origin, at, cell.frame, session.moved_by[origin] is not none))
    }

    expect said == seen.sorted()
  }
}
