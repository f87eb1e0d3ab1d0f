// A plain model of a mixer who follows a change list a frame at a time. It expects each change to
// fit and to do something, each frame to move at most once, and only old footage to be taken out.

import ./changes { Change }
import ./footage { Clip }
import ./helpers { play }

// A frame on the mixer's timeline. `origin` is its position in the old cut, if it came from there.
pub data Cell { frame: (Text, Int), origin: Int? }

// The timeline, and for each frame of the old cut, the changes that moved it and took it out.
pub data Session { cells: List<Cell>, moved_by: List<Size?>, taken_by: List<Size?> }

pub fn Session.new(cut: [Clip]) -> Session {
  film = play(cut)
  Session {
    cells: List.filled_by(film.size, at => Cell { frame: film[at], origin: at }),
    moved_by: List<Size?>.filled(film.size, none),
    taken_by: List<Size?>.filled(film.size, none),
  }
}

pub fn Session.after(cut: [Clip], changes: [Change]) -> Session {
  var session = Session(cut)
  for index, change in changes { session.follow(index, change) }
  session
}

pub fn Session.frames(self) -> List<(Text, Int)> { @cells.map(cell => cell.frame) }

// `index` is the change's own, in its list.
pub fn Session.follow(edit self, index: Size, change: Change) {
  match change {
    :move(step) => {
      expect step.from != step.to
      lifted = @lift(step.from, step.length)
      for origin in lifted.filter_map(cell => cell.origin) {
        expect @moved_by[origin] is none
        @moved_by[origin] = index
      }

      @put(step.to, lifted)
    }
    :trim(step) => @take_out(index, step.at, step.footage)
    :remove(step) => @take_out(index, step.at, step.footage)
    :extend(step) => @put_in(step.at, step.footage)
    :insert(step) => @put_in(step.at, step.footage)
    :replace(step) => {
      @take_out(index, step.at, step.removed)
      @put_in(step.at, step.added)
    }
  }
}

fn Session.take_out(edit self, index: Size, at: Int, footage: Clip) {
  lifted = @lift(at, footage.end - footage.start)
  expect lifted.map(cell => cell.frame) == play([footage])
  for cell in lifted {
    @taken_by[cell.origin else panic("new footage is taken out")] = index
  }
}

fn Session.put_in(edit self, at: Int, footage: Clip) {
  @put(at, play([footage]).map(frame => Cell { frame, origin: none }))
}

fn Session.lift(edit self, at: Int, length: Int) -> List<Cell> {
  expect length > 0
  lifted = copy @cells[at..at + length]
  @cells.remove_range(at, at + length)
  lifted
}

fn Session.put(edit self, at: Int, cells: [Cell]) {
  expect not cells.is_empty()
  @cells = @cells[..at] + cells + @cells[at..]
}
