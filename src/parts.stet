// Divides a range of the old cut into the parts that are placed in the new cut, and those that are
// lost.

import ./listing { Loss }
import ./overlaps { Match }

// The frames that the old cut has at `start..end`, and what became of them.
pub data SoundPart {
  start: Int,
  end: Int,
  fate: Fate,
  // How many frames later its picture now comes than its music. Only a placed part of a sound
  // that's placed whole has one.
  drift: Int? = none,
}

pub type Fate =
  // The part starts at this position in the new cut.
  | placed(Int)
  // The change at this index takes it out.
  | lost(Size)

// Divides the whole of the old cut. A sound's parts are a slice of these, so its length costs
// nothing.
pub fn parts_of_cut(matches: [Match], losses: [Loss]) -> List<SoundPart> {
  placed = matches.map(found => {
    SoundPart { start: found.old_at, end: found.old_end(), fate: :placed(found.new_at) }
  })

  lost =
    losses.map(loss => SoundPart { start: loss.start, end: loss.end, fate: :lost(loss.change) })
  join_parts((placed + lost).sorted_by(part => part.start))
}

fn join_parts(parts: [SoundPart]) -> List<SoundPart> {
  var joined = List<SoundPart>()
  for part in parts {
    if joined.last() is some(last) and last.fate_at(part.start) == part.fate {
      joined[joined.size - 1].end = part.end
    } else {
      joined.push(part)
    }
  }

  joined
}

// Returns the fate that the part would have if it started at this position of the old cut.
fn SoundPart.fate_at(self, at: Int) -> Fate {
  match @fate {
    :placed(new_at) => :placed(new_at + (at - @start))
    :lost(change) => :lost(change)
  }
}

// Returns what the cut's parts have of `start..end`.
pub fn parts_within(parts: [SoundPart], start: Int, end: Int) -> List<SoundPart> {
  first = parts.partition_point(part => part.end <= start)
  count = parts[first..].partition_point(part => part.start < end)
  parts[first..first + count].map(part => {
    from = max(part.start, start)
    SoundPart { start: from, end: min(part.end, end), fate: part.fate_at(from) }
  })
}

pub fn fate_of_frame(parts: [SoundPart], at: Int) -> Fate {
  parts[parts.partition_point(part => part.end <= at)].fate_at(at)
}
