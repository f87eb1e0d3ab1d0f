// A cut as a row of labels, in which the uses that have the same marks look alike.

import ../footage { Clip, are_shots, frames, max_length, shot_starts }

// A label, and the frames of its cut that it stands for.
pub data Use { label: Int, at: Size, length: Size } where length <= max_length - at

// Uses that follow one another in both rows, and are paired in that order.
pub data Run { old_start: Size, new_start: Size, size: Size }

pub spec fn Run.fits(self, old_size: Int, new_size: Int) -> Bool {
  @old_start + @size <= old_size and @new_start + @size <= new_size
}

// Returns a use for each shot. `labels` numbers the marks that have been seen, in either cut.
pub fn label_shots(shots: [Clip], edit labels: Map<Clip, Int>) -> List<Use> {
  proved require are_shots(shots), frames(shots).size <= max_length
  claim result.size == shots.size

  starts = shot_starts(shots)
  var uses = List<Use>()
  for index, shot in shots {
    unseen = labels.size
    label = labels.get_or_insert(shot, unseen)
    uses.push(Use { label, at: starts[index], length: starts[index + 1] - starts[index] })
  }

  uses
}
