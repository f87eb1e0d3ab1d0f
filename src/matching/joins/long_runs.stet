// Pairs the long runs that two rows share before the short ones. That's quick, and keeps nearly all
// the joins after a few edits, but it may not keep the most.

import ../uses { Run, Use }
import ./pairing { Pairing }

// Each run is about as long as any that was left when it was paired.
pub fn long_runs_first(olds: [Use], news: [Use]) -> List<Run> {
  claim every run in result { run.fits(olds.size, news.size) }

  var pairing = Pairing(olds, news), runs = List<Run>()
  for level in reverse name_windows(olds, news) {
    var waiting = level.new_starts()
    for old_start, name in level.olds {
      if not pairing.olds.has_free_ends(old_start, level.size) { continue }
      edit starts = waiting.get(name) else continue
      while starts.pop() is some(new_start) {
        if not pairing.news.has_free_ends(new_start, level.size) { continue }
        run = pairing.run_through(old_start, new_start)
        pairing.pair_runs([run])
        runs.push(run)
        break
      }
    }
  }

  runs
}

// A name for the `size` uses that start at each index. Those with the same labels have the same
// name.
data Windows { size: Size, olds: List<Int>, news: List<Int> }

// Returns the windows of 1 use, and then of 2, 4 and so on.
fn name_windows(olds: [Use], news: [Use]) -> List<Windows> {
  var levels = List<Windows>()
  var level = Windows {
    size: 1,
    olds: olds.map(use => use.label),
    news: news.map(use => use.label),
  }

  while level.size <= min(olds.size, news.size) {
    var names = Map<(Int, Int), Int>()
    next = Windows {
      size: 2 * level.size,
      olds: name_pairs(level.olds, level.size, edit names),
      news: name_pairs(level.news, level.size, edit names),
    }

    levels.push(replace(edit level, next))
  }

  levels
}

// Names each window that's made of two, which are `size` apart.
fn name_pairs(halves: [Int], size: Size, edit names: Map<(Int, Int), Int>) -> List<Int> {
  var wholes = List<Int>()
  for at in size..halves.size {
    unseen = names.size
    wholes.push(names.get_or_insert((halves[at - size], halves[at]), unseen))
  }

  wholes
}

// Returns where the new row has each window, from last to first.
fn Windows.new_starts(self) -> Map<Int, List<Size>> {
  var starts = Map<Int, List<Size>>()
  for at, name in reverse @news { starts.get_or_insert(name, []).push(at) }
  starts
}
