// Lists the footage that both cuts have.

part proofs/sharing

import ./carrying { carried, is_lifted }
import ./changes { Change }
import ./cues { Placement }
import ./footage { Clip, Frame, are_shots, frames, max_length, plays_at }
import ./order { chain_weight, chosen_weight, is_chain, is_full_order }
import ./overlaps {
  Match, are_apart, are_in_old_order, fit, is_complete, is_matching, plays_in_both,
}
import ./pieces { divide, kept, old_pieces_keep_all }

// Footage and where it starts in each cut. If earlier changes only shifted it, it isn't moved.
pub data SharedFootage { footage: Clip, old_at: Int, new_at: Int, is_moved: Bool }

pub spec fn SharedFootage.length(self) -> Int { @footage.end - @footage.start }
pub spec fn SharedFootage.has_old(self, at: Int) -> Bool { @old_at <= at < @old_at + @length() }
pub spec fn SharedFootage.has_new(self, at: Int) -> Bool { @new_at <= at < @new_at + @length() }

pub spec fn clips_of(shared: [SharedFootage]) -> [Clip] { shared.map(item => item.footage) }

// Each item plays where it says in both cuts. They're in the old cut's order, and don't overlap.
pub spec fn is_in_both(shared: [SharedFootage], old_film: [Frame], new_film: [Frame]) -> Bool {
  (every item in shared {
    item.length() > 0
      and plays_at(old_film, item.old_at, item.footage)
      and plays_at(new_film, item.new_at, item.footage)
  })
    and every j, later in shared {
      every i in 0..j {
        shared[i].old_at + shared[i].length() <= later.old_at
          and (shared[i].new_at + shared[i].length() <= later.new_at
            or later.new_at + later.length() <= shared[i].new_at)
      }
    }
}

// What the list leaves out of one cut has no frame in common with what it leaves out of the other.
pub spec fn leaves_nothing_out(
  shared: [SharedFootage],
  old_film: [Frame],
  new_film: [Frame],
) -> Bool {
  every old_at, in_old in old_film {
    every new_at, in_new in new_film {
      in_old != in_new or any item in shared { item.has_old(old_at) or item.has_new(new_at) }
    }
  }
}

// A cue on shared footage goes where that footage does, and any other is flagged.
pub spec fn carries_cues(shared: [SharedFootage], cues: [Int], answers: [Placement]) -> Bool {
  answers.size == cues.size and every index, cue in cues {
    match answers[index] {
      :placed(at) => any item in shared {
        item.has_old(cue) and at - item.new_at == cue - item.old_at
      }
      :removed => every item in shared { not item.has_old(cue) }
    }
  }
}

// A mixer who follows the list takes shared footage to its new position, and lifts it just if it's
// called moved. All other footage is taken out.
pub spec fn is_kept_by(shared: [SharedFootage], changes: [Change], old_length: Int) -> Bool {
  (every item in shared {
    every at in item.old_at..item.old_at + item.length() {
      carried(at, changes) == at - item.old_at + item.new_at
        and is_lifted(at, changes) == item.is_moved
    }
  })
    and every at in 0..old_length {
      carried(at, changes) is none or any item in shared { item.has_old(at) }
    }
}

// It plays before the other in both cuts.
pub spec fn SharedFootage.is_before(self, other: SharedFootage) -> Bool {
  @old_at < other.old_at and @new_at < other.new_at
}

// Unmoved footage keeps its order, and any that's moved has changed places with some of it.
pub spec fn is_moved_only_if_reordered(shared: [SharedFootage]) -> Bool {
  every item in shared {
    item.is_moved == any other in shared {
      not other.is_moved and (other.old_at < item.old_at) != (other.new_at < item.new_at)
    }
  }
}

// No items that keep their order have more frames than the unmoved ones do.
pub spec fn keeps_the_most_in_place(shared: [SharedFootage]) -> Bool {
  every indexes: List<Int> {
    if keep_their_order(indexes, shared) {
      indexes.sum(index => shared.get(index)?.length() else 0)
        <= shared.sum(item => if item.is_moved { 0 } else { item.length() })
    }
  }
}

pub spec fn keep_their_order(indexes: [Int], shared: [SharedFootage]) -> Bool {
  (every index in indexes { 0 <= index < shared.size })
    and every i in 1..indexes.size { shared[indexes[i - 1]].is_before(shared[indexes[i]]) }
}

// Returns an item for each match.
pub fn list_shared_footage(shots: [Clip], matches: [Match], stays: [Bool]) -> List<SharedFootage> {
  proved require are_shots(shots), fit(matches, :old_cut, shots), are_in_old_order(matches)
  proved require frames(shots).size <= max_length, stays.size == matches.size
  claim describes(result, matches, frames(shots))
  claim every index, item in result { item.is_moved != stays[index] }

  pieces = divide(shots, matches, :old_cut)
  proof old_pieces_keep_all(pieces, shots, matches)
  var shared = List<SharedFootage>()
  for at, piece in pieces {
    invariant shared.size == kept(pieces[..at]).size and shared.size <= matches.size
    invariant describes(shared, matches[..shared.size], frames(shots))
    invariant every index, item in shared { item.is_moved != stays[index] }

    prove kept(pieces) == kept(pieces[..at]) + kept([piece]) + kept(pieces[at + 1..])
    :kept(index) = piece.role else continue
    prove kept(pieces)[shared.size] == index
    Match { old_at, new_at, .. } = matches[index]
    shared.push(SharedFootage {
      footage: piece.footage,
      old_at,
      new_at,
      is_moved: not stays[index],
    })
  }

  shared
}

// Each item is the match that has the same index.
pub spec fn describes(shared: [SharedFootage], matches: [Match], old_film: [Frame]) -> Bool {
  shared.size == matches.size and every index in 0..shared.size {
    shared[index].old_at == matches[index].old_at
      and shared[index].new_at == matches[index].new_at
      and shared[index].length() == matches[index].length
      and plays_at(old_film, shared[index].old_at, shared[index].footage)
  }
}
