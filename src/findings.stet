// Works out what a recut did to the picture. Cues, nudges and sounds all start from this.

import ./changes { Change }
import ./footage { Clip, are_shots, frames, max_length }
import ./listing { Listing, Loss, list_changes, reproduces }
import ./matching/matching { match_footage }
import ./order { stays_put }
import ./overlaps { Match }
import ./sharing {
  SharedFootage, clips_of, list_shared_footage, matches_are_shared, the_heaviest_order_is_unmoved,
}

pub data Findings {
  matches: List<Match>,
  shared_footage: List<SharedFootage>,
  changes: List<Change>,
  losses: List<Loss>,
}

pub fn find_changes(old_shots: [Clip], new_shots: [Clip]) -> Findings {
  proved require are_shots(old_shots), are_shots(new_shots)
  proved require frames(old_shots).size <= max_length, frames(new_shots).size <= max_length

  matches = match_footage(old_shots, new_shots)
  stays = stays_put(matches)
  shared_footage = list_shared_footage(old_shots, matches, stays)
  proof matches_are_shared(shared_footage, matches, old_shots, new_shots)
  proof the_heaviest_order_is_unmoved(shared_footage, matches, stays, frames(old_shots))
  Listing { changes, losses } =
    list_changes(old_shots, new_shots, matches, stays, proof_only(clips_of(shared_footage)))

  // A wrong list would put a whole mix out of sync, so each one is tried, though it's proved right.
  if not reproduces(old_shots, changes, new_shots) {
    panic("the changes don't reproduce the new cut")
  }

  Findings { matches, shared_footage, changes, losses }
}
