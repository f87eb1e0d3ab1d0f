# Notes

## Open questions
- **Is it still the same footage when a different shot shows it?** We say yes, since a source's name
  and a frame number are all that we're given. If frames are trimmed from one shot and added to
  another, they have moved, and their cues go with them.
- **Which use of repeated footage is which?** The spec gives shots no ids. We go by their in and out
  points, the shots beside them and their order. Where nothing tells two uses apart, as when
  `P S Q S R` becomes `P S R`, one of them is kept and the other's cues are flagged.
- **Does a cue have a length?** We say no: a cue is the one frame that it's in sync with.

## Rules that must always hold
1. If I follow the change list from top to bottom, my old cut becomes the new cut, frame for frame.
2. Splitting a shot, or joining its parts again, is never reported as a change.
3. A cue stays on its own frame of footage, and is never attached to a different shot.
4. A cue whose footage was removed is flagged. No cue is dropped.
5. Footage that both cuts have is never reported as removed, so I don't redo work that I could keep.
6. A shot is only reported as moved if its order changed, and not because a change before it shifted it.

## Other rules
- Sources' names are compared exactly, byte for byte.
- An empty clip is ignored. A clip that starts before frame 0, or ends before it starts, is refused.
- When shots change places, the most frames possible stay put, and the rest are what moved.
- Neighboring shots that move together are one move, which carries the frames that they then lose.
- Where several shots are replaced at once, they're paired in order, and any that are left over are
  removed or inserted. Shots that move in or out among them make no difference to that.
- A cutaway that covers the middle of a shot is a replacement, and so is taking one out again.
- Shots with the same in and out points aren't taken for the same use if their places account for
  both without moving any of their footage. So `P S Q S:0-90 R` to `P S:0-90 Q R` is a trim and a
  removal. (`S:0-90` is the first 90 of shot S's 100 frames.)
- If the new cut shows a cue's footage more often than the old one did, the cue isn't copied.
- `apply` refuses a change that's outside the cut, or that takes out footage which isn't there. It
  can't tell that a move or an insertion was meant for another cut.
