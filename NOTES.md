# Notes

## Open questions
In the examples, a letter is a shot of 100 frames, and `S:0-90` is the first 90 of them.

- **Is it still the same footage when a different shot shows it?** We say yes, since a source's name
  and a frame number are all that we're given. If frames are trimmed from one shot and added to
  another, they have moved, and their cues go with them. So when `A B A:20-40 C` becomes
  `B A:10-50 C`, a cue on frame 15 of the dropped A lands in the lengthened flashback, which strains
  rule 3. The alternative is to flag it, and report a removal and two extensions. That breaks rule 5,
  and flags the cues on a piece that really was split off and moved there.
- **Which use of repeated footage is which?** The spec gives shots no ids, and ids from the editing
  tool would settle both this question and the one above. We go by the shots' in and out points,
  the shots beside them and their order. These guesses can put a cue on the wrong use:
  - When `P S Q S R` becomes `P S R`, one use is kept and the other's cues are flagged.
  - Matching marks are ignored if the shots' places account for both without moving any of their
    footage. So `P S Q S:0-90 R` to `P S:0-90 Q R` is a trim and a removal, and not a move.
  - Otherwise the marks win. So `P S Q S:0-90 R` to `P S:0-90 Q S:5-100 R` is a swap, though one use
    may just have been trimmed and the other slipped. That gets likelier as a shot has more uses.
    The alternative is for places to win, which would miss real swaps.
  - Uses that play back to back can be misread. If a freeze frame loses the shot that led into it
    and is held for longer, that shot's last frame is said to move into the freeze.
- **Does a cue have a length?** We say no: a cue is the one frame that it's in sync with.

## Rules that must always hold
1. If I follow the change list from top to bottom, my old cut becomes the new cut, frame for frame.
2. Splitting a shot, or joining its parts again, is never reported as a change.
3. A cue stays on its own frame of footage, and is never attached to a different shot.
4. A cue whose footage was removed is flagged. No cue is dropped.
5. Footage that both cuts have is never reported as removed, so I don't redo work that I could keep.
6. A shot is only reported as moved if its order changed, and not because a change before it shifted it.

## Other rules
- Sources' names are compared exactly, byte for byte.
- An empty clip is ignored. A clip that starts before frame 0, or ends before it starts, is refused.
- When shots change places, the most frames possible stay put, and the rest are what moved.
- Neighboring shots that move together are one move, which carries the frames that they then lose.
- Where several shots are replaced at once, they're paired in order, and any that are left over are
  removed or inserted. Shots that move in or out among them make no difference to that.
- A cutaway that covers the middle of a shot is a replacement, and so is taking one out again.
- If the new cut shows a cue's footage more often than the old one did, the cue isn't copied.
- `apply` refuses a change that's outside the cut, or that takes out footage which isn't there. It
  can't tell that a move or an insertion was meant for another cut.
