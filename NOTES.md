# Notes

## Open questions
None.

## Rules that must always hold
1. If I follow the change list from top to bottom, my old cut becomes the new cut, frame for frame.
2. Splitting a shot, or joining its parts again, is never reported as a change.
3. A cue that's placed stays on its own frame of footage. No cue is ever attached to a different
   shot, even by a nudge.
4. A cue whose footage was removed is flagged, even if it's nudged. No cue is dropped.
5. Footage that both cuts have is never reported as removed, so I don't redo work that I could keep.
6. A shot is only reported as moved if its order changed, and not because a change before it shifted it.
7. Every frame of a sound is in exactly one part, and is placed or lost just as a cue on it would be.
8. A gap never covers old footage, and music is never placed off its sync point.
9. Splitting or joining shots changes no sound's answer.
10. A cue whose frame was kept is never nudged.
11. A nudge lands on footage that both cuts have, and never goes further than the reach.
12. The reach makes no difference to the change list, or to which cues are flagged.
13. A nudge never lands in a shot that has another old shot's kept frames.
14. When I delete, insert or move one stretch of shots, no other pairing of uses with the same marks
    keeps more joins.

## Other rules
In the examples, a letter is a shot of 100 frames, and `S:0-90` is the first 90 of them.

- Frames that pass from one shot to another have moved, and their cues and sounds go with them. The
  owner has settled that this doesn't break rule 3. So when `A B A:20-40 C` becomes `B A:10-50 C`, a
  cue on frame 15 of the dropped A lands in the lengthened flashback.
- Shots have no ids, and the owner accepts that the wrong use of repeated footage can be picked.
  README.md has the rule for uses with the same marks. For the rest:
  - If one deletion, insertion or move explains a part of the film, each shot there keeps its marks.
    So `P S S:0-90 Q` to `P S:0-90 S Q` is a move, and not a trim and an extension.
  - Matching marks are ignored if the shots' places account for both without moving any of their
    footage. So `P S Q S:0-90 R` to `P S:0-90 Q R` is a trim and a removal, and not a move.
  - Otherwise the marks win. So `P S Q S:0-90 R` to `P S:0-90 Q S:5-100 R` is a swap, though one use
    may just have been trimmed and the other slipped. That gets likelier as a shot has more uses.
  - Uses that play back to back can be misread. If a freeze frame loses the shot that led into it
    and is held for longer, that shot's last frame is said to be kept in the freeze.
- A use keeps no joins if the frames that it keeps are less than half of it, in both cuts.
- Sources' names are compared exactly, byte for byte.
- An empty clip is ignored. A clip that starts before frame 0, or ends before it starts, is refused.
- When shots change places, the most frames possible stay put, and the rest are what moved.
- Neighboring shots that move together are one move, which carries the frames that they then lose.
- Where several shots are replaced at once, they're paired in order, and any that are left over are
  removed or inserted. Shots that move can turn a replacement into a removal and an insertion. If M and
  N are 10 frames long, `A X B M N` to `A M Y N B` inserts Y and removes X.
- A cutaway that covers the middle of a shot is a replacement, and so is taking one out again.
- If the new cut shows a cue's footage more often than the old one did, the cue isn't copied.
- A cue's own shot is the one that it was on in the old cut. So a nudge crosses a split, but not a jump
  cut or a cutaway that the old cut had, and doesn't go to another use of the same footage. It follows
  its frame wherever that has moved, within rule 13. The owner has settled that it never crosses into
  another shot, even in a freeze that's given a frame at a time.
- `apply` refuses a change that's outside the cut, or that takes out footage which isn't there. It
  can't tell that a move or an insertion was meant for another cut.
- Each sound is answered by itself. So frames added in the middle of a shot, just where one sound ends
  and the next starts, are a gap for both, and a new shot between two sounds is a gap for neither.
  The owner has settled that the gap rule stands as written.
- Added frames between two frames of a sound are a gap even if those two have changed places.
- If the new cut shows a sound's footage more often than the old one did, the sound isn't copied. The
  extra use counts as added frames.
- A sound's length in frames makes no difference to the time that it takes.
- A new kind of refusal may be added, though a caller that lists every kind then has to add it.
