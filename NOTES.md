# Notes
In the examples, a letter is a shot of 100 frames, and `S:0-90` is the first 90 of them.

## Rules that must always hold
1. If I follow the change list from top to bottom, my old cut becomes the new cut, frame for frame.
2. Splitting a shot, or joining its parts again, is never reported as a change, and changes no sound's
   answer.
3. Footage that both cuts have is never reported as removed, so I don't redo work that I could keep.
4. A shot is only reported as moved if its order changed, and not because a change before it shifted it.
5. When I delete, insert or move one stretch of shots, no other pairing of uses with the same marks
   keeps more joins.
6. No cue is dropped. One whose footage was removed is flagged, and one that's placed stays on its own
   frame of footage.
7. No cue is ever attached to a different shot, even by a nudge. Frames that pass from one shot to
   another have moved, though, and their cues and sounds go with them. So when `A B A:20-40 C` becomes
   `B A:10-50 C`, a cue on frame 15 of the dropped A lands in the lengthened flashback.
8. A nudge lands on footage that both cuts have, never goes further than the reach, and never lands in
   a shot that has another old shot's kept frames.
9. A cue whose frame was kept is never nudged, and one that's nudged is still flagged. The reach makes
   no difference to the change list, or to which cues are flagged.
10. Every frame of a sound is in exactly one part, and is placed or lost just as a cue on it would be.
11. A gap never covers old footage, and music is never placed off its sync point.

## Other rules
**Clips**
- Sources' names are compared exactly, byte for byte.
- An empty clip is ignored.
- A new kind of refusal may be added, though a caller that lists every kind then has to add it.

**Changes**
- A move carries the frames that its shots then lose.
- Where several shots are replaced at once, they're paired in order, and any that are left over are
  removed or inserted. Shots that move can turn a replacement into a removal and an insertion. If M and
  N are 10 frames long, `A X B M N` to `A M Y N B` inserts Y and removes X.
- A cutaway that covers the middle of a shot is a replacement, and so is taking one out again.
- `apply` refuses a change that's outside the cut, or that takes out footage which isn't there. It
  can't tell that a move or an insertion was meant for another cut.

**Repeated footage**
- If one deletion, insertion or move explains a part of the film, each shot there keeps its marks. So
  `P S S:0-90 Q` to `P S:0-90 S Q` is a move, and not a trim and an extension.
- Matching marks are ignored if the shots' places account for both without moving any of their
  footage. So `P S Q S:0-90 R` to `P S:0-90 Q R` is a trim and a removal, and not a move. Otherwise
  the marks win.
- Uses that play back to back can be misread. If a freeze frame loses the shot that led into it and is
  held for longer, that shot's last frame is said to be kept in the freeze.
- If the new cut shows footage more often than the old one did, its cues and sounds aren't copied. The
  extra use counts as added frames.

**Nudges and gaps**
- A nudge crosses a split, but not a jump cut or a cutaway that the old cut had, nor the cuts in a
  freeze that's given a frame at a time. It doesn't go to another use of the same footage. It follows
  its frame wherever that has moved, within rule 8.
- Each sound is answered by itself. So frames added in the middle of a shot, just where one sound ends
  and the next starts, are a gap for both, and a new shot between two sounds is a gap for neither.
- Added frames between two frames of a sound are a gap even if those two have changed places.
