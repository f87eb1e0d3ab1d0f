# Reviews

## 2027-01-07, after nudges
In the examples, a letter is a shot of 100 frames, and `S:0-90` is the first 90 of them. Every answer
here was seen in a release build, called through hosts/cpp/recut.hpp.

### Bug: moving one scene can swap the cues on two uses of a shot
Two scenes open on the same establishing shot, S, and the editor swaps the scenes. She changes nothing
else, so `P S A B S C D Q` becomes `P S C D S A B Q`.

| | Right | What it did |
|-|-|-|
| Changes | one move, of 300 frames | two moves: 200 frames from 500 to 200, and 100 from 600 to 400 |
| Cue 150, on the first scene's S | 450 | 150, on the other scene's S |
| Cue 450, on the second scene's S | 150 | 450, on the other scene's S |
| Sound 100 to 400, the first scene | `slid`, to 400 | `needs_work`, with its S at 100 and the rest at 500 |
| The same as music, with sync point 150 | starts at 400 | starts at 100, over the other scene |

Nothing is flagged. SPEC.md says that a cue is never attached to a different shot, and NOTES.md that
uses are told apart by their marks, the shots beside them and their order. The marks tie here. In the
right answer each S keeps the shot after it, and in the one given, the second S keeps neither neighbor.
The owner has accepted that the wrong use can be picked, but this isn't among the cases in NOTES.md.
It's answered rightly if the scenes end on S, as in `P A B S C D S Q` to `P C D S A B S Q`, or if one
S is a frame shorter.

Two more inputs that each need just one move:
- `P A S B S C` to `P S B A S C`, where A alone moves. The two S keep their order and the shots after
  them, so cue 250 should go to 150, and cue 450 should stay. They go to 450 and 150. The list moves
  the second S and B, which is 200 frames where 100 would do. With `B:0-101` for B, it's right.
- `P S A B S C D S E F Q` to `P S C D S E F S A B Q`, where the first scene goes to the end. Cue 150
  should go to 750, and cue 450 to 150. They go to 150 and 750, in two moves.

### For the owner to decide
README.md or NOTES.md names each of these gaps, and each could hurt a mixer.
1. **A nudge can carry a dropped shot's cue into another shot from the same take.** The editor drops
   the first shot of A and starts the second 2 frames earlier: `P A:0-50 Q A:50-100 R` to
   `P Q A:48-100 R`. That reads as the first shot being moved and trimmed. Cue 145's frame is nowhere
   in the new cut, and with a reach of 3 it's nudged to 200, in the second shot, on the far side of Q.
   You've settled that a cue goes with frames that pass to another shot. May a nudge go too?
2. **Nudges stop at the ends of a shot, though the ticket asks for the nearest kept frame.** This is
   the open question in NOTES.md. It also means that a freeze frame that's given a frame at a time is
   never nudged: when 48 frames of one are cut to 24, a cue on the 25th has no nudge at a reach of 3.
3. **Replacing one pass of a loop shifts the cues on the passes after it.** `P S S S S Q` to
   `P X S S S Q` reads as X inserted and the last S removed. Cue 150, whose shot was replaced, goes
   unflagged to 250, and cue 450, whose shot wasn't touched, is flagged.
4. **A trim and a slip can read as a swap,** as README.md says. From `P S Q S:0-90 R` to
   `P S:0-90 Q S:5-100 R`, cue 150 goes to 335 and cue 350 to 150, with nothing to say it's a guess.
5. **A long still or loop can take gigabytes.** A still of 6,000 single frames that's used twice takes
   6 s and 3.6 GB when one use moves. So does a loop of 2 frames, played 6,000 times, that's used just
   once and moves.

### What else was tried, and was right
- Drawn films of up to 12 shots, with one to three known edits, and each cue checked against where its
  shot really went. Without repeated footage, no cue was misplaced. With it, the other misreadings
  that I looked at were of cuts that another recut, about as simple, would also give.
- Replacements and trims inside a scene that moves, and sounds across insertions, replacements and moves.
- Empty cuts, a cut of 2^56 frames that ends on the largest frame number, the largest and smallest
  reach, the order of refusals, and changes that don't fit or have an unknown `ShotPart`.
- Names that are empty, accented, a megabyte long or have a NUL. One that isn't UTF-8 throws
  `std::runtime_error`, as the header says, though the message doesn't say which clip or why.
- Eight threads making over a million calls, half of them refused, with no wrong answer or leak.
- A film of 190,000 one-frame clips (2 s), and shots reversed, doubled or halved a frame at a time
  (under 1 s each). README.md's times for a feature are about right.

## 2027-01-07, a second look
This looks where the review above didn't, with the same notation. Every answer here was seen in a
release build, called through hosts/cpp/recut.hpp.

### Bug: when a run of shots is used twice, the cues can go to the use that kept neither neighbor
The sequence `A B` plays twice. The editor deletes one stretch, `Q A B R`, which has the first use in
it. She changes nothing else, so `P Q A B R A B U` becomes `P A B U`.

| | Right | What it did |
|-|-|-|
| Changes | remove Q, A, B and R, all at 100 | remove Q at 100, and then R, A and B at 300 |
| Cue 250, on the deleted A | flagged | placed at 150, on the other A |
| Cue 550, on the A that's left | placed at 150 | flagged |
| Sound 200 to 400, the deleted use | `lost` | `slid`, to 100 |
| Sound 500 to 700, the use that's left | `slid`, to 100 | `lost` |

So the mixer is told to throw away the work that survived, and the deleted work takes its place
without a flag. SPEC.md rules that out for a cue whose footage was removed. NOTES.md says that uses are
told apart by their marks, the shots beside them and their order. The marks tie, and only the second
use still has a neighbor, U. The answer given needs two separate deletions, where one would do.
The owner has accepted that the wrong use can be picked, but this isn't among the cases in NOTES.md.

Nothing moves here, unlike in the bug above. It's answered rightly if just one shot is repeated, as in
`P Q A R A U` to `P A U`, or if it's mirrored, as in `U A B R A B Q P` to `U A B P`. It's also wrong
with a run of four shots, and in the middle of a film of 3,000. Two more inputs, each a single edit:
- **The marks don't save it.** From `P Q A B:20-60 R A B U` to `P A B U`, only the second use has the
  marks of `A B`, so sound 440 to 640 should be `slid`, to 100. The library takes A from the first use
  and B from the second. That sound `needs_work`, with its A lost. Cue 490 is flagged, and should go
  to 150. Cue 250 goes to 150, and should be flagged.
- **A flash-forward takes the scene's cues.** The editor inserts `X A B Y`, so `P A B Q` becomes
  `P X A B Y A B Q`. Cues 150 and 250 should go to 550 and 650, where `A B Q` still plays. They go to
  250 and 350, in the new copy. Music from 100 to 400, with sync point 150, should be `slid` to 500,
  and starts at 200. `P A Q` to `P X A Y A Q` is right.

### For the owner to decide
These follow on from the five above. NOTES.md names the gaps behind the first two.

6. **Copying a scene as a teaser, and trimming the original, sends the trimmed shot's cues to the
   teaser.** `P A B C Q` to `A B C P A:0-99 B C Q` trims just one frame. The marks win, so A is said to
   move to the teaser, and the A in the scene to be new. Cue 150 goes to 50 without a flag, while cues
   250 and 350 stay in the scene. Without the trim, all three stay in it.
7. **A cue on a frame that's then frozen can go to the end of the hold.** Hold frame 39 of A for 48
   more frames, given one at a time, and cue 39 goes to 87, which is two seconds after that frame first
   shows. Hold frame 69 instead, and cue 69 stays at 69. README.md does say to give an effect its own name.
8. **Shots that move do sometimes hide a replacement,** though NOTES.md says that they make no
   difference. Say that M and N are 10 frames long. `A X B M N` to `A M Y N B` inserts Y and removes X,
   but to `A N Y M B` it replaces X with Y. `A M X N B` to `A Y B M N` has no replacement either.
   tests/answers.tests leaves this case out on purpose, and the cues are right, so it may be NOTES.md
   that should change.

### What else was tried, and was right
- About 1.7 million drawn recuts with known edits, of films with repeated shots, repeated sequences
  and overlapping shots from one take. Many were misread. The others that I looked at were like those
  listed in this file or NOTES.md, or were of cuts that another recut, about as simple, would also give.
- One or two edits that only add footage, or only take it out, never gave a move. Nor did trimming
  many shots in place, or undoing that, even with their neighbors replaced.
- Three processes gave the same answers to 20,000 pairs of cuts that were full of ties.
- The header in two files of one program, as C++20, and in a plug-in loaded by `dlopen`. A thread with
  a 128 KB stack, 15,000 short-lived threads, and 300,000 names that aren't UTF-8, with no leak.
- Running out of memory throws `std::bad_alloc`, gives the memory back, and leaves the library usable.
- Cuts of up to 3,000 shots from one take or with 1,500 uses of a stock shot, whether nested, retrimmed
  or shuffled, took under 2 s and about 250 MB at most. A film that plays twice over took 40 ms.
