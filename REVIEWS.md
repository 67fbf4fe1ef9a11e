# Reviews

## 2027-01-08, of df8de81

I played the built site in Chromium, by mouse, touch and keys. I found three small bugs, and none gives a wrong count, a false hint or a false win. Beads are numbered from 1, and places are in the picture's own units.

### What I tried

- About 3,300 random steps on webs of all three sizes: drags, piles, arrows, snips, hints, "Take back", "New web" with Undo, and changing the worries. Each step agreed with a separate exact count and a plain list of moves.
- Following the hints to the end of 70 games, 50 of them from where the random steps left off. All were won with no bead carried twice, and the first spot took about half a second at most.
- Keys during a drag, a second finger on "Take back", letting go outside the picture, pressing buttons twice, and odd numbers in `?web=`.
- Worries with markup, emoji, Hebrew, 5,000 accents and 900,000 characters, and an input method at the 60-character limit.
- The buttons on small screens, under long advice and with all twelve beads in a pile.

I didn't try a real phone, a screen reader, another browser or the chimes.

### Bugs, worst first

1. **A press on the top bead of a pile can take the one beneath.**
   - Input: on `/?web=7`, with no hint, drag bead 1 to (400, 200) and bead 8 to (404, 200), where it all but hides bead 1. Press at (401, 200), which is 3 units from bead 8's middle, and drag to (401, 400).
   - Right: bead 8 moves. README.md says "A press on a pile takes the top bead".
   - Seen: bead 1 goes to (400, 400), and bead 8 stays. It's the same with bead 8 at (408, 200) or (412, 200), and a pile that's made by hand is seldom exact.
2. **Arrows on another bead during a drag are taken back wrongly, in two ways.** Both start on `/?web=7` as dealt.
   - Input: hold bead 1 with the mouse without moving it, focus bead 3 and press Down. Then drag bead 1 to (400, 300), let go, and press "Take back".
   - Right: bead 3 goes back to (160, 232). README.md says that a move made while the pointer holds a bead "counts as later than the drag".
   - Seen: the drag is taken back first, and bead 3 stays at (160, 244) until a second press.
   - Input: drag bead 1 to (400, 300) and keep holding it. Focus bead 3 and press Down, drag on to (300, 200), press Up, and let go. Press "Take back".
   - Right: that gives the deal. The ticket says that a run that leaves its bead where it began isn't a move, and README.md makes an exception only for the drag.
   - Seen: bead 1 goes to (400, 300), and the deal takes a second press.
3. **Some styles of apostrophe make two beads read the same.**
   - Input: worries 1 to 3 are `the '90s`, `the ‘90s` (U+2018, as smart quotes would type it) and `the ’90s`.
   - Right: the second gets " (2)" and the third " (3)". README.md says that names read the same if they differ only in "the style of an apostrophe".
   - Seen: the second has no number, on its label or for a screen reader, and the third gets " (2)". `Mum's` and `Mumʼs` (U+02BC) aren't numbered either.

### For the owner to decide

- **Should a heap be able to win?** Only a bead's exact middle counts. On `/?web=7`, put the beads at (384, 302), (399, 294), (411, 303), (407, 297), (408, 287), (400, 297), (402, 299) and (405, 285), and snip 4–6. The moon sleeps with all eight in one heap. No threads cross, so the count is right, but SPEC.md's line on piling could be read as ruling this out.
- **Should the spots keep beads off threads?** README.md says only that a spot "can be close to a thread". On `/?web=1` to `20`, snipping the golden thread and following the spots ended 7 games with a bead's glass over a thread that it isn't tied to. On `/?web=3`, bead 2's middle is 10 units from 3–5, where its radius is 18.
- **Is ten seconds of Undo enough?** After that, a stray "New web" has lost the game and its moves for good. At 375 by 553, "Everything" also appears just where "Change worries" was, so a second tap there half a second later replaces the game. And Undo itself drops any moves made on the new web, with no way back.
