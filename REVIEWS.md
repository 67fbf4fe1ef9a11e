# Reviews

## 2027-01-08, of df8de81

I played the built site in Chromium, by mouse, touch and keys. I found three small bugs, and none gives a wrong count, a false hint or a false win. Beads are numbered from 1, and places are in the picture's own units.

### What I tried

- About 3,300 random steps on webs of all three sizes: drags, piles, arrows, snips, hints, "Take back", "New web" with Undo, and changing the worries. Each step agreed with a separate exact count and a plain list of moves.
- Following the hints to the end of 70 games, 50 of them from where the random steps left off. All were won with no bead carried twice, and the first spot took about half a second at most.
- Keys during a drag, a second finger on "Take back", letting go outside the picture, pressing buttons twice, and odd numbers in `?web=`.
- Worries with markup, emoji, Hebrew, 5,000 accents and 900,000 characters, and an input method at the 60-character limit.
- The buttons on small screens, under long advice and with all twelve beads in a pile.

I didn't try a real phone, a screen reader, another browser or the chimes.

### Bugs, worst first

1. **A press on the top bead of a pile can take the one beneath.**
   - Input: on `/?web=7`, with no hint, drag bead 1 to (400, 200) and bead 8 to (404, 200), where it all but hides bead 1. Press at (401, 200), which is 3 units from bead 8's middle, and drag to (401, 400).
   - Right: bead 8 moves. README.md says "A press on a pile takes the top bead".
   - Seen: bead 1 goes to (400, 400), and bead 8 stays. It's the same with bead 8 at (408, 200) or (412, 200), and a pile that's made by hand is seldom exact.
2. **Arrows on another bead during a drag are taken back wrongly, in two ways.** Both start on `/?web=7` as dealt.
   - Input: hold bead 1 with the mouse without moving it, focus bead 3 and press Down. Then drag bead 1 to (400, 300), let go, and press "Take back".
   - Right: bead 3 goes back to (160, 232). README.md says that a move made while the pointer holds a bead "counts as later than the drag".
   - Seen: the drag is taken back first, and bead 3 stays at (160, 244) until a second press.
   - Input: drag bead 1 to (400, 300) and keep holding it. Focus bead 3 and press Down, drag on to (300, 200), press Up, and let go. Press "Take back".
   - Right: that gives the deal. The ticket says that a run that leaves its bead where it began isn't a move, and README.md makes an exception only for the drag.
   - Seen: bead 1 goes to (400, 300), and the deal takes a second press.
3. **Some styles of apostrophe make two beads read the same.**
   - Input: worries 1 to 3 are `the '90s`, `the ‘90s` (U+2018, as smart quotes would type it) and `the ’90s`.
   - Right: the second gets " (2)" and the third " (3)". README.md says that names read the same if they differ only in "the style of an apostrophe".
   - Seen: the second has no number, on its label or for a screen reader, and the third gets " (2)". `Mum's` and `Mumʼs` (U+02BC) aren't numbered either.

### For the owner to decide

- **Should a heap be able to win?** Only a bead's exact middle counts. On `/?web=7`, put the beads at (384, 302), (399, 294), (411, 303), (407, 297), (408, 287), (400, 297), (402, 299) and (405, 285), and snip 4–6. The moon sleeps with all eight in one heap. No threads cross, so the count is right, but SPEC.md's line on piling could be read as ruling this out.
- **Should the spots keep beads off threads?** README.md says only that a spot "can be close to a thread". On `/?web=1` to `20`, snipping the golden thread and following the spots ended 7 games with a bead's glass over a thread that it isn't tied to. On `/?web=3`, bead 2's middle is 10 units from 3–5, where its radius is 18.
- **Is ten seconds of Undo enough?** After that, a stray "New web" has lost the game and its moves for good. At 375 by 553, "Everything" also appears just where "Change worries" was, so a second tap there half a second later replaces the game. And Undo itself drops any moves made on the new web, with no way back.

## 2027-01-08, a second review, of 020a4aa

I looked where the first review didn't, mostly at what the browser does around the game. I found four bugs, of which the first is the one that players are likeliest to meet. None gives a wrong count, a false hint or a false win. The code hasn't changed since the first review, and I didn't try its three bugs again.

### What I tried

- The built site in Chromium: dragging and snipping on a scrolled page, turning a phone during a drag, windows down to 320 by 454, larger text, forced colors, and Arabic, German and Turkish browsers.
- The browser's own question on reloading, Back, Undo after two new webs, Escape with nothing focused, and an imitation of a page translator. All behaved well.
- Ctrl+Z, an input method's Enter, and invisible, Chinese and right-to-left text in the fields.
- The accessibility tree with the scissors out, and the notes that the chimes play through a game.
- Following the spots in 12,596 games, through the rules and not the page: every good snip of 2,300 webs, from the deal and from a random arrangement. All were won, none left a carried bead overlapping another, and none passed over a winning carry that the game's own search could find.
- Dealing 300 webs of twelve beads in the page. The slowest took a quarter of a second.

I didn't try a real phone, a screen reader, another browser or a real translator, and I didn't listen to the chimes.

### Bugs, worst first

1. **On a scrolled page, the picture jumps under the finger, which throws a bead across the web or cuts the wrong thread.** Both use touch on `/?web=7`.
   - Input: at 390 by 664, swipe up on the form to see all of its fields, which scrolls 97 pixels. Press bead 7, at (500, 450), and slide 20 pixels to the right in small steps.
   - Right: the bead goes right, to about (541, 450), as the finger did.
   - Seen: the page jumps to its top as the game starts, and the bead lands at (541, 251), halfway up the web. It's the same after "Change worries" in the middle of a game, and on all four upright phones that README.md lists. At 375 by 553 it lands at (547, 161). "Take back" mends it.
   - Input: at 360 by 720, with the browser's font size at 20 in place of 16, start the game, and press "Hint" and "Snip a thread". Swipe to the page's end. Press 4–6 at (398, 343), let the finger slip one pixel to the right, and lift it.
   - Right: 4–6 is cut. The finger was on it, and the advice named it.
   - Seen: the page jumps 14 pixels at the press, and 1–7 is cut. At 390 by 664 with a font size of 24, 2–6 is cut. I couldn't make this happen at the usual font size.
2. **The mouse can drag one bead and give the focus to its neighbor.**
   - Input: on `/?web=7`, drag bead 1 to (400, 200) and bead 8 to (440, 200), so that they don't overlap. Press on bead 1's glass at (413, 200), drag to (413, 300), let go, and press Down.
   - Right: the arrow moves bead 1, which was just pressed and dragged.
   - Seen: bead 1 stays at (400, 300), and bead 8 goes to (440, 212). A click with no drag does the same.
3. **Pasting too much into a field stops Ctrl+Z from bringing back what it replaced.**
   - Input: type `my own worry`, select it all, and paste these 61 characters, of which the last is a space: `"whether I should have said yes to the new job in Leeds after "`. Press Ctrl+Z. (I sent the paste as one insertion of text, with no clipboard.)
   - Right: `my own worry` comes back, as it does when the paste has 60 characters.
   - Seen: Ctrl+Z does nothing, even three times, and the worry has to be typed again.
4. **In a light high-contrast theme, the chosen size can't be seen.**
   - Input: open the page with `forced-colors: active` and a light scheme, which I emulated.
   - Right: all three sizes can be read, and the chosen one is marked.
   - Seen: "A little" is white on white, so the form seems to offer only "A lot" and "Everything". The chimes' button is also very faint once it's on.

### For the owner to decide

- **Should a label keep more of a worry that has few spaces?** `I 不知道明天的考试能不能通过也不知道该怎么跟家里人说这件事` is labeled "I…", and the hints quote the label. That follows README.md's rule of whole words, but Chinese and Japanese don't put spaces between theirs.
- **Should invisible characters be dropped from a worry?** One that's only a zero-width space (U+200B) doesn't count as blank, so its bead has no name to see or hear. A right-to-left override (U+202E) in a worry turns the rest of the advice backward, as in ".rehtona yrt". Either would most likely come from a paste.
