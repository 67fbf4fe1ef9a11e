# Let One Worry Go

This is a puzzle for someone who needs a quiet five minutes. The moon can't sleep, because its forehead is a web of worries. Dragging the beads eases its frown, but the web has a knot that no arrangement can flatten. You work out which thread to snip and lay the rest flat, and the threads smooth into a sleeping brow.

## Start and play

Run `stet run --watch`, which needs Node 22.15 or later, and open the address that it prints.

1. Type over a few of the made-up worries, or keep them. Choose a web of 8, 10 or 12 beads, and press "Start untangling".
2. Drag the beads so that fewer threads cross. Threads that cross are dark red, and each crossing lies under a mark.
3. Press "Snip a thread", and choose one. If it was the wrong one, tie it back and try another.
4. Remove the last crossing, and the moon falls asleep.

"Take back" undoes a move, and "Hint" helps if you're stuck. The chimes are off until you turn them on.

On a keyboard, Tab reaches the beads and thickens their threads, and the arrows move one, finely with Shift. With the scissors out, Tab reaches the threads too, Enter snips, and Escape puts the scissors away.

### An example

An address such as `/?web=7` always opens with the same web. Open that one, and "Start untangling" shows 37 crossings. Press "Hint" and then "Another hint", and a thread turns golden. Press "Snip a thread" and click the golden one, which leaves 30 crossings. Press "Another hint", and the advice names a bead to carry to a golden spot. Drag it there, and do the same with each bead that's named next. Four carries put the moon to sleep.

## The rules that must always hold

A snip is *good* if the rest of the web can lie flat, and *hopeless* otherwise.

1. No web can lie flat as it's dealt, and every web can after some snip. A game can be won from any point in it.
2. At most one thread is cut at a time, and none is at the deal.
3. Any snip that leads to no crossings wins, and nothing else does.
4. The count is exact. A crossing is a pair of uncut threads that touch anywhere but at a bead that they share, so three threads through one point are three crossings.
5. Piling hides nothing. If a bead's middle is exactly on another's, or on a thread that it isn't tied to, each of its threads crosses those beneath. Every bead has at least three threads as it's dealt, and two after a snip.
6. Every crossing lies under a mark, and the marks add up to the count.
7. A drag moves one bead, a snip or tying back moves none, and no move changes the web. Beads stay on the forehead, and an arrow never moves one the opposite way.
8. While a bead is held, no other bead moves, and no thread is cut or tied back.
9. Taking back a move leaves every bead and thread exactly as they were before it. Taking back every move gives the web as it was dealt.
10. No hint calls a hopeless snip good, or a good one hopeless. A golden thread is always good, and after any good snip, following the spots wins.
11. No two beads have the same label, or the same whole name.
12. Worries are never saved or sent, so a reload starts afresh.

## The other rules

Distances are in the picture's own units. It's 800 wide, and a bead is 36.

### Worries

- A worry can have 60 characters, and the form says so when one reaches that. A full field keeps what it had, and drops the excess from what was just put in. An emoji or an accented letter is one character, and is never split.
- A label shows up to 24 characters, with spaces in a row as one. A longer worry shows as many whole words as fit in 23, or its first 23 characters if those words would keep fewer than 12, and then "…". The advice quotes the label, and the farewell and a screen reader give the whole worry.
- If two beads' labels or whole names would read the same, the later bead gets " (2)" on both, and so on, while its field keeps what was typed. Names read the same if they differ only in capitals, spacing, invisible characters, ’ for ', or how a letter is encoded.
- "Untangle another" keeps the typed worries, and gives every other bead a different made-up one. A smaller web keeps a typed worry that it has no bead for.

### The picture

- A press on a bead's glass, outline included, takes the topmost bead there. Any other press takes the nearest bead within 44 units, or 22 with the scissors out. But the bead that a hint names is taken instead if it's less than 18 units from the topmost or the nearest.
- The bead that a press takes gets the focus, and shows the keys' marks once a key is used. Arrows with Ctrl, Alt or Meta don't move it. Moving a bead from the form starts the game.
- A bead that's dragged off the forehead stops at its edge, wholly on the head and above the eyebrows. An arrow's step that ends on the forehead is taken in full.
- A press that begins with the scissors out cuts the nearest thread within 26 units as it lifts, unless it began or ends in reach of a bead. Putting the scissors away, or leaving the window, calls it off.
- While one finger holds a bead or aims at a thread, a second does nothing on the picture.
- The picture holds still on the screen from a press until the last pointer lifts, or you leave the window. Once the moon is asleep, a swipe on it scrolls the page.
- A game that's won by a drag ends when the bead is let go. Overlapping isn't a crossing, so a game can be won with a bead partly over another, or over a thread.
- Crossings that are too close to tell apart share a numbered mark, which bulges to cover them. No mark covers a number, or reaches farther than 31 units.

### Taking back

- A move is a drag, a run of arrow presses on one bead, a snip or tying back. Arrows on a held bead are part of its drag. A drag or a run that leaves its bead where it began isn't a move, and a run ends only when a move is made or taken back.
- "Take back" undoes the latest move that still stands, and puts the scissors away. There's no redo. The button does nothing while a bead is held, is disabled when there are no moves, and is gone once the moon sleeps.
- A new web, or another size, starts with no moves. If it replaces an unfinished game that has a move to take back, "Undo" is offered for ten seconds, and brings that game back with its moves and its hint.

### Hints

Nothing tells a good snip from a hopeless one until you ask. With no snip and no hint, the advice says "Nearly there" at three crossings or fewer.

| | The first hint | The second hint |
|-|-|-|
| Before a snip | shows a knot | turns a good thread golden |
| After a hopeless snip | says so, and shows a knot that's still there | turns a good thread golden, and says to tie back |
| After a good snip | says so | names a bead and shows a golden spot for it, then the next |

- The golden thread is the good one with the most crossings when you ask, or in a tie the one whose beads come first in the form. It stays golden while beads move, and through a hopeless snip and tying back.
- The spots start from where the beads are. If one carry can win, with a clear patch as wide as a bead to land in, the hint is that carry. Otherwise a short search leaves as many beads alone as it can, so the carries needn't be the fewest, and a spot can be close to a thread. No bead is carried twice, and none that's carried ends up overlapping another.
- A spot holds still while its own bead moves, and that bead settles on it from less than 30 units away. The next spot appears when the bead is let go there, and letting another bead go somewhere new works the spots out afresh. With the keys, letting go is releasing the key.
- A snip that's made while a hint shows is called good or hopeless at once, but spots have to be asked for. Tying back a good snip goes back to the first hint, and hiding the hint starts the hints over.
- A hint treats a move that's taken back like any other snip, tying back or letting go, but a bead that goes back never settles on a spot.

### The page

- The browser asks before you leave or reload if any worry is typed and not blank, or if you've moved a bead of this web or snipped it, even if you took that back. It never asks while the moon is asleep.
- A button that goes, or is disabled, hands the focus to a heading, the advice or another button, and a win takes it to the farewell. Only dismissing the Undo notice can send it to a field, if it came from there.
- Windows of 375 by 553, 390 by 664, 360 by 720, 412 by 790 and 844 by 390 show "Start untangling" and "Untangle another" without scrolling. In a game they show the web, the eyes and mouth, the count, the advice, and the scissors' and the hint's buttons together, and "Take back" holds still beside the count. No label runs off the edge. On a short phone the clouds flatten, and then the title goes.

## What is proved, and what is only tested

`stet prove` proves rules 1 to 11 of the game itself, for every web and every arrangement. The proofs don't reach the page. Turning a gesture into a move, telling the history and the hint about it, and drawing the result are only tested.

| Rules | Where the claims are | What is only tested |
|-|-|-|
| 1 to 3 | knot, web, game, deal | That weaving finds a web is only tested. Every deal checks the weaver's evidence, and that check is proved. So is the theorem that a knot can't lie flat. |
| 4 and 5 | geometry, crossings, game, web, piles | Showing the count is only tested. |
| 6 | marks | Working out a crossing's place is only tested. |
| 7 | game, forehead | Working out an arrow's step from the key is only tested. |
| 8 and 9 | history | Which presses make up a run is only tested. So is that the history never moves a second bead, or swaps one snip for another. |
| 10 | web, hints, plan, landing | The hints' words and shapes are only tested. The search for several carries is checked each time, and if it fails, the spots lead to a flat layout that came with the web. |
| 11 | names | Telling apart names that merely read alike is only tested. |

These parts of the other rules are proved too, and the rest of them are only tested:

- A press on a bead's glass takes the topmost bead there, unless it takes the bead that a hint names. Telling whether a press is on a glass is only tested.
- A bead is wholly on the head and above the eyebrows, and a step that ends on the forehead is taken in full.
- A whole drag, a whole run, a snip and tying back are each one move, or none if they change nothing.
- The hints come in the table's order, and a snip alone never brings spots or a new golden thread. A knot that's shown is made of uncut threads, and a snip outside the first knot can never win. The golden thread is chosen by its rule, though counting one thread's crossings is only tested.
- If you only follow the spots, no bead is carried twice, and after the last spot no carried bead overlaps another. Moving the named bead leaves its spot as it is.
- If one carry with a clear patch can win when the spots are worked out, there's just one spot. Telling which places are free is only tested.

Counting and deciding a win are proved to finish. That dealing, naming the beads and working out the spots finish is only tested. The tests also play webs of all three sizes to the end, and check that a web has a roomy flat layout and at most three good snips.

The compiler checks rule 12. package.stet forbids requests, storage, changing the address, links, and markup that loads anything, and `Page` may use only random numbers, the window, the reader's language and sound. That doesn't cover index.html, the style sheets or what a browser does by itself, so these are tested:

- A whole game makes no request and stores nothing.
- The built site's content policy allows no other site, and it has no script but those that Stet built.
- The browser is asked not to remember a worry, check its spelling or translate it, though **a browser may ignore that.** The page's own words can be translated, but for "bead", which a screen reader calls each one.

## Known limits

- Only ’ and ' count as the same apostrophe, so names that differ by another, such as ‘ or ʼ, aren't numbered.
- Ctrl+Z stops working in a field once excess has been dropped from it.
- A worry of only a zero-width space leaves its bead nameless, and a right-to-left override in a worry turns the advice backward.
- The chosen size can't be seen in a light high-contrast theme.
- On a phone, long labels can overlap, long advice can push "New web" and its neighbors off the screen, and the browser may not ask before leaving.
- Stet's pages are experimental. This one has only been tried in Chromium, and not on a real phone or with a screen reader. Nothing checks how the chimes sound.

Three questions are open for the owner. Should beads that are heaped together, with no threads crossing, be able to win? Should the spots keep beads off threads? Is ten seconds of Undo enough, and should it drop the moves made on the new web?

## The code

    stet test           # runs the tests, many of which need Chromium
    stet test --scripts # also checks the built site, with Python 3
    stet prove          # proves the claims
    stet release        # writes the site to site/dist

| Part | Files in site/src |
|-|-|
| The rules | geometry, crossings, knot, forehead, web, game, history, piles |
| Dealing | weave, knot_search, flat_search, deal |
| Help | hints, plan, landing, goal_search |
| Other plain functions | marks, names, labels, position, reach |
| State | play, new_web, leaving, pointer, keys, pin, worries, mood |
| The picture | stage, sky, face, threads, beads, hint_marks, dream |
| Words and buttons | app, worry_form, panel, advice, quotes, farewell, sound |
| Longer proofs, and functions that only serve a claim | proofs/ |
| What the tests share | helpers/ |

Working out the spots for twelve beads takes 0.1 to 0.2 seconds in Chromium on a computer, so it's never done during a drag.

The page uses Stet's look, icons, toasts and tooltips. It leaves out extra/sortable and extra/gestures, which reorder lists and pan whole pictures, where here one bead moves freely. It leaves out widgets/shortcuts, since Escape is the only key that isn't meant for the focused bead, thread or field. And it leaves out extra/undo, whose steps can't be read or added to once they're recorded, where here a run of arrows grows and the claims have to see every step.
