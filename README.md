# Let One Worry Go

A quiet five-minute puzzle. The moon can't sleep, because its forehead is a web of worries. Dragging the beads eases its frown, but the web has a knot that no arrangement can flatten. Work out which thread to snip, lay the rest flat, and the threads smooth into a sleeping brow.

    stet run --watch    # serves it, with Node 22.15 or later
    stet test           # runs the tests, many of which need Chromium
    stet test --scripts # also checks the built site, with Python 3
    stet prove          # proves the claims
    stet release        # writes the site to site/dist

It's written in Stet, whose pages are experimental. It has only been tried in Chromium.

## How to play

- **Type over** a few of the made-up worries, or keep them, and choose a web of 8, 10 or 12 beads. Nothing is ever saved or sent, so a reload starts afresh. The browser asks before you leave or reload, if you've typed a worry or begun the game by a move or a snip, unless the moon is asleep.
- **A worry** can have 60 characters, and the form says so when one reaches that. An emoji or an accented letter is one character, and is never split. A label shows up to 24 whole. A longer worry shows as many whole words as fit in 23, and then "…". Where those would keep fewer than 12 characters, it shows its first 23 instead. The advice quotes the label, and the farewell and a screen reader give the whole worry.
- **Where two beads would read the same,** typed or made up, the later one gets " (2)", and so on. The fields keep what was typed.
- **Drag the beads.** Threads that cross are dark red, and each crossing lies under a mark. Crossings that are too close to tell apart share a numbered mark, which bulges to cover them all.
- **Whichever bead a press takes gets the focus,** with or without a drag, so the arrows then move it. It shows the keys' marks only once a key is used.
- **The picture holds still** on the screen from a press on it until that pointer lifts, however the page was scrolled. The page may scroll afterwards. A drag from the form starts the game.
- **Snip a thread** by taking the scissors and then choosing one. If it was the wrong one, tie it back: "only one thread" means one at a time.
- **"Take back"** takes back the latest move that still stands, all the way to the deal. There's no redo.
- **Hints** start from your own game, as their section says.
- **A new web,** or another size, can be undone for ten seconds if it replaces a game that you'd begun, and that still has a move to take back. Undo brings its moves back too.
- **"Untangle another"** draws the made-up worries afresh, and keeps the typed ones.
- **On a keyboard,** Tab reaches the beads and thickens their threads, and the arrows move one, finely with Shift. With the scissors out, Tab reaches the threads too, Enter snips, and Escape puts them away. A button that goes, or is disabled, hands the focus to a heading, the advice or another button. Only dismissing the Undo notice can send it to a field, if that's where it came from.

Chimes are off until you turn them on. An address such as `/?web=7` always opens with the same web.

## Taking back a move

Two rules must always hold. Taking back a move leaves every bead and thread exactly as they were before that move, and taking back every move gives the web as it was dealt.

- **A move** is a drag, a run of arrow presses on one bead, a snip or tying back. A run ends when another move is made, or one is taken back.
- **A drag or a run that leaves its bead where it began isn't a move,** so it doesn't end a run either. Nor does a hint, changing the worries, or a new web that's undone.
- **The button** puts the scissors away, and does nothing at all while a bead is held. It's disabled when there's nothing to take back, and it's gone once the moon sleeps. A new web starts with nothing to take back.
- **A hint isn't taken back, but follows the game.** It treats a thread that's restored as tied back, one that's cut again as snipped, and a bead that goes back as let go there. That bead never settles on a spot.
- **While the pointer holds a bead,** arrows on any other bead, snipping and tying back do nothing. Arrows on the held bead are part of its drag. So a drag that ends where it began is never a move.

## Hints

A snip is *good* if the rest of the web can lie flat, and *hopeless* otherwise. Nothing tells them apart until you ask.

| | The first hint | The second |
|-|-|-|
| Before a snip | shows a knot | turns a good thread golden |
| After a hopeless snip | says so, and shows a knot that's still there | turns a good thread golden, and says to tie back |
| After a good snip | says so | names a bead and shows a golden spot for it, then the next |

- **The golden thread** is the good one with the most crossings when you ask, or in a tie the one whose beads come first in the form. It stays golden while beads move, and through a hopeless snip and tying back.
- **The spots start from where the beads are.** If one carry can win, with a clear patch as wide as a bead to land in, the hint is that carry. No bead is carried twice, and none that's carried ends up overlapping another.
- **They needn't be the fewest carries.** Where one won't do, a short search leaves as many beads alone as it can. At worst every bead is carried once. Leaving beads alone comes before leaving room, so a spot can be close to a thread.
- **A spot holds still** while its own bead moves, and that bead settles on it. The next spot appears when the bead is let go there. Moving any other bead and letting go works the spots out afresh. With the keys, letting go is releasing the key.
- **A snip that's made while a hint shows** is called good or hopeless at once, but spots have to be asked for. Tying back a good snip goes back to the first hint. Hiding the hint starts the hints over, and Undo brings a hint back as it was.

## Where the brief was silent

- A crossing is a pair of threads that touch anywhere but at a bead that both are tied to. Three threads through one point are three crossings.
- A full field drops the excess from what was just typed or pasted, and keeps what it had. Spaces in a row count as one on a label.
- Names read the same if they differ only in capitals, spacing, invisible characters, the style of an apostrophe or the way that a letter is encoded. Two long worries that share a label are numbered too, both on the label and in full.
- The browser still asks before leaving if a move or a snip has been taken back, until there's a new web. A typed worry still counts when a smaller web has no bead for it, and a blank one doesn't.
- A press on a bead's glass, outline included, takes the topmost bead there. A press on no glass takes the nearest bead, if one is in reach. But the bead that a hint names comes out of a pile: it's taken if its middle is less than 18 units from that of the topmost bead, or of the nearest.
- No bead has the same made-up worry after "Untangle another" as before it.
- A game that's won by a drag ends when the bead is let go.
- While one finger holds a bead or aims the scissors at a thread, a second does nothing on the picture.
- The picture holds still until the last finger on it lifts, or you leave the window. Once the moon is asleep, a swipe on it scrolls the page.
- A press cuts only if it began with the scissors out. Putting them away, or leaving the window, calls it off.

## The rules, and what's proved

The files are in site/src, and the longer proofs are in its proofs/.

| Proved for every web and every arrangement | Where |
|-|-|
| **No web lies flat as it's dealt.** Each has three beads joined to three others by strands of thread, and however those are arranged, two threads cross. That theorem is proved here, and not assumed. | knot.stet, web.stet |
| **Every web lies flat after some snip.** From any point in a game, tying back, snipping and moving its beads about the forehead can win that same web. | web.stet, game.stet |
| **Any snip that leads to no crossings wins,** and nothing else does. | game.stet |
| **At most one thread is cut,** none is at the deal, and a second snip does nothing. | game.stet, deal.stet |
| **A move changes only what it should.** A drag moves one bead, a snip or tying back moves none, and no move changes the web. | game.stet |
| **Taking back a move leaves every bead and thread as they were before it,** with the earlier moves still to take back. A whole drag, a whole run of arrows, a snip and tying back are each one move, or none if they change nothing. Which presses make up a run is only tested. | history.stet |
| **While a bead is held, no other bead of its web moves, and no thread is cut or tied back.** That the page tells the history when a bead is picked up and put down is only tested. | history.stet |
| **Taking back every move gives the web as it was dealt,** however many moves there were. Each one that's taken back changes something. | history.stet |
| **Beads stay on the forehead,** wholly on the head and above the eyebrows. | forehead.stet, game.stet |
| **A bead's step by an arrow key never goes the opposite way,** even at the forehead's edge. A step that ends on the forehead is taken in full. Working out the step from the key is only tested. | forehead.stet |
| **A press on a bead's glass takes the topmost bead there,** unless it takes the bead that a hint names. Telling whether a press is on a glass, when the named bead is taken, and what a press on no glass takes are only tested. | reach.stet |
| **The count is exact.** Two uncut threads count as one crossing just when they touch anywhere but at a bead that they share. Nothing is rounded. | geometry.stet, crossings.stet, game.stet |
| **Every bead has threads:** at least three as it's dealt, and two after any snip. | web.stet, piles.stet |
| **Piling hides nothing.** If a bead's middle is exactly on another's, or on a thread that it isn't tied to, each of its threads counts as crossing those beneath, and the game isn't won. Overlapping isn't itself a crossing, so a game can be won with a bead partly over another, or over a thread. | piles.stet |
| **Every crossing lies under a mark,** and the marks add up to the count. Working out a crossing's place, and drawing the marks, are only tested. | marks.stet |
| **No two beads have the same label, or the same whole name.** That names which merely read alike are told apart too, and that the page shows these names, are only tested. | names.stet |
| **No hint calls a hopeless snip good, or a good one hopeless.** A knot that's shown is made of uncut threads, and a snip outside the first knot can never win. The second hint comes only after the first, and a snip alone never brings spots or a new golden thread. The hints' words and shapes are only tested. | web.stet, game.stet, hints.stet |
| **A golden thread is always good,** and when it's chosen it's the good one with the most crossings, or the first in a tie. Counting one thread's crossings is only tested. | hints.stet |
| **After any good snip, from any arrangement, following the spots wins with that snip.** If you make no other move, no bead is carried twice, and after the last spot no carried bead overlaps another. Moving the named bead leaves its spot as it is. | plan.stet, hints.stet |
| **If one carry can win when the spots are worked out, there's just one spot.** That carry needs a free place to land, in a winning patch as wide as a bead. Telling which places are free is only tested. | landing.stet, plan.stet |

### Where the proofs stop

- **They're about the game's rules, and not the page.** Turning a gesture into a move, telling the hint about it, and drawing the result are only tested.
- **Every move also passes through the history that "Take back" uses.** That the history never moves a second bead, or swaps one snip for another, is only tested.
- **The code that weaves webs isn't proved.** It proposes a web along with its knot, its solution, and a flat layout or a knot for every snip. Every deal checks that evidence. The check is proved to pass just when the evidence is right, and no web can be made without it.
- **Nor is the search for several carries.** Its answer is checked each time. If it finds none that passes, the spots lead to the flat layout that came with the web.
- **The proofs don't rule out every hang or crash.** Counting and deciding a win are proved to finish. That dealing, naming the beads and working out the spots finish is only tested.

## Worries aren't saved or sent

The compiler checks this, by limiting what any of the page's code can reach. `Page` in app.stet may use only random numbers, the window, the reader's language and sound. package.stet keeps sound to sound.stet, and forbids requests, storage, changing the address, links, and markup that loads anything.

That doesn't cover index.html, the style sheets, or what a browser does by itself, such as translating the page. These are tested:

- A whole game, from typing to closing the tab, makes no request and stores nothing (privacy.tests).
- The fields ask the browser not to remember them or check their spelling.
- Wherever a worry appears, it's marked as not to be translated, since a browser that translates the page may send its words to a service. **A browser may ignore this.** The page's own words are left translatable, but for "bead", which a screen reader calls each one.
- The built site's content policy allows no other site, and it has no script but those that Stet built (test/built_site.sh).

## What's only tested

- Weaving finds a web, its solution leaves room between beads and threads, and at most three snips can work.
- The page draws the web, the count, the marks and the hints that the rules give it, and the face scowls, eases and sleeps. Webs of all three sizes are played to the end.
- The marks as they're drawn cover the crossings' true places. No mark covers a number, and none reaches farther than 31 units, where a bead is 36 across.
- A worry keeps its first 60 characters, and its label is shortened as above.
- A bead that's dragged off the forehead stops at its edge.
- The hint hears of every snip, of tying back, of each bead that's let go, and of each move that's taken back. Without a hint, the advice is the same for a good snip and a hopeless one.
- The spots leave beads alone: two to four that have strayed from a solved web take no more carries than that, in the games that are tried. If one carry becomes enough partway through, it's the next spot. A game that's won before the last spot has no carried bead overlapping another.
- The named bead comes out of a pile. The bead that a press takes is the one that's dragged and gets the focus, and the keys' focus thickens a bead's threads.
- The browser is told to ask before leaving just when it should. A phone's browser may not ask.
- "Take back" puts the scissors away, does nothing while a bead is held, and is disabled or gone when it should be. Changing the worries loses no move.
- Undo brings a game back as it was, with its moves, and every way of winning takes the focus to the farewell.
- After any button on any screen, something visible has the focus.
- The pointer, touch and the keys make the moves that they should, even when a gesture is interrupted, or a second finger lands during a drag or a snip.
- A pressed picture holds still, whatever scrolls the page or changes its length. That includes a snip with larger text (test/larger_text.py).
- Windows of 375 by 553, 390 by 664, 360 by 720, 412 by 790 and 844 by 390 show "Start untangling" on the first screen, for every size of web. They show the web, the eyes and mouth, the count, the advice, the scissors' and the hint's buttons and "Take back" together, even with the widest worries. "Take back" stands beside the count, so it holds still as the advice changes. On a short phone the clouds flatten and then the title goes, and long advice can push "New web" and its neighbors off the screen. "Untangle another" stands beside the farewell's heading, so it's in sight whatever the worries.
- No label runs off a phone's edge, but long ones can overlap each other.

Working out the spots for twelve beads took 0.1 to 0.2 seconds in Chromium on a computer, which was measured by hand. It's never done during a drag. The tests play a game with the chimes on, but nothing checks how they sound. The page hasn't been tried with a screen reader.

## The code

| Part | Files |
|-|-|
| The rules | geometry, crossings, knot, forehead, web, game, history, piles |
| Dealing | weave, knot_search, flat_search, deal |
| Help | hints, plan, landing, goal_search |
| Other plain functions | marks, names, labels, position, reach |
| State | play, pointer, pin, worries, mood |
| The picture | stage, sky, face, threads, beads, hint_marks, dream |
| Words and buttons | app, worry_form, panel, advice, quotes, farewell, sound |

It uses Stet's look, icons, toasts and tooltips. It leaves out extra/sortable and extra/gestures, which reorder lists and pan whole pictures, where here one bead moves freely. It leaves out widgets/shortcuts too, since Escape is the only key that isn't meant for the focused bead, thread or field. And it leaves out extra/undo, whose steps can't be read or added to once they're recorded. Here a run of arrows grows, or stops being a move, and the claims have to see every step.
