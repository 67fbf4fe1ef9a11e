# Let One Worry Go

A quiet five-minute puzzle. The moon can't sleep, because its forehead is a web of worries. Dragging the beads eases its frown, but the web has a knot that no arrangement can flatten. Work out which thread to snip, lay the rest flat, and the threads smooth into a sleeping brow.

    stet run --watch    # serves it, with Node 22.15 or later
    stet test           # runs the tests, many of which need Chromium
    stet prove          # proves the claims
    stet release        # writes the site to site/dist

It's written in Stet, whose pages are experimental. It has only been tried in Chromium.

## How to play

- **Type over** a few of the made-up worries, or keep them, and choose a web of 8, 10 or 12 beads. Nothing is saved or sent, so a reload starts afresh.
- **Drag the beads.** Threads that cross are dark red, and each crossing has a mark. Crossings that are too close to tell apart share a numbered mark.
- **Snip a thread** by taking the scissors and then choosing one. If it was the wrong one, tie it back.
- **Hints** show the knot, then a thread that's sure to work, and once that's cut, where each bead can go.
- **On a keyboard,** Tab reaches the beads, and the arrows move one, finely with Shift. With the scissors out, Tab reaches the threads too, Enter snips, and Escape puts them away.

Chimes are off until you turn them on. An address such as `/?web=7` always opens with the same web.

## Where the brief was silent

- "Only one thread" is taken to mean one at a time. A wrong snip can be tied back, so it never ruins a game.
- A crossing is a pair of threads that touch anywhere but at a bead that both are tied to. Three threads through one point are three crossings.
- A game that's won by a drag ends when the bead is let go.

## The rules, and what's proved

The files are in site/src, and the longer proofs are in its proofs/.

| Proved for every web and every arrangement | Where |
|-|-|
| **No web lies flat as it's dealt.** Each has three beads joined to three others by strands of thread, and however those are arranged, two threads cross. That theorem is proved here, and not assumed. | knot.stet, web.stet |
| **Every web lies flat after some snip.** From any point in a game, tying back, snipping and moving beads about the forehead can win it. | web.stet, game.stet |
| **Any snip that leads to no crossings wins,** and nothing else does. | game.stet |
| **At most one thread is cut,** and a second snip does nothing. | game.stet |
| **The count is exact.** Two threads are counted just when they have a point in common other than a shared bead, and each such pair is counted once. Nothing is rounded. | geometry.stet, crossings.stet |
| **Piling hides nothing.** If a bead is on another bead, or on a thread that it isn't tied to, each of its threads counts as crossing what's beneath. The marks always add up to the count. | crossings.stet, marks.stet |
| **The first hint is true.** A snip outside the knot can never win. | web.stet, game.stet |

The code that weaves webs isn't proved. It proposes a web along with its knot and its solution, a proved check accepts or refuses that on every deal, and no web can be made in any other way. The proofs are about calls that return.

## What's only tested

- Weaving finds a web, its solution leaves room between beads and threads, and at most three snips can work.
- Beads stay on the forehead.
- The page draws the web, the count, the marks and the hints that the rules give it, and the face scowls, eases and sleeps.
- The pointer, touch and the keys make the moves that they should, even when a gesture is interrupted or a second finger lands.
- Worries aren't saved, and a game fits a phone's screen.

The tests play a game with the chimes on, but nothing checks how they sound. The page hasn't been tried with a screen reader.

## The code

| Part | Files |
|-|-|
| The rules | geometry, crossings, knot, forehead, web, game |
| Dealing | weave, knot_search, deal |
| Other plain functions | hints, marks, labels, position |
| State | play, pointer, worries, mood |
| The picture | stage, sky, face, threads, beads, hint_marks, dream |
| Words and buttons | app, worry_form, panel, advice, farewell, sound |

It uses Stet's look, icons and tooltips. It leaves out extra/sortable and extra/gestures, which reorder lists and pan whole pictures, where here one bead moves freely. It leaves out widgets/shortcuts too, since Escape is the only key that isn't meant for the focused bead, thread or field.
