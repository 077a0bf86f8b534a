# Leaky Pipe Lettering

Write your name or draw a creature in pipe, prick it, and watch the fountains compete for the same water. It's a web page with one 2D canvas, written in Stet. Stet's pages are experimental, and this one has only been tried in Chromium.

    stet run --watch    # serves it at http://127.0.0.1:8080, with Node 22.15 or later
    stet test           # runs the tests, some of which need Chromium
    stet prove          # proves the claims
    stet release        # writes the site to site/dist

## How to play

- **Drag from the hydrant** to draw. The line becomes straight pipe, with elbows, tees and caps. A long branch gets a valve too, if there's room for one.
- **Tap a pipe** to prick it. Tap the jet for a spout, again for a gusher, and once more to plug it. Drag a jet to aim it.
- **Tap a valve or the hydrant** to shut off the water. The other tools fit a valve, resize a pipe and rub things out.
- **Point at anything** to read its water. A junction shows its sum, as in "355 in, and 326 + 29 out".
- **Write a name** plumbs up to 12 letters for you, from A to Z, and **Pictures** has three to start from. Water all ten flowers for a rainbow.

It works with a mouse, a finger or the keys, which Help lists. The drawing is saved in the browser, and the last 200 changes can be undone until the page is reloaded or another tab changes it.

## The rules

**The water entering every junction equals the water leaving it.** This is proved for any network, and so is that the jets add up to what the hydrant gives. It's exact, because rates are whole mL a second: floating-point code proposes them, and what rounding leaves over is passed back to the hydrant. That the amounts are the right ones for the pipes and holes is only tested, against the physical laws and cases worked by hand.

**A pipe with no open route to the hydrant delivers exactly nothing.** It's proved that such a pipe carries nothing and its jets give nothing, that nothing passes a shut link, and that a joint counts as wet if and only if it has an open route. That a shut valve shuts the right bit of pipe is only tested.

**A stroke ending on a pipe joins it, while one passing across it gets a bridge.** It's proved that the network has a coupling for each end that's found to be on a pipe, and no other link between two strokes, so a crossing shares no water. The measuring that finds whether an end is on a pipe is only tested, and so is finding the crossings where bridges are drawn.

Everything between those rules and the screen is only tested: straightening a line, reading a jet's rate from the network, the figures, and the painting. Page tests read back the words and the canvas's pixels. Of the sound, only its button is tested. The proofs cover calls that return, and don't rule out a panic.

## What the brief left open

- An end is on a pipe if it's within 15 units of its middle line, on a wall that's 1,200 wide. An end that's drawn a little further off is pulled onto the pipe, and a green ring shows that it will join.
- It doesn't matter which stroke came first, so a pipe that's drawn over a loose end picks it up. A stroke can end on itself. A corner isn't an end, and never joins.
- Loose ends are capped, so water only leaves by a jet.
- A pipe loses pressure in proportion to its flow and length, and to the inverse fourth power of its width. Climbing loses some too. A jet's rate goes by the square root of the pressure that's left, and its height by the pressure itself, scaled to fit the wall.
- A wall holds 90 strokes, 600 corners and 24,000 units of pipe, and the page says so when that runs out. It stops at 60 jets, and the Valve tool at 90 valves.
- For someone who has asked for less motion, the jets are still arcs.

## The code

| In site/src | What it has |
|-|-|
| water/ | The network, the routes to the hydrant, and the flow, with the first two rules' claims |
| pipes/ | Strokes, joins, bridges, edits and lettering, with the third rule's claims |
| motion/ | Drops in the air, and the flowers' growth |
| paint/ | The canvas's painters |
| gesture.stet, readings.stet, quests.stet | What a gesture means, what the caption says, and the things to try |
| workshop.stet | The page's state |
| The other files | The views, the keys and the sound |

It uses Stet's look, icons, dialog, menus, toasts, tooltips and shortcuts, and extra/undo. It leaves out extra/zoomable and extra/gestures, because they take a one-finger drag as a pan, and here that has to draw.
