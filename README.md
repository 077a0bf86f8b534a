# Leaky Pipe Lettering

Write your name or draw a creature in pipe, prick it, and watch the fountains compete for the same water. It's a web page with one 2D canvas, written in Stet. Stet's pages are experimental, and this one has only been tried in Chromium.

    stet run --watch    # serves it at http://127.0.0.1:8080, with Node 22.15 or later
    stet test           # runs the tests, some of which need Chromium
    stet prove          # proves the claims
    stet release        # writes the site to site/dist

## How to play

- **Drag from the hydrant** to draw. The line becomes straight pipe, with elbows, tees and caps. A long branch gets a valve too, if there's room for one.
- **Tap a pipe** to prick it. Tap the jet for a spout, again for a gusher, and once more to plug it. Drag a jet to aim it.
- **Tap a valve or the hydrant** to shut off the water. The other tools fit a valve, resize a pipe and rub things out.
- **Point at anything** to read its water. A junction shows its sum, as in "355 in, and 326 + 29 out". A finger has to rest there, and lifting it is then a tap.
- **Choose Cups**, by the meter, to count the water in cups a minute in place of mL a second. A cup is 250 mL, so 75 mL a second is 18 cups a minute.
- **Write a name** plumbs up to 12 letters for you, from A to Z, where a space counts as one, and **Pictures** has three to start from. Water all ten flowers for a rainbow.
- **My walls** is the shelf, which keeps up to 30 walls. Tap one to open it, or rename it, copy it, share it by a link or throw it away.

It works with a mouse, a finger or the keys, which Help lists. Every wall is saved in the browser, and its last 200 changes can be undone until the page is reloaded or another tab changes its drawing.

## The rules

Each rule says which part of it is proved, and which is only tested. Three gaps apply to them all:
- The proofs don't rule out a panic, or say how long anything takes.
- The sizes in the rules, such as 30 walls, 90 strokes or a valve's 30 units, are only tested. A cup's size and a name's 1,000 bytes are proved.
- The way from the pointer to the drawing, and from the water to the screen, is only tested. That's straightening a line, what a tap means, what each edit does, the green rings, the lettering, the fittings, the arches, the words and figures, Undo, saving and the painting. Page tests read back the words and the canvas's pixels. Of the sound, only its button is tested.

The first three rules are proved for any drawing, on `Fountain` (pipes/fountain.stet), which has the jets, pipes, joins and bridges that the page shows.

**The water entering every junction equals the water leaving it.**
- Proved: the water balances exactly, in whole mL a second, at every junction and at every other spot on a pipe. So do the figures in cups. In either unit, a junction's sum adds up, and the jets add up to what the hydrant gives.
- Only tested: that the amounts and pressures are the right ones, or that any water flows at all. The tests use the physical laws and cases worked by hand, and hold each pipe to within 1 mL of its share. It's also only tested that a sum is for the junction that's pointed at, and lists all of its pipes.

**A pipe with no open route to the hydrant delivers exactly nothing.** A route goes along strokes and through joins, and never past a shut valve, in its own pipe or in one that lies along it (pipes/routes.stet).
- Proved: a jet or a piece of pipe is wet when it has such a route, and otherwise it's dry and delivers nothing. Nothing passes a hydrant that's off, or a shut valve, in its own pipe or in any that's found to lie along it. Every prick, valve and join is counted, and each pricked spot has one jet.
- Only tested: finding the pipes and joins that lie along a valve's pipe and where it stops them, that a dry jet's spray dies away, and which side of a valve a join is on.

**A stroke ending on a pipe joins it, while one passing across it gets a bridge.**
- Proved: an end that's found to be on a pipe joins it, even if that's its own stroke, and water has no other way from one stroke to another. A crossing that's found has a bridge, unless the two pipes are joined there, directly or by one end that's on both. A corner that's found to be on a pipe, and not joined to it there, has a bridge with that pipe within 22 units along its own, and gets no extra one if a crossing's is there. There are no other bridges.
- Only tested: finding them. That's a stroke's length, which pipes an end is on and where, where two pipes cross, which pipes a corner is on, and whether a join is at a crossing or a corner. The tests compare these with plain models, and check that no crossing gets two bridges.
- All of this goes by the pipes' middle lines, and not by their paint. So a fat pipe's cap or elbow, or an arch that's drawn over an end, can touch another pipe with no join and no bridge.

**A valve slides clear of a junction.**
- Proved: it stays on its pipe, and on its own side of each junction that's found. It ends clear of them, unless it's at the pipe's end or midway between two.
- Only tested: finding those junctions, which valves slide, which way one goes from exactly on a junction, and that it goes no further than it has to.
- Nothing keeps it clear of a jet or another valve, so it can slide past a jet that it was stopping. Which valves then count as one is only tested.

**A drawing stays within the wall's limits.**
- Proved: an edit is refused only when the wall has no room for it, and always then. A refused edit changes nothing.
- Checked as the page runs: each link's drawing is within the limits. At each change, and when a save or a link is read, every corner is on the wall, and every prick and valve is on its pipe.

**Nothing that's done to one wall changes another, and a wall only leaves the shelf when someone throws it away.** The claims are on `Shelf` (shelf/shelf.stet), which is one tab's copy of the shelf.
- Proved: starting, copying or opening a wall leaves every card as it was, and drawing on, renaming or throwing away one leaves all the others. Taking in another tab's changes leaves the cards that they aren't about. There's always a readable wall open, and no name on the shelf has over 1,000 bytes. Starting a drawing that's already there opens the newest wall that has it. Any other is refused only when the shelf is full, and always then, and nothing changes.
- Only tested: that the walls are kept in the browser and come back after a reload, finding what other tabs have done, old and damaged saves, each wall's Undo, the names that walls are given, and that a card's buttons act on its own wall.

**A wall that's reopened, copied or sent has exactly the same drawing.**
- Proved: a wall that's added has exactly the drawing that it was given, and renaming keeps it. A link reads back as exactly the wall that was shared, if that wall is within the limits, has no spaces round its name, and has at most 64 KB of drawing.
- Only tested: that every wall which the page can make meets those conditions (the fullest is under 32 KB), that a link which is cut short is refused, and getting a link into and out of the address.

**A figure in cups is less than one cup from the exact amount, and switching changes only the words and figures.** The claims are on `Amount` (units.stet) and `Fountain`. The exact amount is the rate in whole mL a second.
- Proved: each piece of pipe and each jet has one figure, which is less than one cup from its amount, and the hydrant's is the nearest whole cup. In mL, no figure changes. The rounding keeps the nearest cups if they balance at every joint that it's given.
- Only tested: that the meter and each reading show the right figure with the right words, that each junction is given to the rounding as one joint, that the rounding always finds a way to balance, that switching leaves the wall, Undo and "Can you…" alone, and keeping the choice.

## The smaller rules

- An end is on a pipe if it's within 15 units of its middle line, on a wall that's 1,200 wide. An end that's drawn a little further off is pulled onto the pipe, and a green ring shows that it will join. One that's drawn on a pipe stays on it, or on the nearest if it's on several, unless it's on the hydrant or an arch. Rarely, one that's drawn on its own stroke is left loose, when that stroke's start is pulled onto another part of it.
- An end that's drawn on an arch goes to that arch's nearest crossing, and so joins both pipes. So does one that would be pulled onto the pipe beneath it.
- The shortest pipe is 24 units long, once its ends have been pulled into place. A shorter line makes nothing, and no message.
- It doesn't matter which stroke came first, so a pipe that's drawn over a loose end picks it up, and a green ring shows each end that the line under way will pick up. That goes for the end in a tee, and the hydrant's outlet, too. A stroke can end on itself. A corner isn't an end, and never joins.
- That goes by where a pipe's middle line is laid. So an end isn't picked up by an arch that's only painted over it, though it would have joined if it had been drawn there later. Nor is one that the pointer passed over, if the line is then moved to start from the hydrant's outlet.
- An end joins every pass of a stroke, at that pass's nearest place. A pass is an unbroken stretch that's within 15 units of the end. The 40 units of its own stroke that are just behind it don't count.
- An end that pokes through a pipe and joins it gets no bridge, if along each pipe the crossing is within 22 units of the join, or on the same straight part.
- A corner that's within 15 units of another pipe's middle line, or of another pass of its own, gets a bridge, whichever came first. It gets none if the two are joined within 22 units of it, directly or by one end that's on both, and no extra one if they already have a bridge within 22 units along the corner's pipe. At a crossing the later pipe goes on top, but at a corner it's the corner's, or the later of two corners.
- Where one end joins both pipes within 22 units of their crossing, along each, that's a junction, and has no bridge. The hydrant's outlet counts as an end.
- A bridge is one unbroken arch, which bulges upward, or round the outside of a bend. It has no elbow, and the only brass that's painted over it is a tee or a cap on its own pipe. Bridges that overlap share an arch.
- With every tool, a tap on an arch as it's painted means the top pipe, though jets and valves come first. Where one pipe lies along another, it means the one that shows. On brass, or beside a pipe, it means the nearest. On the hydrant it means the hydrant, even if a pipe is painted there. On a phone a valve's reach can cover most of a short pipe. A Rub out swipe goes by middle lines, so along the top of an arch it takes the pipe beneath.
- A shut valve stops every pipe that lies along its own, on saved walls too. A straight part of a pipe lies along if it comes within 15 units of the wheel's middle, and runs beside a part of the valve's pipe that's under the wheel, more than twice as far along it as across it. That's within about 27° of parallel. It can be another pass of the valve's own stroke, and it's stopped where it's nearest to the wheel. A pipe that crosses or branches more steeply, or only carries on from an end or an elbow, isn't stopped.
- A join across a gap is stopped too, if it lies along and reaches past the wheel's middle. A steeper one isn't, so a junction that's right under a wheel can still let water round it.
- When the Valve tool or a new line brings a valve and a junction within 30 units along one pipe, the valve slides away until it's 30 clear. Any join counts, even to the hydrant or end to end. It keeps to its side of the junction, and stops early at the pipe's end, or midway between two junctions. From exactly on the junction it goes whichever way the pipe leads further left, or else further down. It stays open or shut, and the slide is part of the same Undo step. A saved wall opens with its valves where they were.
- Valves on one stroke that are under 15 units apart, in a straight line, count as one if there's no junction between them along it, and so does a row of such. That goes for saved walls too. They show one wheel, which is shut if any of them is, and one tap turns or rubs out them all. They're still kept as several, so each counts toward the wall's limit, and a new junction between them parts them. Two that slide to the very same spot become one.
- Other valves turn by themselves. But an open one doesn't show while a shut one that's under 15 units away stops its pipe, so there a tap opens the shut one. Valves on pipes that only cross, or with a junction between them, can still overlap.
- Two pricks at one spot make one jet. If a valve slides under a jet, to the very same unit, a tap on the nozzle means the jet, and one round it means the valve. If they're a few units apart, a tap means the one whose middle is nearer. A jet that's right on a shut valve is on the side where its stroke began.
- Where the fittings would hide a small ring, such as an eye, it has no elbows, and its tees and caps are only studs. A loop that's under about 17 units in radius is straightened into a fold, with no hole.
- Loose ends are capped, so water only leaves by a jet.
- A pipe loses pressure in proportion to its flow and length, and to the inverse fourth power of its width. Climbing loses some too. A jet's rate goes by the square root of the pressure that's left, and its height by the pressure itself, scaled to fit the wall.
- A wall holds 90 strokes, 600 corners and 24,000 units of pipe, and the page says so when that runs out. It stops at 60 jets, and the Valve tool at 90 valves. The slowest wall that's been drawn has all 90 strokes ending in one small patch, and a change to it takes about 3 seconds. A link that's written by hand can bring one that takes about 11.
- A line that's under way is given up by Escape, a right click, Undo, Redo, another tool, opening a wall or a switch to another window.
- "Can you…" goes by rough tests, so it can miss something that was done, or tick something that wasn't.
- The keys move 10 units at a time, or 50 with Shift, across or up and down, and stay on the wall. So a slanting pipe comes out with extra elbows, and a jet at the very edge can't be aimed outward.
- For someone who has asked for less motion, the jets are still arcs.

## The shelf's smaller rules

- The cards are newest first, by when each wall was started. Opening or changing a wall doesn't move it.
- New wall, Pictures, Write a name and a link each add a wall and open it, unless a wall has exactly that drawing. Then the newest such opens, and keeps its name. Copy always adds one.
- A wall takes the picture's name, the written name or the link's, or else the lowest "Wall N" that no wall has. A name has 1 to 20 characters after trimming, where an emoji or a letter with its accents counts as one, and at most 1,000 bytes of UTF-8. Rename refuses any other, with the reason, and a written name with more bytes gives a "Wall N". Names may repeat.
- A wall that was saved with a name of over 1,000 bytes opens with the name cut short there. It's saved that way at its next change.
- The shelf holds 30 cards, counting any that can't be read, and refuses another. It only goes over 30 if two tabs fill the last place at once, or if no card can be read and an empty wall has to open.
- Opening or copying a wall closes the shelf, and renaming or throwing one away doesn't. When the open wall is thrown away or can no longer be read, the newest readable one opens, or else a new empty one.
- Starting, opening, renaming and throwing away aren't Undo steps, and tick nothing off. "Can you…" is one list for all the walls.
- Each tab has its own open wall, and a reload returns to it. A new tab opens the one that was last opened anywhere, and a reload doesn't count as opening.
- Another tab's change to a drawing costs this tab that wall's Undo, and any line under way on it. A new name costs nothing, except for changes to that wall which this tab had failed to save. Changes to different walls at the same moment are both kept, and on one wall the later wins.
- A link has the wall's name and drawing after its `#`, which a browser doesn't send to the server. It's taken off the address once it's been followed or refused, so a reload doesn't follow it again. It's refused if it's cut short, isn't a wall, has a name that a wall can't have, or has more than a wall holds, which for valves is 180. The page doesn't open at an address with a user name and password, and doesn't follow a link with a backslash in its query.
- A first visit starts with Splash, or with the drawing that the page saved before it had a shelf, as Wall 1. If that drawing can't be read, Wall 1 is empty. That happens once, so anything that's later drawn in a tab which still has the old page doesn't reach the shelf.
- A save that can't be read keeps its text and its place until it's thrown away. That includes one that the page had set aside under "drawing.unread" before it had a shelf.
- If saving fails, the page says so and drawing goes on. What wasn't saved is tried again at the next change, or by Try again, unless another tab changes that wall first.
- A card's picture has only the pipes, with no water, so the shelf appears at once however slow its walls are. Opening a wall takes as long as changing it.

## The smaller rules for cups

- The meter and the hydrant give the nearest whole cup. A piece of pipe or a jet has one figure, whether it's read by itself, at an open valve or in a junction's sum.
- Those figures balance at every junction and every jet, and the jets add up to the meter. They're the nearest whole cups if those balance over the whole wall, and otherwise some are rounded the other way. So 72 mL in and 36 + 36 out is "17 in, and 9 + 8 out", and two jets with the same water can differ by a cup. The same drawing always gives the same figures.
- A jet, pipe or open valve whose water is moving, but whose figure is 0, says "less than a cup a minute", and such a jet still counts as running. In a junction's sum it's a bare 0. An open valve whose water is still says "0 cups a minute".
- The choice belongs to the browser. It starts on mL, applies to every wall and tab, outlasts a reload and isn't in a link. Switching isn't an Undo step, and ticks nothing off. A saved choice that can't be read is mL.

## The code

| In site/src | What it has |
|-|-|
| water/ | The network, the routes to the hydrant, and the flow, with the first two rules' claims for any network |
| pipes/ | Strokes, joins, bridges and their arches, valves with their seats and wheels, the amounts in cups, edits and lettering, with the first three rules' claims for any drawing |
| water/proofs/, pipes/proofs/ | The lemmas that carry the network's claims over to the drawing, in mL and in cups |
| shelf/ | The shelf's rules and claims, links, saving, and My walls with its dialogs |
| motion/ | Drops in the air, and the flowers' growth |
| paint/ | The canvas's painters |
| gesture.stet, readings.stet, quests.stet | What a gesture means, what the caption says, and the things to try |
| units.stet | An amount in mL a second and in cups a minute, and its words |
| workshop.stet | The page's state |
| The other files | The views, the keys and the sound |

It uses Stet's look, icons, dialog, menus, toasts, tooltips, shortcuts and list_keys, and extra/undo. It leaves out extra/zoomable and extra/gestures, because they take a one-finger drag as a pan, and here that has to draw. Walls are kept with `Storage` in place of `storage.records`, so that the open one is there for the first frame. `dialog.confirm` can't show a picture, so Throw away asks in a `dialog.AlertDialog`.
