# Leaky Pipe Lettering

This is a web page where a child writes a name or draws a creature in pipe, and then pricks the pipe to make fountains. All of the jets share one hydrant, so widening one makes the others sink. A thin pipe starves a distant jet, and a loop revives it. The page draws on one 2D canvas, and is written in Stet.

## Make a first fountain

You need Stet, and Node 22.15 or later. Run this in the project's folder, and then open http://127.0.0.1:8080.

    stet run --watch

1. The page opens with the word SPLASH. Press **New wall** to get an empty one.
2. Drag from the hydrant's brass mouth straight to the right, keeping level, until you're most of the way across. Your line becomes a pipe full of water, with a green valve near the hydrant.
3. Tap the middle of the pipe. A jet springs up, and the meter says **39 mL a second**.
4. Choose **Cups**, under the meter. It now says **9 cups a minute**.
5. Tap the green valve on the pipe. It turns red, the jet dies away, and the meter says **0 cups a minute**.

There's more to try from there, with a mouse, a finger or the keys that Help lists.

- **Tap a jet** for a spout, again for a gusher, and once more to plug it. Drag it to aim it.
- **Tap the hydrant** to turn it off. The other tools fit a valve, resize a pipe and rub things out.
- **Point at anything** to read its water. A junction shows its sum, as in "355 in, and 326 + 29 out".
- **Write a name** plumbs up to 12 letters from A to Z, counting spaces, and **Pictures** has three to start from. Water all ten flowers for a rainbow.
- **My walls** is the shelf, where you can open, rename, copy, share or throw away each wall.

## What's proved, and what's only tested

What's proved holds for every drawing. What's tested has been tried on cases worked by hand, against plain models or in a browser.

| Subject | This is proved | This is only tested |
|-|-|-|
| Water | What enters every junction equals what leaves it, and the jets add up to the hydrant, in mL and in cups. | The amounts and pressures are the right ones, and any water flows at all. |
| Dry pipes | A pipe or a jet is wet just if it has an open route to the hydrant, and otherwise it gives nothing. No prick, valve or join is left out. | A dry jet's spray dies away. |
| Joins | An end that's found on a pipe joins it, and water has no other way from one stroke to another. | The right ends are found, at the right places. |
| Bridges | A crossing, or a corner on a pipe, has a bridge unless it's found to be joined there. There are no other bridges. | The right crossings, corners and joins are found, and no crossing has two bridges. |
| Shut valves | Nothing passes a hydrant that's off, or a shut valve in its own pipe or in one that's found to lie along it. | The pipes and joins that lie along are found, and are stopped at the right places. |
| Sliding valves | A valve stays on its pipe, and on its own side of each junction that's found. It ends clear of them, unless it's at the pipe's end or midway between two. | The right valves slide, the right way and no further than they must. Crowded ones count as one. |
| Cups | Each figure is less than a cup from the amount in mL, and the meter's is the nearest. | A way to balance is always found, and a whole wall keeps its nearest cups if those balance. |
| A full wall | An edit is refused just when there's no room for it, and then nothing changes. | Each edit does what it should. |
| The shelf | In one tab's shelf, nothing that's done to a wall changes another, and a wall stays until it's thrown away. A readable wall is always open. A new one is refused just when the shelf is full. | Walls come back after a reload, other tabs' changes are noticed, and old and damaged saves are handled. |
| Copies and links | A wall that's added or renamed keeps exactly its drawing. A link reads back exactly, if the wall is within the limits, has a trimmed name and has at most 64 KB of drawing. | Every wall that the page can make meets those conditions, and a link that's cut short is refused. |

- The way from the pointer to the drawing, and from the water to the screen, is only tested. That includes straightening, taps, lettering, Undo, painting and which figure each reading shows. Of the sound, only its button is tested.
- The sizes in the rules below are only tested, except for a cup's 250 mL and a name's 1,000 bytes.
- Two rules are checked as the page runs. A link's drawing is within the limits, and every corner, prick and valve is on its wall or its pipe.
- The proofs don't rule out a panic, or say how long anything takes.

## The rules

Lengths are in the wall's units, and the wall is 1,200 wide.

### Water and cups

- The water entering every junction equals the water leaving it. Loose ends are capped, so water only leaves by a jet, and two pricks at one spot make one jet.
- A pipe with no open route to the hydrant delivers exactly nothing. A route goes along strokes and through joins, and never past a shut valve.
- A pipe loses pressure in proportion to its flow and length, and to the inverse fourth power of its width. Climbing loses some too. A jet's rate goes by the square root of the pressure that's left, and its height by the pressure itself, scaled to fit the wall.
- Water is worked out in whole mL a second, and can be shown in cups a minute, where a cup is 250 mL. Each piece of pipe and each jet has one figure wherever it's read, which is less than a cup from its amount. The meter and the hydrant give the nearest whole cup.
- The other figures are the nearest cups if those balance over the whole wall, and otherwise some are rounded the other way. So 72 mL in and 36 + 36 out is "17 in, and 9 + 8 out". The same drawing always gives the same figures.
- Moving water whose figure is 0 reads "less than a cup a minute", or a bare 0 in a junction's sum, and such a jet counts as running. An open valve whose water is still reads "0 cups a minute".
- The choice of unit belongs to the browser, so it covers every wall and tab, outlasts a reload and isn't in a link. It's mL at first, or if it can't be read. Switching changes only the words and figures, so it isn't an Undo step and ticks nothing off.

### Drawing

- A line becomes straight pipe, with elbows, tees and caps. One that's under 24 units long, once its ends are in place, makes nothing and no message.
- A small ring that its fittings would hide, such as an eye, has no elbows, and its tees and caps are only studs.
- A line under way is given up by Escape, a right click, Undo, Redo, another tool, opening a wall, or a switch to another tab or window.
- A wall holds 90 strokes, 600 corners, 24,000 units of pipe and 60 jets, and the Valve tool stops at 90 valves. The page says so when one runs out.
- Each wall's last 200 changes can be undone, until the page is reloaded.
- The keys move 10 units at a time, or 50 with Shift, and stay on the wall. For someone who has asked for less motion, the jets are motionless arcs.

### Where an end joins

- An end joins every pipe whose middle line is within 15 units of it, whichever was drawn first. So a new pipe picks up any end that it's laid over, even the one in a tee. The hydrant's outlet counts as an end, and a corner doesn't.
- An end joins each pass of a stroke at its nearest place, where a pass is an unbroken stretch within those 15 units. That includes its own stroke, but for the 40 units just behind it.
- An end that's drawn a little further off is pulled onto the pipe. One that's drawn on a pipe stays on it, or on the nearest of several, unless it's on the hydrant or an arch. On an arch, or if it would be pulled under one, it goes to that arch's nearest crossing and joins both pipes.
- A green ring shows each end that the line under way will join or pick up.

### Bridges

- A pipe gets a bridge where it passes across another, or where its corner is within 15 units of another's middle line, whichever came first. The other pipe can be another pass of the same stroke. A bridge shares no water.
- There's no bridge where the two are joined within 22 units, either directly or by one end that's on both. At a crossing, that's measured along each pipe, and a direct join counts anywhere on the same straight parts. At a corner, it's measured in a straight line.
- A corner gets no extra bridge if the two pipes already have one within 22 units along its own.
- At a crossing the later pipe goes on top. At a corner it's the corner's, or the later of two corners.
- A bridge is one unbroken arch, which bulges upward, or round the outside of a bend. Bridges that overlap share an arch. It has no elbow, and the only brass over it is its own pipe's tee or cap.

### Valves

- **A long branch comes with a valve,** near the end that's joined, if there's room for one.
- **A valve slides clear of a junction** when the Valve tool or a new line brings them within 30 units along one pipe. Any join counts, even to the hydrant or end to end. The valve keeps to its side, and stops at 30 units, at the pipe's end or midway between two junctions. From exactly on the junction it goes whichever way leads further left, or else further down. It stays open or shut, and the slide is part of the same Undo step.
- **A shut valve stops every pipe that lies along its own,** even another pass of its stroke, at the place nearest the wheel. A straight part lies along if it comes within 15 units of the wheel's middle, and runs beside the valve's pipe under the wheel, more than twice as far along it as across it. That's within about 27° of parallel. A join across a gap is stopped too, if it lies along and reaches past the wheel's middle. A pipe that's steeper, or only carries on from an end or an elbow, isn't stopped.
- **Valves that crowd each other show one wheel.** Those on one stroke count as one if they're under 15 units apart in a straight line, with no junction between them, and so does a row of such. The wheel is shut if any of them is, and one tap turns or rubs out them all. Each still counts toward the limit, and a new junction between them parts them, but two that slide to the very same spot become one for good. Any other open valve is hidden while a shut one under 15 units away stops its pipe, so there a tap opens the shut one.

### What a tap means

- With every tool, a tap means a jet or a valve first, then an arch's top pipe, then the hydrant, and then the pipe that shows. On brass, or beside a pipe, it means the nearest pipe.
- Of a jet and a valve, it means the one whose middle is nearer. If they're on the very same unit, the nozzle means the jet, and the wheel round it means the valve.

### The shelf

- The shelf holds 30 cards, counting any that can't be read, and refuses another. They're newest first, by when each wall was started.
- New wall, Pictures, Write a name and a link each add a wall and open it, unless a wall has exactly that drawing. Then the newest such opens, and keeps its name. Copy always adds one.
- A wall takes the picture's name, the written name or the link's, or else the lowest "Wall N" that's free. Names may repeat.
- A name has 1 to 20 characters after trimming, where an emoji or a letter with its accents is one, and at most 1,000 bytes of UTF-8. Rename refuses any other, with the reason. A written name with more bytes gives a "Wall N". A saved one is cut short, and is saved that way at the wall's next change.
- Opening or copying a wall closes the shelf, and renaming or throwing one away doesn't. If the open wall is thrown away or can no longer be read, the newest readable one opens, or else a new empty one.
- Starting, opening, renaming and throwing away aren't Undo steps, and tick nothing off. "Can you…" is one list for all the walls.
- A card's picture has no water, so the shelf appears at once however slow its walls are.

### Saves, tabs and links

- Every wall is saved in the browser. If saving fails, the page says so and drawing goes on. It tries again at the next change, or by Try again, unless another tab changes that wall first.
- A first visit starts with Splash, or with the drawing that the page saved before it had a shelf, as Wall 1. If that drawing can't be read, Wall 1 is empty.
- A save that can't be read keeps its text and its card until it's thrown away. That includes one that the old page set aside under "drawing.unread".
- Each tab has its own open wall, and a reload returns to it. A new tab opens the one that was last opened anywhere, and a reload doesn't count as opening.
- Another tab's change to a drawing costs this tab that wall's Undo, and any line under way on it, but a new name costs neither. Changes to different walls at the same moment are both kept, and on one wall the later wins.
- A link has the wall's name and exact drawing after its `#`, which a browser doesn't send to the server. It's taken off the address once it's been followed or refused.
- A link is refused if it's cut short, isn't a wall, has a name that a wall can't have, or has more than a wall holds, which for valves is 180.

## Known limits

- Stet's pages are experimental, and this one has only been tried in Chromium.
- Joins and bridges go by the pipes' middle lines, and not by their paint. So a fat pipe's cap or elbow, or an arch that's painted over an end, can touch another pipe with no join and no bridge. That end would have joined if it had been drawn there later.
- An end that the pointer passed over isn't picked up if the line is then moved to start from the hydrant's outlet.
- Rarely, an end that's drawn on its own stroke is left loose, when that stroke's start is pulled onto another part of it.
- A loop that's under about 17 units in radius is straightened into a fold, with no hole.
- A steep join isn't stopped by a shut valve, so a junction that's right under the wheel can let water round it.
- Nothing keeps a valve clear of a jet, so it can slide past one that it was stopping. A jet that's right on a shut valve is on the side where its stroke began.
- Valves on pipes that only cross, or with a junction between them, can overlap.
- A Rub out swipe goes by middle lines, so along the top of an arch it takes the pipe beneath. A tap on a pipe that's painted over the hydrant turns the hydrant, unless it's on an arch.
- A finger has to rest on something to read it, and lifting it is then a tap. On a phone, a valve's reach can cover most of a short pipe.
- The keys only move across or up and down, so a slanting pipe gets extra elbows. They can't aim a jet at the very edge outward.
- Two jets with the same water can differ by a cup.
- "Can you…" goes by rough tests, so it can miss something that was done, or tick something that wasn't.
- The slowest wall that's been drawn has all 90 strokes ending in one small patch, and takes about 3 seconds to open or change. A link that's written by hand can bring one that takes about 11.
- The shelf goes over 30 if two tabs fill the last place at once, or if no card can be read and an empty wall has to open.
- Renaming a wall in another tab costs this one any changes to that wall that it had failed to save.
- After the first visit, nothing that's drawn in a tab which still has the old page reaches the shelf.
- The page doesn't open at an address with a user name and password, and doesn't follow a link with a backslash in its query.

## The code

    stet test           # runs the tests, some of which need Chromium
    stet prove          # proves the claims
    stet release        # writes the site to site/dist

Start with pipes/drawing.stet, which is what someone has drawn, and pipes/fountain.stet, which is all that's worked out from it. The main claims are on `Fountain` there, on `Shelf` in shelf/shelf.stet and on `Amount` in units.stet.

| In site/src | What it has |
|-|-|
| water/ | The network, its routes to the hydrant, the flow and its rounding, with the claims for any network |
| pipes/sketch, edits, lettering, samples | Straightening a line, the changes to a drawing, written names and the pictures |
| pipes/joins, joined, bridges, grazes, arches | Where ends join, whether pipes that meet are joined, the bridges at crossings and at corners, and their shape |
| pipes/valves, seats, wheels | Where a valve goes, what a shut one stops, and how valves are seen and turned |
| pipes/plumbing, gauges, cups, junction | A drawing as a network, its water as runs and jets, their figures in cups, and a junction's sum |
| pipes/wall, hydrant, hardware, point, polyline | The shapes of the wall, the hydrant and the brass, and the geometry |
| pipes/routes, pipes/proofs/, water/proofs/ | What a route means, and the lemmas that carry the network's claims over to the drawing |
| shelf/ | The shelf's rules, names, links, saves and old saves, and My walls with its dialogs |
| motion/, paint/ | Drops in the air and the flowers' growth, and the canvas's painters and colors |
| gesture, readings, quests, units | What a gesture means, what the caption says, the things to try, and an amount's figures and words |
| workshop | The page's state |
| The other .stet files | The views, the keys and the sound |
| The .tests files | The tests of the file beside each, and the helpers in hands, taps, pipes/shapes, pipes/scribbles and water/networks |

The page uses Stet's look, icons, dialog, menus, toasts, tooltips, shortcuts and list_keys, and extra/undo. It leaves out extra/zoomable and extra/gestures, because they take a one-finger drag as a pan, and here that has to draw. Walls are kept with `Storage` in place of `storage.records`, so that the open one is there for the first frame. `dialog.confirm` can't show a picture, so Throw away asks in a `dialog.AlertDialog`.
