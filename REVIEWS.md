# Reviews

## 2027-01-09, of "Say more exactly which of a junction's figures give way"

Four bugs, all in how pipes and fittings meet on the wall. None loses a wall, and I found none in the cups, the links or the water's amounts.

Points are in the wall's units, with a mouse and Medium pipe, in the built page in Chromium at 1366 by 768. "The tee" is a new wall with (132,612)-(700,612) and then (400,612)-(400,300), pricked at (400,400) and (600,612).

### What I tried

- 76 walls of random mouse gestures, against a separate model of the joins and the flow. The meter was always within 1 mL of it. About 4,400 readings agreed between mL and cups, and the 1,700 junction sums among them all added up.
- 1,500 crowded walls of 40 random gestures each, through the code without the page. Nothing panicked, and each came back exactly from its link.
- The keys, a finger, odd names, double clicks on the shelf, shortcuts under a dialog, a dialog opened in the middle of a line, and letting go off the wall.
- Two tabs, Back after another tab changed the unit, a full shelf, full and blocked storage, and a save that's cut short.
- Links that are cut short, followed twice, over the limit, or written by hand to be odd or slow.

### Bugs, worst first

**1. An open valve can slide over a shut one and hide it, and then tapping it never brings the water back.**
- Input: on the tee, with Valve, tap (432,612) twice, which fits a valve and shuts it. Tap (405,612).
- Right: what shows there is shut, and a tap opens it. README.md says that two valves which slide to one spot become one, "which is shut if either was".
- Seen: one green, open wheel, with a dry pipe after it. The new valve is at 430, and covers all but a sliver of the shut one at 432. (430,612) reads "Open valve: 0 mL a second. Tap it to shut it." Tapping there turns only the top one, so the meter stays at 37 mL and 1 of 2 jets.
- A new line does it too. Draw only (132,612)-(700,612), make the same three taps, and then draw (400,300)-(400,612).

**2. A pipe whose arch is drawn over a loose end doesn't join it, so the order of the strokes decides whether water flows.**
- Input: on a new wall, draw (520,150)-(418,283), then (400,100)-(400,500), then (132,612)-(200,612)-(200,300)-(600,300). Tap (480,202).
- Right: the jet runs. SPEC.md says "A stroke ending on a pipe joins it", and README.md says "It doesn't matter which stroke came first". With the first line drawn last, it gives 34 mL a second.
- Seen: the first pipe runs into the side of the wet pipe's arch, and stays dry. The jet reads "Pinprick: nothing, as it has no open route to the hydrant."

**3. When a valve slides under a jet, but not to the very same unit, taps go to the wrong one.**
- Input: on the tee, prick (433,612). With Valve, tap (405,612), which puts a valve at 430, under that jet. Then tap (429,612), on the nozzle. Undo, and tap (444,612), on the wheel.
- Right: README.md says "a tap on the nozzle means the jet, and one round it means the valve".
- Seen: the opposite, both times. The tap on the nozzle shuts the valve, and the meter falls to 37 mL. The tap on the wheel widens the jet, and the meter rises to 176 mL. The readings are swapped in the same way.

**4. A corner that's on a pipe, but short of its middle line, gets no bridge, and looks joined.**
- Input: on the tee, draw (250,450)-(394,450)-(300,520). A corner at 399 does the same.
- Right: a bridge, as there is with the corner at 400. README.md says "A corner that touches a pipe does get one."
- Seen: a brass elbow sits on the wet upright, covering most of its width, with no arch. The new pipe is dry, and nothing there reads "Bridge".

### For the owner to decide

I saw each of these too. They may be meant, but could hurt or puzzle a child.

- **A rename in another tab wipes work that couldn't be saved.** Open the tee in two tabs, fill the browser's storage, and add a pipe and a jet in the first. In the second, rename the wall to "Tee", which fits as it's shorter. The first loses the pipe, the jet and its Undo, and its warning goes away. README.md says both "A new name costs nothing" and "unless another tab changes that wall first".
- **Whether a shut valve stops a jet that's right on it depends on which way the pipe was drawn.** Draw the tee's two pipes, prick (430,612), and with Valve tap (405,612) and (443,612). The jet sprays 39 mL a second from the middle of the shut valve. If the long pipe was drawn toward the hydrant, it gives nothing.
- **A Rub out swipe along the top of an arch takes the hidden pipe, and leaves the arch's own.** Draw (400,100)-(400,500) and then (200,300)-(600,300), and swipe (386,283)-(414,283). README.md only gives taps to the top pipe.
- **A tap on a pipe that's painted over the hydrant turns the hydrant.** Draw (60,300)-(60,560)-(300,560), and tap (60,520) with Rub out. The pipe stays, and the water goes off.
- **A link can bring a slower wall than the 3 seconds in README.md.** One written by hand, within the limits, froze the page for 11 seconds, and again on a reload. It had 88 tiny strokes in one patch, and a 420-corner star through them with 59 gushers and 170 valves. The page can't draw strokes that short.
- **What's saved by a tab that still has the old page never reaches the shelf,** as README.md says. It stays in the browser, with no card and no notice.

## 2027-01-09, a second look, of "Say more plainly and exactly what's proved"

Three more bugs. None loses a wall. The code hasn't changed since the review above, so its findings aren't repeated. Points, "the tee" and the browser are as they are there.

### What I tried

- The sound's volume and pitch, as the water changes, in a hidden tab and after Back. The photo, and less motion.
- Write a name, with every letter at the smallest size, and with letters and signs that it doesn't have. The three pictures.
- "Can you…", including after Back when another tab had ticked something. The keys in Rename, and shortcuts when nothing has the focus.
- 30 window sizes, from 320 by 480 to 2,560 by 1,300. Only at 568 by 260 were buttons partly covered.
- An emulated finger on a phone and a tablet: resting, a palm first, and Help opened in the middle of a line.
- Lines drawn twice or back along themselves, and a scribble of 33,000 units, which never slowed the pointer.
- About 14,000 random strokes that end on themselves, each way round and at a mouse's and a phone's reach, through the code without the page.
- Links with very long names, and links at odd addresses.

### Bugs, worst first

**1. Following one link can make My walls freeze the page for minutes, on every visit.**
- Input: follow a link to an empty wall whose name is "a" and then 200,000 of the accent U+0301. That's `#wall=`, the name in base64url, a dot, and `{"strokes":[],"is_hydrant_on":true}` gzipped and in base64url, with no padding. It has to be made by hand, and is 533 KB. Then press My walls.
- Right: the link is refused, or the shelf opens. README.md says that a name has 1 to 20 characters, and that "the shelf appears at once however slow its walls are".
- Seen: the wall is saved with no warning. My walls freezes the page for 62 seconds, and again after a reload. The shelf is the only way to the child's other walls, and to Throw away, whose question takes another 60 seconds. With 50,000 accents the shelf takes 5 seconds, and with 600,000 I gave up after 200.

**2. Going over a pipe a second time lets water run straight through its shut valve.**
- Input: on the tee, tap (400,566), which shuts the upright's valve. Trace the upright roughly, as (404,606)-(394,308).
- Right: the jet above the valve stays dry, or else the wall shows the way round. SPEC.md says "A pipe with no open route to the hydrant delivers exactly nothing", and Help says that a valve shuts off the water.
- Seen: the second pipe is put exactly on the first, so the wall shows one pipe with a shut valve across it. The meter goes from 39 back to 75 mL a second. The valve reads "Shut valve: nothing gets through", the pipe just past it "Medium pipe: 36 mL a second", and the jet sprays. The sums are right for two pipes, but a child can only see one.
- One stroke that goes up and back does it too, with the valve that the page fits. Draw (132,612)-(700,612) and (400,612)-(400,300)-(400,612), and tap (400,400) and (400,566). The jet gives 37 mL a second.

**3. A stroke that ends exactly on itself can be left unjoined, if its start is near another part of it.**
- Input: on a new wall, draw (400,300)-(400,500)-(520,500)-(420,300)-(500,200)-(280,200)-(280,330)-(400,330). It ends on the middle of its first line.
- Right: a junction there, as there is when the same line is drawn backward. SPEC.md says "A stroke ending on a pipe joins it", and README.md says of an end "One that's drawn on a pipe stays on it" and "A stroke can end on itself".
- Seen: the first line is moved 17 units from under the end, which gets a cap. The loop isn't closed, and nothing there reads "Junction".
- It's rare, and likelier on a phone, where about 1 in 250 of my random strokes had a loose end. One is (435,425)-(320,395)-(520,285)-(550,355)-(384,412), with a finger at 390 by 750.

### For the owner to decide

I saw each of these too.

- **A Fat pipe's cap can sit well inside another pipe without joining it, and the plain repair does nothing.** With Fat, draw (500,300)-(500,596) and then (132,612)-(800,612), and prick (500,400). The cap reaches the blue water, but the jet is dry. In the other order it gives 37 mL a second. A drag across the gap, as (500,576)-(500,630), makes no pipe and no message. One from (500,565) works. README.md says that joins go by middle lines, and that the shortest pipe is 24 units.
- **A line from the hydrant's body misses a loose end that it was drawn right over.** Draw (300,300)-(300,560), and then (66,560)-(700,560). The pipe slants up from the outlet, 37 units below that end, and the upright stays dry.
- **A new line can slide a shut valve past the jet that it was stopping.** Draw (132,612)-(700,612), prick (427,612), and with Valve tap (403,612) twice. Then draw (400,300)-(400,612). The jet goes from nothing to 39 mL a second. README.md says that nothing keeps a valve clear of a jet.
- **With a finger, reading something changes it.** Rest on the tee's junction, and it reads "Junction: 75 in, and 39 + 36 out." Lifting the finger pricks it, and the meter goes to 111. README.md says "Point at anything to read its water", and that it works with a finger.
- **On an upright phone, Resize on a letter's thin pipe nearly always turns its valve.** On Splash at 390 by 750, 9 of 11 taps spread along the S's did. Only those at its very ends resized it.
- **"Can you…" can miss what was done, and tick what wasn't.** On Splash, widen the first S's jet to a gusher. The others all sink by 11 or 12 points of pressure, but "Widen a jet until the others sink" isn't ticked, as it is for the A's or the H's. On Thirsty garden, turning the hydrant off and on ticks "Starve a jet with thin pipe".
- **A scribble that's too long for an empty wall is told "Rub some out first",** though there's nothing to rub out, and all of it is dropped.
- **Two unusual addresses break the page.** With a user name and password in the address, it's blank. With a backslash in the query, as in `?a=b\c#wall=…`, a good link gives "Something went wrong" and isn't followed.
