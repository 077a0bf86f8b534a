# Reviews

## 2027-01-09, of "Say more exactly which of a junction's figures give way"

Four bugs, all in how pipes and fittings meet on the wall. None loses a wall, and I found none in the cups, the links or the water's amounts.

Points are in the wall's units, with a mouse and Medium pipe, in the built page in Chromium at 1366 by 768. "The tee" is a new wall with (132,612)-(700,612) and then (400,612)-(400,300), pricked at (400,400) and (600,612).

### What I tried

- 76 walls of random mouse gestures, against a separate model of the joins and the flow. The meter was always within 1 mL of it. About 4,400 readings agreed between mL and cups, and the 1,700 junction sums among them all added up.
- 1,500 crowded walls of 40 random gestures each, through the code without the page. Nothing panicked, and each came back exactly from its link.
- The keys, a finger, odd names, double clicks on the shelf, shortcuts under a dialog, a dialog opened in the middle of a line, and letting go off the wall.
- Two tabs, Back after another tab changed the unit, a full shelf, full and blocked storage, and a save that's cut short.
- Links that are cut short, followed twice, over the limit, or written by hand to be odd or slow.

### Bugs, worst first

**1. An open valve can slide over a shut one and hide it, and then tapping it never brings the water back.**
- Input: on the tee, with Valve, tap (432,612) twice, which fits a valve and shuts it. Tap (405,612).
- Right: what shows there is shut, and a tap opens it. README.md says that two valves which slide to one spot become one, "which is shut if either was".
- Seen: one green, open wheel, with a dry pipe after it. The new valve is at 430, and covers all but a sliver of the shut one at 432. (430,612) reads "Open valve: 0 mL a second. Tap it to shut it." Tapping there turns only the top one, so the meter stays at 37 mL and 1 of 2 jets.
- A new line does it too. Draw only (132,612)-(700,612), make the same three taps, and then draw (400,300)-(400,612).

**2. A pipe whose arch is drawn over a loose end doesn't join it, so the order of the strokes decides whether water flows.**
- Input: on a new wall, draw (520,150)-(418,283), then (400,100)-(400,500), then (132,612)-(200,612)-(200,300)-(600,300). Tap (480,202).
- Right: the jet runs. SPEC.md says "A stroke ending on a pipe joins it", and README.md says "It doesn't matter which stroke came first". With the first line drawn last, it gives 34 mL a second.
- Seen: the first pipe runs into the side of the wet pipe's arch, and stays dry. The jet reads "Pinprick: nothing, as it has no open route to the hydrant."

**3. When a valve slides under a jet, but not to the very same unit, taps go to the wrong one.**
- Input: on the tee, prick (433,612). With Valve, tap (405,612), which puts a valve at 430, under that jet. Then tap (429,612), on the nozzle. Undo, and tap (444,612), on the wheel.
- Right: README.md says "a tap on the nozzle means the jet, and one round it means the valve".
- Seen: the opposite, both times. The tap on the nozzle shuts the valve, and the meter falls to 37 mL. The tap on the wheel widens the jet, and the meter rises to 176 mL. The readings are swapped in the same way.

**4. A corner that's on a pipe, but short of its middle line, gets no bridge, and looks joined.**
- Input: on the tee, draw (250,450)-(394,450)-(300,520). A corner at 399 does the same.
- Right: a bridge, as there is with the corner at 400. README.md says "A corner that touches a pipe does get one."
- Seen: a brass elbow sits on the wet upright, covering most of its width, with no arch. The new pipe is dry, and nothing there reads "Bridge".

### For the owner to decide

I saw each of these too. They may be meant, but could hurt or puzzle a child.

- **A rename in another tab wipes work that couldn't be saved.** Open the tee in two tabs, fill the browser's storage, and add a pipe and a jet in the first. In the second, rename the wall to "Tee", which fits as it's shorter. The first loses the pipe, the jet and its Undo, and its warning goes away. README.md says both "A new name costs nothing" and "unless another tab changes that wall first".
- **Whether a shut valve stops a jet that's right on it depends on which way the pipe was drawn.** Draw the tee's two pipes, prick (430,612), and with Valve tap (405,612) and (443,612). The jet sprays 39 mL a second from the middle of the shut valve. If the long pipe was drawn toward the hydrant, it gives nothing.
- **A Rub out swipe along the top of an arch takes the hidden pipe, and leaves the arch's own.** Draw (400,100)-(400,500) and then (200,300)-(600,300), and swipe (386,283)-(414,283). README.md only gives taps to the top pipe.
- **A tap on a pipe that's painted over the hydrant turns the hydrant.** Draw (60,300)-(60,560)-(300,560), and tap (60,520) with Rub out. The pipe stays, and the water goes off.
- **A link can bring a slower wall than the 3 seconds in README.md.** One written by hand, within the limits, froze the page for 11 seconds, and again on a reload. It had 88 tiny strokes in one patch, and a 420-corner star through them with 59 gushers and 170 valves. The page can't draw strokes that short.
- **What's saved by a tab that still has the old page never reaches the shelf,** as README.md says. It stays in the browser, with no card and no notice.
