# Reviews

## 2027-01-09, at 28e2479

Places are in millimeters. A corner is dragged with Box from the first place to the second. Each bug was seen on the page, in Chromium.

### Bugs, worst first

**1. A worm gets out of a closed box through its joint, and spins an oval outside.**

- Input: on Empty table, draw twigs from (-35, 20) to (-25, -20) and from (-30, -20) to (10, -18). Draw corners from (-5, 15) to (5, 6) and from (5, 5) to (-4, 15). They miss each other's ends by 1 mm, as a hand would, but the 3 mm walls overlap, so the box is closed and 7 mm across inside. Put the worm in it at (-3, 7), and scrub to the end.
- Right: "It has nothing within reach to tie to, or no room to work." README.md says that a worm crawls "through no wall", and "not through the joint of a box". The page does say that if the corners meet exactly.
- Seen: "The cocoon is finished, and it's all one thread." The cocoon is outside the box, between the twigs.

**2. Silk goes through a closed box's joint, and is tied to a twig outside. Erasing that twig then loses your place.**

- Input: on Empty table, draw a twig from (-35, -10) to (-10, -32). Draw corners from (-20, 14) to (20, -13) and from (20, -14) to (-19, 14), which make a closed box with the same 1 mm slip. Put the worm at (0, 0), scrub to 75.0 m, and erase at (-33, -12).
- Right: no silk leaves the box, and Thread stays at 75.0 m. README.md says that boxes stop silk, and SPEC.md that it's fastened only within the worm's reach. That's what happens if the corners meet exactly.
- Seen: the twig is tied, and erasing it has the worm begin again from 0 m. With a slip of 2 mm, several lines plainly run out through the card to the twig. The claim about walls still holds, since it covers only their middle lines.

**3. Whole scene can take the worm's work out of view.**

- Input: in a window of 1040 by 780 pixels, on Empty table, draw a twig from (-30, -15) to (30, -15). Put the worm at (0, 28), and scrub to the end. It has crawled to the twig, and its sheet is in view. Press Whole scene.
- Right: the sheet and the worm are in view. README.md says "Whole scene brings the worm's work back into view".
- Seen: the view goes to the bare cloth where the worm was put. The twig and over half of the sheet are off the top of the window, and the pupa is cut off and mostly behind the toolbar. Whole scene is then disabled, and a reload opens on the same view. At 390 by 700, with a twig from (-15, -30) to (-15, 30) and the worm at (28, 0), about half of the sheet is off the left edge.

**4. In a small window, erasing after a finished reeling moves the view.** This one is slight.

- Input: Narrow cell, with a twig outside it from (-5, -17) to (25, -17). Reel to the end, press E, take the mark to (1, -17), and press Enter.
- Right: "The view stays where it is", as TICKET.md and README.md both say.
- Seen: as the status gains "That's the same as the last cocoon.", the table slides 10 pixels down at 390 by 700, and 30 pixels right at 844 by 390. It stays still at 1100 by 720.

### For the owner to decide

- **Should erasing a support with no silk on it be able to change the cocoon?** README.md allows it, but the ticket says that the work stays on show. In the Mulberry fork, draw a twig from (22, -5) to (22, 7), reel to the end, and erase it. "Reeled 564.9 m in 1 length" turns by itself into "Reeled 541.2 m in 3 lengths. That's 23.7 m less than the last cocoon." In generated scenes, the thread changed for 425 of 7,404 supports that are never tied. In the tests' `makes_oval` scene, a reeling at 216.8 m is replaced by a finished sheet. Undo brings that reeling back.
- **Should a drawn scene be so easy to lose for good?** Choose one of the Scenes and reload, and the drawing is gone, with nothing to undo. Undo also goes back only 100 steps, which README.md doesn't say, and each click that puts the worm down is one.

### Also tried, with no bug found

- 28,000 generated scenes of twigs, stubs and crowded corners, to 30 or 40 m, and 500 to the end. No worm gave up, stayed on its scaffold, panicked, or failed to begin where the forecast said it would. In about one scene in 1,000, among several boxes, the sheet is only a small wad.
- 185 whole threads, measured afresh outside the browser, kept the proved rules on length, reach, fastenings and the chamber.
- In 6,000 crowded scenes, a search on a 0.5 mm grid found no room that a worm with a support in reach had missed. No erasing of an untied support left a worm unable to begin.
- On the page: Undo after an erasing, 103 changes and then Undo, reloads, the keys with Help open, a click on the table with a menu open, and 60 random steps at a phone's size.

A real GPU, a real touch screen and other browsers weren't tried.
