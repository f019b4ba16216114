# Reviews

Bugs 1 to 8 have been fixed, and each has a test. The caption now stops a tap. On the other questions, the owner has left things as they were, and README.md says how that is.

## 2027-01-09, at 28e2479

Places are in millimeters. A corner is dragged with Box from the first place to the second. Each bug was seen on the page, in Chromium.

### Bugs, worst first

**1. A worm gets out of a closed box through its joint, and spins an oval outside.**

- Input: on Empty table, draw twigs from (-35, 20) to (-25, -20) and from (-30, -20) to (10, -18). Draw corners from (-5, 15) to (5, 6) and from (5, 5) to (-4, 15). They miss each other's ends by 1 mm, as a hand would, but the 3 mm walls overlap, so the box is closed and 7 mm across inside. Put the worm in it at (-3, 7), and scrub to the end.
- Right: "It has nothing within reach to tie to, or no room to work." README.md says that a worm crawls "through no wall", and "not through the joint of a box". The page does say that if the corners meet exactly.
- Seen: "The cocoon is finished, and it's all one thread." The cocoon is outside the box, between the twigs.

**2. Silk goes through a closed box's joint, and is tied to a twig outside. Erasing that twig then loses your place.**

- Input: on Empty table, draw a twig from (-35, -10) to (-10, -32). Draw corners from (-20, 14) to (20, -13) and from (20, -14) to (-19, 14), which make a closed box with the same 1 mm slip. Put the worm at (0, 0), scrub to 75.0 m, and erase at (-33, -12).
- Right: no silk leaves the box, and Thread stays at 75.0 m. README.md says that boxes stop silk, and SPEC.md that it's fastened only within the worm's reach. That's what happens if the corners meet exactly.
- Seen: the twig is tied, and erasing it has the worm begin again from 0 m. With a slip of 2 mm, several lines plainly run out through the card to the twig. The claim about walls still holds, since it covers only their middle lines.

**3. Whole scene can take the worm's work out of view.**

- Input: in a window of 1040 by 780 pixels, on Empty table, draw a twig from (-30, -15) to (30, -15). Put the worm at (0, 28), and scrub to the end. It has crawled to the twig, and its sheet is in view. Press Whole scene.
- Right: the sheet and the worm are in view. README.md says "Whole scene brings the worm's work back into view".
- Seen: the view goes to the bare cloth where the worm was put. The twig and over half of the sheet are off the top of the window, and the pupa is cut off and mostly behind the toolbar. Whole scene is then disabled, and a reload opens on the same view. At 390 by 700, with a twig from (-15, -30) to (-15, 30) and the worm at (28, 0), about half of the sheet is off the left edge.

**4. In a small window, erasing after a finished reeling moves the view.** This one is slight.

- Input: Narrow cell, with a twig outside it from (-5, -17) to (25, -17). Reel to the end, press E, take the mark to (1, -17), and press Enter.
- Right: "The view stays where it is", as TICKET.md and README.md both say.
- Seen: as the status gains "That's the same as the last cocoon.", the table slides 10 pixels down at 390 by 700, and 30 pixels right at 844 by 390. It stays still at 1100 by 720.

### For the owner to decide

- **Should erasing a support with no silk on it be able to change the cocoon?** README.md allows it, but the ticket says that the work stays on show. In the Mulberry fork, draw a twig from (22, -5) to (22, 7), reel to the end, and erase it. "Reeled 564.9 m in 1 length" turns by itself into "Reeled 541.2 m in 3 lengths. That's 23.7 m less than the last cocoon." In generated scenes, the thread changed for 425 of 7,404 supports that are never tied. In the tests' `makes_oval` scene, a reeling at 216.8 m is replaced by a finished sheet. Undo brings that reeling back.
- **Should a drawn scene be so easy to lose for good?** Choose one of the Scenes and reload, and the drawing is gone, with nothing to undo. Undo also goes back only 100 steps, which README.md doesn't say, and each click that puts the worm down is one.

### Also tried, with no bug found

- 28,000 generated scenes of twigs, stubs and crowded corners, to 30 or 40 m, and 500 to the end. No worm gave up, stayed on its scaffold, panicked, or failed to begin where the forecast said it would. In about one scene in 1,000, among several boxes, the sheet is only a small wad.
- 185 whole threads, measured afresh outside the browser, kept the proved rules on length, reach, fastenings and the chamber.
- In 6,000 crowded scenes, a search on a 0.5 mm grid found no room that a worm with a support in reach had missed. No erasing of an untied support left a worm unable to begin.
- On the page: Undo after an erasing, 103 changes and then Undo, reloads, the keys with Help open, a click on the table with a menu open, and 60 random steps at a phone's size.

A real GPU, a real touch screen and other browsers weren't tried.

## 2027-01-09, second review, at 1581a0a

This one looked where the first didn't: touch screens, windows of other shapes, a view that moves under the pointer or the mark, and whole cocoons. The code hasn't changed, so the four bugs above are still open.

Each bug was seen on the page, in Chromium. "Touch" is the test tab's `add_touch_screen()`, which makes the buttons larger. The exact pixels may differ with other fonts.

### Bugs, worst first

**5. On a phone that's held sideways, the controls cover the worm, or go off the screen.**

- Input: with touch, open the page at 750 by 342, or 667 by 331. Then, at 740 by 304, choose Lone twig.
- Right: the worm can be seen, and each control can be reached. README.md says "Whole scene brings the worm's work back into view".
- Seen: the caption, toolbar, hint and slider stack up to fill the window's height. The worm and most of its cocoon are behind the toolbar and the hint, and Whole scene is disabled. At 740 by 304, Lone twig's extra hint pushes Silk, Inside, Wall, the colors, Close up and Whole scene wholly off the bottom, and the page doesn't scroll.

**6. On a touch screen, the toolbar and the slider's panel don't fit at several widths.**

- Input: with touch, open the page at 932 by 430. Then reel the fork to the end, choose Narrow cell, and reel that to the end.
- Right: all of the controls are in view. TICKET.md says that "the toolbar still fits on a phone". With a mouse, it does fit at this width.
- Seen: as the page opens, Help and all but 3 pixels of Redo are off the right edge. Help is also off the edge at 921 and 956 pixels wide. After the second reeling the toolbar fits, but the caption is so tall that only the top 12 pixels of Play and Reel show, and the slider can't be seen.
- Held upright, the Reel button is cut by 9 pixels at 360 by 640. At 320 by 568, only 11 pixels of Reel and 5 of Whole scene are left.

**7. The Silkworm tool's forecast is wrong once the view has moved under the pointer.**

- Input: at 1100 by 720, scrub the Mulberry fork to 75.0 m. Choose Silkworm, and rest the pointer at (25, 22). Press C, wait for the view to settle, and click without moving.
- Right: the hint and the ring are for the place that the click will use. README.md says that the tool shows "the oval that it would spin, before you click". Erase's highlight does keep up with the view.
- Seen: the hint still says "Here it could only spin a flat sheet.", and the ring stays around the old place. The click puts the worm at (2, 17), and it spins an oval.

**8. After Reel moves the view, Enter can fail to erase at a mark that's in plain sight.**

- Input: at 1100 by 720, in the Mulberry fork, press E and take the mark to (-33, -7), on the small left twig. Press R, wait for the reeling to begin, and press Enter.
- Right: the twig is highlighted, and Enter erases it, as it does without the R. TICKET.md says "While the pointer or the mark is over the table, highlight the support that would go", and "Enter does the same at the mark".
- Seen: the mark is still on the twig, over 140 pixels inside the window and under no control, but nothing is highlighted. Enter erases nothing, and the mark jumps to (21, 8).

### For the owner to decide

- **Should a tap on the caption reach the table under it?** The caption looks like the toolbar, which stops a tap, and it all but hides what's behind it. With touch at 390 by 700, and the fork at 75.0 m, a tap on the figure "75.0 m" puts the worm there and starts it from 0 m. With Erase, a tap at pixel (175, 92), in the caption, erases the twig that's hidden behind it. Undo takes either back.
- **Should Undo bring the view back, when it undoes one of the Scenes?** At 1100 by 720, on Empty table, move the view, draw a corner from (68, 17) to (130, -20), and put the worm at (90, 0). Choose Lone twig, and press Undo. The figures come back, but the window shows only bare cloth, as if the drawing were lost. Whole scene is then enabled.
- **Should a cocoon be laid inside the end of a box's wall?** README.md names this gap, since only a wall's middle line stops silk. Draw corners from (6, 19) to (-21, 8) and from (16, -6) to (5, -32), and put the worm at (0, 0). The oval is drawn over the corners of two walls, with 2,153 bends inside the card, and it reels only 81.3 m. One generated oval, among five corners, reeled under 1 m.

### Also tried, with no bug found

- 4,429 generated scenes of twigs, stubs and corners were spun to the end outside the browser. None gave up or panicked. In all 2,074 ovals, the thickest patch was under 20% thicker than the thinnest. No sheet's Evenness was under 79%, and no scaffold took over 5.4 m.
- On the page, these were reeled to the end with no long wait: 100 twigs, one twig coiled ten times round the worm, and a corner at the table's very edge.
- Memory stayed at about 70 MB over eight whole cocoons. A reeling came back at the same figures after the GPU was lost.
- The keys work after the focused button is disabled, and with the slider focused. Letters typed in the Scenes menu set off no shortcut. A twig that's let go over the controls is kept, and the slider stops at 570 m while reeling.
- With touch, the controls fit at 375 by 553, 390 by 700, 844 by 390, 800 by 1280, 820 by 1180 and 1024 by 768.

A real GPU, a real phone and other browsers weren't tried.
