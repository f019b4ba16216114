# Cocoon in Any Corner

This page shows what a silkworm would make of the space that you give it. You draw a few twigs or the corner of a box, and put a worm there. It ties a loose scaffold to what it can reach, and then swings its head in figure eights, always working toward the thinnest part of the wall. About 29,000 eights, all one thread 600 m long, build up into a glowing oval, or a flat sheet if the supports won't allow one. You can follow that thread from its beginning, and then reel it off to see how much good silk the space gave.

## Run it

    stet run

Then open http://127.0.0.1:8080. You need a browser that has WebGPU, and a window of at least 320 by 568 pixels, or at least 640 by 300.

Drag to draw a twig or a box's corner, and click to put the worm down, or start from one of the six Scenes. The slider scrubs along the thread, and Reel takes it off again. `?` lists all the keys.

### An example

This spins a cocoon in a closed box, 60 mm square, and reels it. It uses the keys, since a worm that's put a hair's breadth away spins a different thread. The arrows move a mark, and a hint says where that is.

1. Open the page afresh, choose Scenes, and then choose Empty table.
2. Press `B` for Box. Press Shift+← three times, Shift+↓ three times and ↑ three times, which takes the mark to -30, 30. Press Enter to begin a corner.
3. Press Shift+→ six times and Shift+↑ six times, to 30, -30. Press Enter to finish that corner, and Enter again to begin another.
4. Press Shift+← six times and Shift+↓ six times, back to -30, 30. Press Enter, and the box is closed.
5. Press `W` for Silkworm. Press Shift+→ three times and Shift+↑ three times, to 0, 0. The hint says "Here it would spin an oval." Press Enter.
6. Watch for three minutes, or drag the slider to its end. The page says "The cocoon is finished, and it's all one thread." Thread is 600.0 m, Figure eights is 29,098 and Evenness is 96%.
7. Press `R` to reel it, and wait a minute. The page says "Reeled 564.9 m in 1 length." Waste is 5.11 m, which was the scaffold, and Left is 30.0 m.

Now choose Narrow cell from the Scenes, and reel that. Its walls press on the cocoon, so the page says "Reeled 429.1 m in 1 length. That's 135.8 m less than the last cocoon."

## What's proved, and what's only tested

The proofs are about the worm, its thread and the numbers that are worked out from them, and they hold whatever moves the worm tries. They don't rule out a panic, since any index or sum that can't be proved safe is checked as the page runs. The controls, the picture and the words on the page are only tested.

### The rules of SPEC.md

**The thread is one unbroken path, whose length is the silk spent.** That's proved, with each stretch rounded down to a micrometer. The silk spent and the silk left always make 600 m, and what has been laid never changes. The picture rounds the thread into curves, so it's drawn a little longer than the figure says.

**It's fastened only to supports or earlier silk, within the worm's reach.** It's proved that it starts on a support, and that its far end is always fastened. Each fastening is on or in a support, or exactly on a bend of earlier silk, and never on the same line or eight. Only the scaffold is tied to supports. No bend is more than 42 mm from where the worm settled. The supports and walls that these proofs go by are the scene's, but cutting a drawn twig or corner into straight pieces is only tested.

**The worm leaves room for its body.** It's proved that no part of the thread is in its room. For an oval, that's a chamber 28 mm long and 16 mm across, centered where it settled, and its scaffold, wall and body are planned around that same chamber. For a sheet, the room is everything above the sheet. That those plans are right, and that the body behind the neck stays in the room and touches no silk, are only tested.

**It turns toward the thinnest wall that it can reach.** It feels its wall at a set of patches, and it's proved that a patch's thickness is the length of all the real thread's stretches that end within 2.5 mm of it. Each turn is to the thinnest patch within 12 mm of the thread's end, and it picks none only if there's none that near. It doesn't turn again until it has laid more than 15 mm there. That it gets there soon, and that the patches cover the wall, are only tested.

### Also proved

- **Boxes stop silk.** No silk crosses the middle line of a wall, at any height. Wherever two walls touch, their middle lines meet or are joined by a seam, and no silk crosses that either. A seam is all inside the card, so it shuts no real gap. That these lines add up to a closed box is only tested.
- **The worm settles nearby, and never moves on.** That's within 15 mm of where it was put for an oval, and within 42 mm for a sheet, with no box's wall within 8 mm. On its way there, and from there to its first fastening, it crosses no seam, and no middle line of a wall that has one, unless it was put right on that line. That it crosses no other wall, and that it finds room where there is some, are only tested.
- **A scene has the same thread however it's scrubbed.** What's shown is the first part of it, and Thread is that part's length. You get as much as you asked for, unless it ends sooner, or the worm is still catching up by at least 15 m a frame.
- **The work ends.** The worm stops just when it has under 25 mm of silk left, or has given up after too many moves that got nowhere. It's reported as finished only in the first case, and as stuck in the second. A sheet is never reported as an oval, or an oval as a sheet.
- **Reeling takes the worm's own finished thread, and doesn't change it.** The breaks, and the lengths that go to the reel, are just those that the rules below give, and no two lengths overlap. Reeled, Waste and Left add up to exactly the silk spent, before they're rounded, and none is negative. Those and Longest depend only on the thread and on how much has come off. The distance to a box's wall, and that the scaffold ends where the first figure eight is laid, are only tested.
- **Erase picks the nearest support within 3 mm,** or the last drawn of the nearest, and picks none only if there's none that near. The others, their order and the worm's place stay as they were. Measuring the distance, highlighting and erasing the one that's picked, and finding whether silk is tied to it, are only tested.
- **A worm that carries on after an erasing keeps your place.** The new scene's work takes over at the same length of thread, or with as much reeled off, unless its thread ends sooner. If the old worm had spent all its silk, the new one has finished too. That it does take over, and that it's the new scene's work, are only tested.

### Only tested

The tests generate scenes like those that a person draws, odd ones such as walls of no length, and boxes whose walls miss each other by up to 3 mm.

- **A worm that has room gets on with its wall.** Over the first 20 m of generated scenes, it gets to each patch within 40 eights, and over nine in ten of its loops are true figure eights. It swings less widely beside a box's wall, and heads back to the middle if it has strayed. In a closed box, it stays inside with its first 8 m of silk.
- **It spends all its silk.** A sheet is flat, and an oval has no hole, and is under 20% thicker at its thickest than at its thinnest. That's run to the end on the six Scenes and 24 others. No scene is known to make a worm give up, so that's tested with a worm that the test shuts in, and not on the page.
- **It begins just when it can.** Among twigs or by one corner, that's when a support is within 42 mm, and in a closed box, when that's at least 16 mm across inside. It looks for room on a grid of 2.5 mm and along each wall, so it could miss a smaller pocket among the ends of several walls. It chooses an oval where one fits, and no support comes within half a millimeter of its chamber.
- **A sheet's edge is loose.** Away from walls, no straight edge has 60 mm of silk pressed against it. Among crowded boxes, a few loops may still be flattened for a millimeter or two beside a wall's end.
- **Threads don't change.** A kept scene would come back with another thread if the worm's ways changed, so 26 scenes have their first 12 m pinned, and several have their finished figures pinned too. A generated scene reads back exactly from the text that's kept.
- **A moment looks the same however it was reached,** in its tip, its figures and its chosen patch. The body's pose doesn't, since it trails after the head.
- **The page keeps the rules below.** Tests work its controls in Chromium, read its figures, and look in the picture for each thing that's drawn. Each layout is measured in the smallest window that has it, with the longest words, in Linux's fonts. Other fonts may take more room. The view is tried on the page in a few windows, and in generated ones with controls of a typical size. The words' contrast, at least 4.5 to 1 over any color, is worked out from the style sheet.

Touch has only been emulated. The page has only been run in Chromium, and its frame rate hasn't been measured on a real GPU.

## The rules

### The worm and its silk

- The supports lie in a plane, and everything is drawn flat. Silk also has a lift out of that plane, which is how it passes in front of the worm and behind it. The thread is a chain of straight stretches between places in whole micrometers.
- The worm reaches 42 mm to fasten silk or to crawl. "The thinnest wall it can reach" means the 12 mm of its swing.
- It settles only where it has room to curl up, which is a circle 16 mm across that no box's wall enters. A wall is 3 mm thick with square ends, and twigs don't count. It may crawl to such room in a straight line, through no wall. If it finds none, it doesn't begin, and the status line and the forecast say so.
- The part of it that stretches out to tie a scaffold may brush through loose lines, but it's back in its room as soon as any wall is shown. A worm that has just been put down, or can't begin, may lie across a box's wall.
- Silk may pass through a twig, and only boxes stop it. It may sink into the card, as it does at a wall's end, but no farther than the wall's middle line.
- Wherever two walls touch or overlap, end to end or end to side, neither the worm nor its silk passes through the joint, at any height. So a worm that's put in a closed box stays in it, with all its silk. A real gap between their faces stays open, however narrow.
- Where no wall stops a sheet, its edge is loose and rounded. It doesn't wrap round a wall.
- Spinning starts at about a real worm's pace, speeds up, and is done in under three minutes. Reeling does the same in under a minute. Slow keeps either to the worm's pace.

### Changing the scene

- Any change has the worm begin again and ends a reeling, except erasing a support that no silk is fastened to.
- The Silkworm tool forecasts the worm's reach and the oval that it would spin, and Erase highlights the support that it would take. Both go by what's under the pointer or the mark now, even if the view or the scene has changed under it. A click or Enter does just what they show.
- Undo goes back 100 changes, and not past a reload. A new change leaves nothing to redo.
- A scene that comes back, by a reload, Undo or Redo, has the same thread as before. Undo and Redo also bring back the place in the spinning or the reeling. It's paused if it was left paused, except that Undo sets a spinning worm going.
- The browser keeps only the supports and the worm's place, and a hint says so if it won't. Each tab has its own table, and the one that changed last is kept. The page opens on spinning, 17.8 m along the thread, and on the Mulberry fork if no scene is kept or it can't be read.

### Erasing

- Erase, or `E`, takes the whole support whose surface is nearest, within 3 mm. Leaves and floors don't count. Of several that are equally near, or that the place is on or in, it takes the one drawn last. Each erasing is one change for Undo.
- A click that erases nothing changes nothing. A drag or a pinch highlights nothing, and erases nothing.
- Whether silk is fastened to the support goes by what's laid as far as the slider, and the first fastening counts even at 0 m. While reeling, it goes by the whole cocoon. Silk that only presses on a support isn't fastened to it.
- If none is, the worm or the reeling carries on from the same length of thread, playing or paused as it was. Finished work is still finished, and a worm that couldn't begin starts from 0 m.
- That keeps your place, but may change your cocoon, if the worm had reckoned on that support. The new scene's thread is spun out of sight, and takes the old one's place within about 40 frames. The picture and the other figures may change at that moment. If it's then a sheet, a reeling ends, and the finished sheet is shown. If the worm can't begin there at all, the silk goes and the status line says so.

### Reeling

- Reel, or `R`, finishes an oval and takes its thread off in the order that it was laid. Reel again puts the cocoon back. With no oval, Reel is disabled, and a hint says why.
- The scaffold, which is all before the first figure eight, is waste. After that the thread breaks at each pressed bend, which is one within 0.25 mm of a support, or in it. That's measured to a twig's surface, counting the silk's lift, and to a box's wall at any lift.
- Reeling ends 570 m along the thread, where the slider stops with its scale unchanged, and the rest stays around the pupa. The scaffold's end, the breaks and that end divide the thread into lengths. One of at least 10 m is reeled, and a shorter one is waste, each from its first millimeter. The strand runs to the reel or to the heap of waste to match.
- Reeled, Waste and Left always add up to the silk that the worm spent. Longest is the longest unbroken length on the reel so far.
- The result is compared with that of the latest different scene whose reeling has got to its end since the page opened, by playing, scrubbing, Undo or Redo. The difference is taken before rounding. Scenes are the same if their supports and the worm's place are, so after an erasing, a finished reeling is compared with the one from before it.

### The view

- Scroll or pinch to zoom, and use Move to drag the table. Close up stays with the worm's head, or with the place where the thread leaves the cocoon.
- Inside leaves out the near wall, and the silk comes in four colors. Wall shows the thickness that the worm feels, and the patch that it has chosen. While reeling, Wall's colors go by the thickest patch of the whole cocoon, so it turns from red to blue as it thins. It also marks where the cocoon was pressed, even after that silk has come off.
- Whole scene shows the worm and all the space that its finished oval or sheet takes, clear of the controls. While reeling, it shows the cocoon, the reel and the heap. The scaffold may run out of view, and so may the worm while it ties that. A worm on a sheet may swing its tail a few millimeters outside that space.
- While spinning, the usual view, with 80 mm across the window's shorter side, is left as it is if it shows all that. Where that's too close to call, the work is spun out of sight, and the view moves within about 40 frames if it has to.
- A reload and choosing one of the Scenes go to the whole scene. So do starting to reel and putting the cocoon back, unless Close up is on. That view follows the window's size, and makes way if the words grow over the work.
- Once you draw, erase or put the worm down, the view stays where it is, and Whole scene is enabled if it's needed. Undo and Redo don't bring the view back, except that a reeling that comes back is brought into view, if you haven't moved the view yourself.

### The keys and the window

- The arrows move a mark on the table by 1 mm, or 10 mm with Shift, and Enter uses the chosen tool there. A twig runs straight to the mark, Space bends it, and Escape drops an unfinished support. With Move, the arrows move the table. `+` and `-` zoom, and Tab reaches the tip on Evenness.
- The mark shows while the keys are being used on the table, and the view follows it. Leaving the table, or pressing on it with a pointer, drops a support that was begun at the mark.
- The caption, the hints and the panels stop a click, a tap or the start of a drag, and a pointer highlights and forecasts nothing under them. A drag that began on the table carries on across them, and may end there. The mark is drawn over them all, so the keys still work there.
- In any window that's large enough, with touch or a mouse, every control is wholly in view and uncovered, whatever the page says, and at least 200 by 100 pixels of the table are left. With touch, each button is at least 44 pixels each way.
- In a small window the title gives way. In a low one the words go in a column on the left, and in the lowest, the Erase tool's hint gives way to Wall's legend.

## The code

`stet prove` checks the proofs, and `stet test` runs the tests. The page's tests need Chromium and take about 25 minutes, so run one file as you work, as in `stet test site/src/world.tests`. `stet test --for 5m` tries new generated scenes.

It's all in site/src, and a module's tests are beside it.

| Where | What's there |
|-|-|
| rules/ | The thread, the supports and their joints, the worm's room, the wall, the worm's course and the reeling, in whole numbers, with their claims |
| worm/ | How the worm surveys, rigs and spins. It only proposes moves. worm.stet says where the scaffold ends, and boxes.stet whether a wall is in the way |
| scene, support, segment, stroke | What a person sets out, and how a drag becomes a support |
| kept | A scene as the browser keeps it. Its layout is recorded in saved/, at the project's top |
| world, body, playhead, report | The moment that's shown, the worm's body then, and what the page says of it |
| erasing, handover | Which support is erased, and how the new scene's work takes the place of the old |
| lens, framing, outline | Which part of the table is shown, the room that the controls leave, and the space that the worm's work takes |
| bench, results, breed | Where the reel and the heap stand, what earlier cocoons gave, and the silk's colors |
| picture/ | The shaders. painter.stet puts a frame together |
| studio, player | The page's state: the scene with its history, and playing or reeling |
| viewer, home, rehearsal | The view's state: where the lens is heading, the view that Whole scene goes to, and the work that's spun out of sight to choose that |
| looks, spindle | The picture's state: the color and the layers, and how far the reel has turned |
| app, controls/ | The page, its loop of frames and its controls |
| trials.tests, ruler.tests, style.tests | The tests' scenes and worlds, measurements that use none of the worm's geometry, and those of the style sheet |
| page_tests/ | The page's tests, by subject. tab, sighting, colors and says are their helpers |

The controls use Stet's look, icons, menus, tooltips, dialog, shortcuts, storage, extra/gestures and extra/undo. They leave out extra/zoomable, which magnifies a finished picture and takes every drag for itself, where this page draws again at each scale and uses drags for twigs. They leave out toasts too, since the one line of status is always on show.
