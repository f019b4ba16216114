# Cocoon in Any Corner

A silkworm lays one thread, 600 m long, in whatever space you give it. It ties a loose scaffold to what it can reach, and then swings its head in figure eights, always working toward the thinnest part of the wall. About 29,000 eights build up into a glowing oval, or a flat sheet if the supports won't allow one. It starts at about a real worm's pace, speeds up, and is done in under three minutes.

- **Set the scene.** Drag to draw twigs or the corner of a box, and click to put the worm down. The Silkworm tool shows its reach, and the oval that it would spin, before you click. There are six scenes to start from. Any of that has the worm begin again, and Undo and Redo bring the old work back. The scene is kept in this browser, so it's still there after a reload.
- **Take a support away.** Erase, or `E`, highlights the support that a click would take. If no silk is fastened to it yet, you keep your place.
- **Follow the thread.** The slider scrubs from its first fastening to its end. Close up stays with the worm's head, and Slow keeps it to a pace that you can follow. Scroll or pinch to zoom, and Whole scene brings the worm's work back into view.
- **Look in.** Inside leaves out the near wall, and Wall shows the thickness that the worm feels and the patch that it has chosen. The silk comes in four colors.
- **Reel it.** Reel, or `R`, finishes an oval and takes its thread off again, onto a reel or a heap of waste. A cocoon that was pressed against its supports reels badly, and Wall marks where. The result is compared with the last cocoon's. Reel again puts the cocoon back.
- **Use the keys.** The arrows move a mark on the table by 1 mm, or 10 mm with Shift, and Enter uses the chosen tool there. A twig runs straight to the mark, Space bends it, and Escape drops an unfinished support. With the Move tool the arrows move the table, `+` and `-` zoom, and Tab reaches the tip on Evenness. `?` lists all the keys.

It needs a browser that has WebGPU, and a window of at least 320 by 568 pixels, or at least 640 by 300.

    stet run      # serves it at http://127.0.0.1:8080
    stet test     # the page's tests need Chromium, and take a few minutes
    stet prove

## The rules

The supports lie in a plane, and everything is drawn flat. Silk also has a lift out of that plane, which is how it passes in front of the worm and behind it. The thread is a chain of straight stretches between places in whole micrometers.

- The worm's room is its chamber, or all that's above its sheet. The part that stretches out to tie a scaffold may brush through loose lines. A worm that has just been put down, or can't begin, may lie across a box's wall.
- "The thinnest wall it can reach" means the 12 mm of its swing. The 42 mm is for fastening and crawling.
- Silk may pass through a twig. Only boxes stop it. It may sink into the card, as it does at a wall's end, but no farther than the wall's middle line.
- Wherever two walls touch or overlap, end to end or end to side, neither the worm nor its silk passes through the joint, at any height. So a worm that's put in a closed box stays in it, with all its silk. A real gap between their faces stays open, however narrow.
- A worm settles only where it has room to curl up: a circle 16 mm across that no box's wall enters. A wall is 3 mm thick with square ends, and twigs don't count. It may crawl to such room in a straight line, at most 42 mm and through no wall. If it finds none, it doesn't begin, and the status line and the forecast say so.
- Where no wall stops a sheet, its edge is loose and rounded. It doesn't wrap round a wall.
- A scene that comes back, by a reload, Undo or Redo, has the same thread as before. While spinning, Undo plays on from where the worm was. Redo does too, but stays paused if it was left paused. A new change leaves nothing to redo.
- Undo goes back 100 steps, and not past a reload. It doesn't bring the view back, so press Whole scene for that. Only a reeling that comes back is brought into view, if you haven't moved the view yourself.
- Only the supports and the worm's place are kept. The page opens 17.8 m along the thread, with nothing to undo, and on the Mulberry fork if no scene is kept or it can't be read. Each tab has its own table, and the one that changed last is kept. A hint says so if the browser won't keep it.
- The Silkworm tool's hint, ring and oval are for the place that's under the pointer or the mark now, even if the view or the scene has changed under it. A click or Enter there does what they forecast.
- The mark shows while the keys are being used on the table, and the view follows it. Leaving the table, or pressing on it with a pointer, drops a support that was begun at the mark.

Of the window:

- In any window of those sizes, with touch or a mouse, every control is wholly in view and uncovered, whatever the status and the hints say, and there's room left to see the cocoon. With touch, each button is at least 44 pixels each way.
- The caption and the hints stop a click, a tap or the start of a drag, as the panels do, and a pointer highlights and forecasts nothing under them. A drag that began on the table carries on across them, and may end there. The mark is drawn over them all, so the keys still work there.
- Whole scene shows the worm and all the space that its finished oval or sheet takes, clear of the controls. So do a reload, and choosing one of the Scenes. The scaffold may run out of view, and so may the worm while it ties that. If the usual view, with 80 mm across the window's shorter side, shows all that, it's left as it is. Where that's too close to call, the work is spun out of sight, and the view moves within about 40 frames if it has to.
- That view follows the window's size, and makes way if the words grow over the work. Once you draw, erase or put the worm down, it stays where it is, and Whole scene is enabled if it's needed.
- In a small window the title gives way. In a low one the words go in a column on the left, and in the lowest, the Erase tool's hint gives way to Wall's legend.

Of reeling:

- Only an oval can be reeled. Otherwise Reel is disabled, and a hint says why.
- The thread comes off in the order that it was laid. The scaffold, which is all before the first figure eight, is waste. After that the thread breaks at each pressed bend, which is one within 0.25 mm of a support, or in it. That's measured to a twig's surface, counting the silk's lift, and to a box's wall, with its square ends, at any lift.
- Reeling ends 570 m along the thread, and the rest stays around the pupa. The scaffold's end, the breaks and that mark divide the thread into lengths. One of at least 10 m is reeled, and a shorter one is waste, each from its first millimeter.
- Reeled, Waste and Left always add up to the silk that the worm spent. Longest is the longest unbroken length on the reel so far. Reeling never changes the thread, and its figures are the same however a moment was reached.
- It plays in under a minute, from a worm's pace, which is also what Slow keeps to. The slider keeps its scale, and stops at 570 m.
- The result is compared with that of the latest different scene whose reeling has got to its end since the page opened, by playing, scrubbing, Undo or Redo. Scenes are the same if their supports and the worm's place are. The difference is taken before rounding.
- Any change to the scene ends the reeling, except erasing a support that no silk is fastened to. Undo and Redo bring it back at the same place, and both leave it paused if it was paused. A reload opens on spinning.
- Starting to reel brings the cocoon, the reel and the heap into view, clear of the controls, unless Close up is on. Putting the cocoon back returns to the whole scene, but a change to the scene leaves the view where it is. The strand runs to the heap while silk is going to waste.
- Wall's colors then go by the thickest patch of the whole cocoon, so it turns from red to blue as it thins. Its marks stay after the pressed silk has come off.

Of erasing:

- It takes the support whose surface is nearest, within 3 mm. A wall's ends are square, and leaves and floors don't count. Of several that are equally near, or that the place is on or in, it takes the one drawn last.
- It takes just the support that's highlighted, whole. The others, and the place where the worm was put, stay as they were. The highlight is of what's under the pointer now, even if the view or the scene has changed under it.
- A click that erases nothing changes nothing. A drag or a pinch highlights nothing, and erases nothing.
- The worm begins again if silk that's laid so far is fastened to that support. That goes by where the slider is, and the first fastening counts even at 0 m. While reeling, it goes by the whole cocoon. Silk that only presses on a support isn't fastened to it.
- Otherwise the worm, or the reeling, carries on from the same length of thread, playing or paused as it was. Finished work is still finished, and a worm that couldn't begin has laid nothing, so it starts from 0 m.
- Erasing a support with no silk on it may change the cocoon. A scene has only one thread, so the worm carries on along the new scene's. That's spun out of sight, while the old work stays on show, and takes its place within about 40 frames. It can differ if the worm had reckoned on that support, and then the picture and the other figures change at that moment. If it's then a sheet, a reeling ends, and the finished sheet is shown. If the worm can't begin there at all, the silk goes and the status line says so.
- Each erasing is one step for Undo and Redo, and the view stays where it is. It makes a different scene, so a reeling that had got to its end is then compared with the one from before the erasing.

### Proved

The proofs are about the worm, its thread and the numbers that are worked out from them. The controls, the picture and the words on the page are only tested. The proofs don't rule out a panic, since any index or sum that can't be proved safe is checked as the page runs.

Of the thread, whatever moves the worm tries:

- It's one unbroken path. The silk spent is the sum of its stretches, each rounded down to a micrometer, and the silk spent and the silk left always make 600 m. What has been laid never changes.
- It starts on a support, and its far end is always fastened. Each fastening is on or in a support, or exactly on a bend of earlier silk. A line or a figure eight is never fastened to itself.
- No bend or fastening is more than 42 mm from where the worm settled.
- No part of it is in the worm's room. For an oval, that's a chamber 28 mm long and 16 mm across. For a sheet, it's everything above the sheet.
- No part of it crosses the middle line of a box's wall, at any height. Wherever two walls touch or overlap, their middle lines meet or are joined by a seam, and no part of it crosses that either. A seam is all inside the card, so it shuts no real gap. That these lines add up to a closed box is only tested.

Of where the worm settles:

- For an oval, it settles within 15 mm of where it was put, and the chamber is centered there. For a sheet, it settles within 42 mm. It never moves on.
- No box's wall comes within 8 mm of that place. That it finds room where there is some, and what the forecast says, are only tested.
- On its way there, and from there to its first fastening, it crosses no seam, and no middle line of a wall that has one, unless it was put right on that line. That it crosses no other wall is only tested.
- The chamber that's kept clear is the one that its scaffold, its wall and its body are planned around. That the plans put them in the right place is only tested.
- The thread's supports and walls are the scene's. Cutting a drawn twig or corner into straight pieces is only tested.

Of its turns:

- It feels its wall at a set of patches. A patch's thickness is the length of all the stretches of the real thread that end within 2.5 mm of it, with none left out.
- Each turn is to the thinnest patch within 12 mm of the thread's end, which is how far a curled worm can swing. It picks none only if there's none that near.
- It doesn't turn again until it has laid more than 15 mm of silk on that patch. That it gets there soon, and that the patches cover the wall, are only tested.

Of scrubbing, and the end of the work:

- What's shown is the first part of the thread, and the Thread figure is that part's length.
- A scene has the same thread however it's scrubbed. You get as much of it as you asked for, unless it ends sooner, or the worm is still catching up by at least 15 m a frame.
- The worm never loops forever. It stops just when it has under 25 mm of silk left, or has given up after too many moves that got nowhere. Its work is reported as finished only in the first case, and as stuck in the second. A sheet is never reported as an oval, or an oval as a sheet.

Of reeling:

- What's reeled is the worm's own finished thread, and reeling doesn't change it.
- The breaks are just the pressed bends after the scaffold, with none missed. A bend is pressed by a twig just when it's in it, or within 0.25 mm of its surface. The distance to a box's wall, and that the scaffold ends at the first figure eight, are only tested.
- A length goes to the reel just when it's at least 10 m long, and runs from the scaffold's end or a break to the next break or the end of the reeling. So it has no scaffold in it, and no pressed bend between its ends. No two overlap.
- At every moment, Reeled, Waste and Left add up to exactly the silk that the worm spent, before they're rounded for the page, and none is negative. Reeled is as much of those lengths as has come off, and Longest is the most of any one. They depend only on the thread and on how much has come off.

Of erasing:

- The support that's picked is within 3 mm, none is nearer, and none that was drawn later is as near. None is picked only if none is within 3 mm. Measuring the distance, and that the one picked is the one highlighted and erased, are only tested.
- Taking a support out of a scene leaves the others, their order and the worm's place as they were.
- Only the scaffold is tied to supports. Finding whether it's tied to the erased one, and so whether the worm begins again, is only tested.
- When the worm carries on, the new scene's work takes over at the same length of thread, or with as much reeled off, unless its thread ends sooner. If the old worm had spent all its silk, the new one has finished too. That it does take over, and that it's the new scene's work, are only tested.
- That keeps your place, but not your cocoon. The new thread can differ, and can reel differently. If it's a sheet, the reeling ends, and if the worm can't begin there, the silk goes.

### Only tested

"Generated scenes" are twigs, corners and closed boxes, both like those that a person draws and with odd cases such as walls of no length. Some are boxes whose walls miss each other by up to 3 mm, with twigs all round them. `stet test --for 5m` tries new ones.

- A worm that has room to begin gets on with its wall. In generated scenes, over the first 20 m, it gets to each patch within 40 eights, and over nine in ten of its loops are figure eights, which turn both ways and cross themselves. It swings less widely beside a box's wall, and heads back to the middle if it has strayed out of reach of every patch.
- It spends all its silk. A sheet is flat, and an oval lies around its chamber with no hole, and with its thickest part under 20% thicker than its thinnest. That's run to the end on the six built-in scenes and 24 drawn from fixed seeds.
- Among generated twigs, or by one corner, it begins just when some part of a support is within 42 mm of where it's put.
- In those boxes, the worm and its first 8 m of silk stay inside.
- Wherever it's put in a closed box, it begins just when that's at least 16 mm across inside, which is tried on five sizes. To find room for a sheet, it crawls out of a slot, and not through the joint of a box. It looks on a grid of 2.5 mm and along each wall, so it could miss a smaller pocket of room among the ends of several walls.
- Away from the walls, no straight edge of a sheet has 60 mm of silk pressed against it. That's over the first 20 m in generated scenes, and to the end in three. Among crowded boxes, a few loops may still be flattened for a millimeter or two beside a wall's end.
- Ten ovals, and eleven sheets with no box, have their first 12 m pinned, since a kept scene would come back with a different thread if the worm's ways changed.
- It chooses an oval where one fits, and a sheet elsewhere, which is tested on scenes made by hand. In generated scenes, no support is in the chamber or within half a millimeter of it, and the worm crawls across no wall's middle line.
- Behind its neck, the body touches no stretch of silk while it works on the wall, which is sampled in 16 scenes. To tie an oval's scaffold it has to stretch out of its chamber, and that part of it may be drawn through a line. In generated scenes, the rest of it stays in its room all through the scaffold, and it's back inside as soon as any wall is shown, however one scrubs there. A worm that has just been put down, or can't begin, may be drawn lying across a box's wall.
- The tip, the figures and the chosen patch are the same however a moment was reached. The body's pose isn't, since it trails after the head.
- No scene is known to make a worm give up. So "It can't get any farther here" is tested with a worm that the test shuts in, and not on the page.
- A generated scene reads back exactly from the text that's kept. On the page, the figures are the same after a reload that follows each kind of change, and after Undo and Redo.
- The reeling's figures and status are read off the page for the fork, the narrow cell and the crossed twigs, and so are the comparison, Undo, Redo and a reload. Over the first 7 m of generated scenes, the pressed bends are those that a separate measurement finds.
- On the page, a click that erases nothing, a drag and a pinch change nothing, and the figures are read in each frame after an erasing that keeps the worm's place. Four scenes try a support with no silk on it: one that the worm ignores, one that changes its thread, one that moves its oval, and one without which it spins a sheet.
- The cocoon, the reel and the heap are clear of the controls on the page at 1100 by 720 and 390 by 700 pixels. Other windows are tested with controls of a typical size.
- On the page, the forecast is compared with the click after Close up, Reel, a zoom, a new window, Undo and Redo, and nothing gets through the caption, a panel or a hint.
- On the page, in windows from the smallest up, Whole scene, a reload or one of the Scenes has every bend after the scaffold, and the pupa, clear of the controls. Generated scenes and windows are tried over the first 10 m, with controls of a typical size. A worm that's at work on a sheet may swing its tail a few millimeters outside the space that's allowed for it.
- Each layout is measured on the page, in the smallest window that has it, with touch and a mouse, and with the longest status lines and hints. At least 200 by 100 pixels of the table are left. That's with Chromium's fonts on Linux, and others may take more room.
- The status line, the figures, their labels and the hints have a contrast of at least 4.5 to 1 over any color. That's worked out from the style sheet.
- The controls, the keys and the picture. Page tests run the shaders, and look for the cloth, twigs, leaves, boxes, scaffold, worm, oval, sheet, pupa, map, reel, heap, strand, a break, the pressed places and the highlight. The picture rounds the thread and the body into curves, so the thread is a little longer than the figure says.

Its frame rate hasn't been measured on a real GPU, and it has only been run in Chromium.

## The code

It's all in site/src.

| | |
|-|-|
| rules/ | The thread, the supports and their joints, the worm's room, the wall, the worm's course and the reeling, in whole numbers, with their claims |
| worm/ | How the worm surveys, rigs and spins. It only proposes moves |
| world, body, playhead, report | The moment that's shown, and the worm's body at that moment |
| erasing, handover | Which support is erased, and how the new scene's work takes the place of the old |
| lens, framing, outline | Which part of the table is shown, the room that the controls leave, and the space that the worm's work takes |
| bench, results | Where the reel and the heap stand, and what earlier cocoons gave |
| picture/ | The shaders. painter.stet puts a frame together |
| studio, player, viewer, controls/ | The page's state and its controls |
| kept | A scene as the browser keeps it. Its layout is recorded in saved/, at the project's top |
| trials.tests, ruler.tests | Scenes for the tests, and measurements that use none of the worm's geometry |

The controls use Stet's look, icons, menus, tooltips, dialog, shortcuts, storage, extra/gestures and extra/undo. They leave out extra/zoomable, which magnifies a finished picture and takes every drag for itself, where this page draws again at each scale and uses drags for twigs. They leave out toasts too, since the one line of status is always on show.
