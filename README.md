# Cocoon in Any Corner

A silkworm lays one thread, 600 m long, in whatever space you give it. It ties a loose scaffold to what it can reach, and then swings its head in figure eights, always working toward the thinnest part of the wall. About 29,000 eights build up into a glowing oval, or a flat sheet if the supports won't allow one. It starts at about a real worm's pace, speeds up, and is done in under three minutes.

- **Set the scene.** Drag to draw twigs or the corner of a box, and click to put the worm down. The Silkworm tool shows its reach, and the oval that it would spin, before you click. There are six scenes to start from. Any change has the worm begin again, and Undo brings the old work back.
- **Follow the thread.** The slider scrubs from its first fastening to its end. Close up stays with the worm's head, and Slow keeps it to a pace that you can follow. Scroll or pinch to zoom.
- **Look in.** Inside leaves out the near wall, and Wall shows the thickness that the worm feels and the patch that it has chosen. The silk comes in four colors, and `?` lists the keys.

It needs a browser that has WebGPU.

    stet run      # serves it at http://127.0.0.1:8080
    stet test     # the page's tests need Chromium, and take a few minutes
    stet prove

## The rules

The supports lie in a plane, and everything is drawn flat. Silk also has a lift out of that plane, which is how it passes in front of the worm and behind it. The thread is a chain of straight stretches between places in whole micrometers.

These are **proved** of every thread, whatever the worm tries:

- It's one unbroken path. The silk spent is the sum of its stretches, each rounded down to a micrometer, and the silk spent and the silk left always make 600 m. What has been laid never changes.
- It starts on a support, and its far end is always fastened. Each fastening touches a support, or is exactly on an earlier bend of the thread. The sums that say what touches a support are only tested.
- No bend or fastening is more than 42 mm from where the worm settled.
- No part of it is in the worm's room. For an oval, that's a chamber 28 mm long and 16 mm across. For a sheet, it's everything above the sheet.

The thread keeps those by checking each move that the worm proposes, and it's proved to lay just the moves that pass. These are proved of the wall:

- A patch grows thicker by exactly the silk that it's told has been laid within 2.5 mm of it.
- The patch that it picks for the worm is the thinnest within 12 mm of the head, which is how far a curled worm can swing. It picks none only if there's none that near.

These are **only tested**:

- The worm tells the wall of all its silk, and goes to the patch that's picked, in loops of which over nine in ten are figure eights. It turns once for each row of eights, and heads back to the middle if it has strayed out of reach of every patch.
- It spends all its silk, and an oval ends up closed, with its thickest part under 20% thicker than its thinnest. That's tested on some of the built-in scenes. Generated scenes are only run for the first 8 m.
- It chooses an oval where one fits, and a sheet elsewhere. It may first shuffle 15 mm to find room, or crawl over to a lone support. No silk goes through the wall of a box.
- Behind its neck, the body that's drawn touches no silk while it works on the wall.
- Scrubbing, the controls, the figures and the picture. Page tests run the shaders, and look for the cloth, twigs, leaves, boxes, scaffold, worm, oval, sheet, pupa and map. The picture rounds the thread into a curve through its bends, so it's a little longer than the figure says.

Its frame rate hasn't been measured on a real GPU, and it has only been run in Chromium.

## The code

It's all in site/src.

| | |
|-|-|
| rules/ | The thread, the worm's room and the wall, in whole numbers, with their claims |
| worm/ | How the worm surveys, rigs and spins. It only proposes moves |
| world, body, playhead, report | The moment that's shown, and the worm's body at that moment |
| picture/ | The shaders. painter.stet puts a frame together |
| studio, player, viewer, controls/ | The page's state and its controls |

The controls use Stet's look, icons, menus, tooltips, dialog, shortcuts, extra/gestures and extra/undo. They leave out extra/zoomable, which magnifies a finished picture and takes every drag for itself, where this page draws again at each scale and uses drags for twigs. They leave out toasts too, since the one line of status is always on show.
