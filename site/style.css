@import "stet/look";
@palette { color: #f0bd5c; gray: cool }

:root { --radius: 10px; --font-size: 14px; --font-heading: "Iowan Old Style", Palatino, Georgia, serif; }
html, body { height: 100%; overflow: hidden; background: #0b1226; }
canvas { position: fixed; inset: 0; width: 100%; height: 100%; touch-action: none; }

/* The controls float over the picture, and the pointer goes through the gaps between them. */
.overlay {
  position: fixed; inset: 0; padding: 18px 22px;
  display: flex; flex-direction: column; justify-content: space-between;
  pointer-events: none; user-select: none;
}
.overlay > header { display: flex; justify-content: space-between; align-items: start; gap: 12px; }
.overlay > footer, .hints { display: grid; justify-items: center; gap: 8px; }
.caption, .panel, .hint { pointer-events: auto; }
.panel {
  padding: 6px; border-radius: 16px;
  background: rgb(8 13 30 / 0.88); box-shadow: 0 0 0 1px rgb(255 240 210 / 0.1);
}
.panel [aria-pressed="true"] { color: #ffd98a; background: rgb(240 189 92 / 0.16); }

/* What's behind words is dark enough for them to be read over white silk. */
.caption {
  padding: 8px 14px; border-radius: 16px;
  background: rgb(8 13 30 / 0.88); box-shadow: 0 0 0 1px rgb(255 240 210 / 0.1);
}
.caption h1 { margin: 0; font-size: 26px; font-weight: 400; color: #f8ecd2; }
.caption p { margin: 2px 0 0; color: #cfc6b4; }

.figures { display: flex; flex-wrap: wrap; gap: 4px 20px; margin: 10px 0 0; }
.figures div { display: block; min-width: 4.4em; }
.figures dt { font-size: 12px; color: #a3abc2; }
.figures dd { margin: 0; font-size: 18px; font-variant-numeric: tabular-nums; color: #ffd98a; }
.figures.tally { column-gap: 12px; }
.figures.tally div { min-width: 4.8em; }

/* The mark shows that the table has the focus. It's light inside dark, to be seen on anything. */
canvas:focus-visible { outline: none; }
.mark {
  position: fixed; left: 50%; top: 50%; width: 22px; height: 22px; margin: -11px;
  box-sizing: border-box; border: 2px solid #fff; border-radius: 50%; pointer-events: none;
  background: radial-gradient(#fff 1.5px, #080d1e 2px 3px, transparent 3.5px);
  box-shadow: 0 0 0 2px #080d1e, inset 0 0 0 1px #080d1e;
}

canvas.tool-twig, canvas.tool-corner, canvas.tool-erase { cursor: crosshair; }
canvas.tool-move { cursor: grab; }
.toolbar, .views { flex: none; display: flex; align-items: center; gap: 2px; }
.panel hr { align-self: stretch; margin: 6px 4px; border: 0; border-left: 1px solid rgb(255 255 255 / 0.14); }
.hint { margin: 0; padding: 1px 12px; border-radius: 12px; background: rgb(8 13 30 / 0.88); color: #cfc6b4; text-align: center; }

.dock { width: min(100%, 1120px); display: flex; align-items: center; gap: 4px; }
.transport { flex: 1; display: flex; align-items: center; gap: 4px; }
.transport input { flex: 1; width: 0; margin: 0 8px; cursor: ew-resize; }

.help { width: min(40rem, 100% - 2rem); max-width: none; background: #0d1428; }
.help h2 { outline: none; }
.help p { color: #e6dfcf; }

.no-gpu { position: fixed; inset: 0; display: grid; place-content: center; font-size: 18px; }

/* A touch screen has larger buttons and words. */
@media (max-width: 920px), (pointer: coarse) and (max-width: 1100px) {
  .word { position: absolute; clip-path: inset(50%); white-space: nowrap; }
}

@media (pointer: coarse) {
  .panel button { min-width: 44px; }
}

/* In a narrow window, the controls are stacked above the cocoon and below it. */
@media (max-width: 760px) {
  .overlay { padding: 10px; font-size: 14px; }
  .overlay > header { flex-direction: column; }
  .dock { flex-wrap: wrap; justify-content: center; }
  .dock > hr { display: none; }
  .transport { flex-basis: 100%; }
  .toolbar, .views { gap: 0; }
  .panel button:not(.icon) { padding-inline: 8px; }
  .caption h1 { font-size: 20px; }
  .hints { gap: 2px; line-height: 1.3; }
  .reel svg { display: none; }
}

@media (max-width: 380px), (pointer: coarse) and (max-width: 480px) {
  .toolbar { display: grid; grid-template-columns: repeat(5, auto); }
  .toolbar > hr { display: none; }
  .toolbar > .scenes { grid-column: span 2; }
}

/* In a small or a low window, the title gives way and all is set closer. */
@media (max-width: 380px), (max-height: 520px), (max-width: 1100px) and (max-height: 660px) {
  .overlay { padding: 6px; font-size: 13px; line-height: 1.25; }
  .overlay > header, .overlay > footer { gap: 4px; }
  .caption { padding: 5px 8px; border-radius: 12px; }
  .caption h1 { position: absolute; clip-path: inset(50%); white-space: nowrap; }
  .caption p { margin: 0; }
  .figures, .figures.tally { gap: 0 12px; margin-top: 3px; }
  .figures div, .figures.tally div { min-width: 0; }
  .figures dt { font-size: 11px; }
  .figures dd { font-size: 15px; }
  .hints { gap: 2px; }
  .hint { padding-inline: 8px; border-radius: 9px; }
  .panel { padding: 3px; border-radius: 13px; }
}

/* In a low window, the words go in a column on the left, so they never take the cocoon's room. */
@media (min-width: 640px) and (max-height: 520px), (min-width: 640px) and (max-width: 1100px) and (max-height: 660px) {
  .overlay {
    display: grid; gap: 4px; font-size: clamp(12px, min(3.4vh, 1.8vw), 14px);
    grid-template: "caption toolbar" auto "hints ." minmax(0, 1fr) "dock dock" auto / minmax(0, min(32%, 300px)) minmax(max-content, 1fr);
  }
  .overlay > header, .overlay > footer { display: contents; }
  .caption { grid-area: caption; }
  .figures { column-gap: min(1.2vw, 12px); }
  .toolbar { grid-area: toolbar; place-self: start end; }
  .hints { grid-area: hints; align-self: end; justify-items: start; }
  .hint { text-align: start; }
  .dock { grid-area: dock; justify-self: center; flex-wrap: nowrap; contain: inline-size; }
}

/* In the lowest, the tool's hint gives way to Wall's legend, and the scenes are in two columns. */
@media (max-height: 380px) {
  .hint .aside { display: none; }
  .scene-list [role="menu"] { display: grid; grid-template-columns: auto auto; }
}
