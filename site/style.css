@import "stet/look";

@palette { color: #c8452c; gray: warm }

:root {
  --font-heading: "Iowan Old Style", "Palatino Linotype", Palatino, Georgia, serif;
  --font-size: 1rem;
  --radius: 10px;
  --paper: light-dark(#f7f1e5, #171513);
  --mat: #143642;
  --mat-shade: #0c242d;
  --chalk: #f4eedd;
  --brass: #f3d27e;
  --brass-edge: #46300c;
}

html, body { background: var(--paper) }
main { max-width: 78rem; margin: 0 auto; padding: 0 1.5rem 3rem }

.masthead { display: flex; flex-wrap: wrap; align-items: center; gap: 0.25rem 0.75rem; padding: 0.5rem 0 }
.masthead .loop { width: 5rem; height: 4.5rem; overflow: visible }
.masthead hgroup { flex: 1 0 14rem }
.masthead h1 { margin: 0; font-size: 1.75rem; line-height: 1.15 }
.masthead p { margin: 0; color: var(--muted-foreground) }
.chooser { display: flex; align-items: center; gap: 0.6rem }

/* Pieces and hinges */
.red { --paint: #f0654a }
.yellow { --paint: #f6b73c }
.blue { --paint: #58aee8 }
.green { --paint: #62c795 }
.purple { --paint: #a78bec }
.white { --paint: #ece6d6 }
.pink { --paint: #f59cc0 }

.piece { fill: var(--paint); stroke: var(--mat-shade); stroke-width: 2.5; stroke-linejoin: round }
.hinge { pointer-events: none; fill: none; stroke-linecap: round; stroke-linejoin: round }
.leaf-edge { stroke: var(--brass-edge); stroke-width: 12 }
.leaf { stroke: var(--brass); stroke-width: 7 }
.pin { fill: var(--brass); stroke: var(--brass-edge); stroke-width: 2.5 }
.rivet { fill: var(--brass-edge) }

/* The bench is the mat, with a bar above it and a bar below. */
.bench {
  display: grid;
  grid-template: auto minmax(0, 1fr) auto / minmax(0, 1fr);
  height: clamp(26rem, 100dvh - 8.5rem, 56rem);
  border-radius: 18px;
  overflow: hidden;
  outline: none;
  background: radial-gradient(ellipse at 50% 40%, #1b4654, var(--mat) 75%);
  color: var(--chalk);
  box-shadow: 0 14px 36px -16px #0009;
}

.bench > header, .bench > footer {
  display: flex;
  align-items: center;
  justify-content: space-between;
  gap: 0.5rem 1rem;
  padding: 0.6rem 1.25rem;
  background: var(--mat-shade);
}

.bench > footer { min-height: 4.25rem }
.bench h2 { margin: 0; font: 600 1.4rem var(--font-heading); color: inherit }
.bench h2::first-letter { text-transform: uppercase }
.bench p { margin: 0 }
.bench button:not(.primary) { background: #ffffff17 }
.bench button:not(.primary):enabled:hover { background: #ffffff30 }

.bench .tray { display: flex; margin-right: auto; align-items: center; gap: 0.3rem; white-space: nowrap }
.tray span { margin-left: 0.3rem }
.tray i { width: 0.85rem; aspect-ratio: 1; border: 1.5px solid var(--brass); border-radius: 50% }
.tray i.pinned { background: radial-gradient(var(--brass-edge) 22%, var(--brass) 28%) }

.mat { width: 100%; height: 100%; touch-action: none; user-select: none; -webkit-user-select: none }
.mat :focus { outline: none }
.ruling { fill: none; stroke: #ffffff1c; stroke-width: 1.5 }
.first-figure { fill: #0000001f; stroke: #f4eedd55; stroke-width: 2; stroke-dasharray: 2 8; stroke-linecap: round }
.second-figure { fill: #04151b66; stroke: var(--chalk); stroke-width: 4; stroke-linejoin: round }
.caption { fill: var(--chalk); font: italic 30px var(--font-heading); text-anchor: middle; opacity: 0.8 }
.mat .pieces { filter: drop-shadow(0 5px 5px #0006) }
.piece[role=button] { cursor: grab; transition: fill-opacity 0.2s }
.piece[role=button]:active { cursor: grabbing }
.piece[role=button]:hover { fill: color-mix(in srgb, var(--paint) 88%, white) }
.piece[role=button]:focus-visible { stroke: #fff; stroke-width: 7 }
.mat .piece.adrift { fill-opacity: 0.72 }
.vacated { fill: color-mix(in srgb, var(--paint) 40%, #111); fill-opacity: 0.8; stroke: var(--paint); stroke-opacity: 0.6; stroke-width: 2; stroke-linejoin: round }
.trace { fill: var(--paint); fill-opacity: 0.12; stroke: var(--paint); stroke-width: 2.5; stroke-dasharray: 7 7 }
.hinted { fill: color-mix(in srgb, var(--paint) 35%, var(--mat)); stroke: var(--paint); stroke-width: 2.5; stroke-linejoin: round }
.beacon { fill: none; stroke: #fff; stroke-width: 6; animation: beckon 0.7s 6 alternate }
@keyframes beckon { to { stroke-width: 14 } }

.finished [role=status] { font: 600 1.3rem var(--font-heading); color: var(--brass) }
.finished .second-figure { stroke: var(--brass); stroke-width: 9; animation: flash 1.4s ease-out }
@keyframes flash { 25% { stroke-width: 34 } }

.aids, .moves, .turner { display: flex; flex: none; gap: 0.4rem }
.turner button { color: var(--paint) }

/* A button shrinks a little while it's pressed, which is when its shield is measured. */
.shield { position: fixed; z-index: 1; box-sizing: content-box; margin: -2px; padding: 2px }

.socket { cursor: pointer }
.socket .reach { fill: transparent }
.socket .ring { fill: var(--mat-shade); stroke: #fff; stroke-width: 3.5; transition: stroke-width 0.12s }
.socket.used .ring { fill: none; stroke: none }
.socket:hover .ring, .socket:focus-visible .ring { stroke: #fff; stroke-width: 6 }
.socket:hover .reach, .socket:focus-visible .reach { fill: #ffffff40 }

/* A menu is usually as wide as what it's beside, which here may be a whole figure. */
.pair-menu [role=menu] { min-width: 0 }
.pair-menu [role=menuitem] { white-space: normal }
.pair { width: 3.25rem; height: 2.5rem; flex: none; margin-block: 1px; padding: 2px; border-radius: 6px; background: var(--mat-shade) }
.pair .ground { fill: #ffffff30 }
.pair .piece:not(.lit) { fill: none }

/* The shelf */
.shelf { margin-top: 1rem }
.shelf header { display: flex; flex-wrap: wrap; align-items: baseline; gap: 0.25rem 0.75rem }
.shelf h2 { margin: 0; font: 600 1.4rem var(--font-heading) }
.shelf p { margin: 0 auto 0 0 }

.shelf ul {
  display: grid;
  grid-template-columns: repeat(auto-fill, minmax(min(15rem, 45%), 1fr));
  gap: 0.75rem;
  margin: 0.75rem 0 0;
  padding: 0;
  list-style: none;
}

.shelf li { margin: 0 }

.shelf li button {
  display: grid;
  gap: 0;
  justify-content: stretch;
  width: 100%;
  height: 100%;
  padding: 0.5rem 0.5rem 0.75rem;
  border-radius: 14px;
  background: var(--mat);
  color: var(--chalk);
  text-align: center;
}

.shelf li button:hover { background: #1b4654 }
.shelf .loop { width: 100%; height: auto; aspect-ratio: 4 / 3 }
.shelf strong { font: 600 1.1rem var(--font-heading) }
.shelf strong::first-letter { text-transform: uppercase }
.shelf small { color: inherit; opacity: 0.75 }

/* The instructions */
.help h2 { font: 600 1.4rem var(--font-heading); outline: none }
.help figure { margin-inline: 0; padding: 0.5rem; border-radius: 14px; background: var(--mat) }
.help figcaption { color: var(--chalk); font-size: 0.85rem; text-align: center }
.help li + li { margin-top: 0.4rem }
.help .loop { width: 100%; height: 12rem }

/* There's room for three lines of advice, and "Do it for me" takes the place of the words beside it. */
@media (max-width: 68rem) {
  .bench > footer { font-size: 0.9rem }
  .bench [role=status] { align-content: center; min-height: 3.625rem; line-height: 1.2rem }
  .finished [role=status] { font-size: 1.1rem }
  .mend { order: 1 }
  .mend ~ button .word { position: absolute; clip-path: inset(50%); width: 1px; overflow: hidden }
}

@media (max-width: 44rem) {
  main { padding: 0 0.5rem 2rem }
  .masthead { column-gap: 0.35rem }
  .masthead .loop { width: 3rem; height: 2.75rem }
  .masthead hgroup { flex-basis: 0 }
  .masthead h1 { font-size: 1.3rem }
  .chooser { order: 1; width: 100%; justify-content: space-between; gap: 0.25rem; font-size: 0.85rem }
  .chooser .segmented { display: flex; flex: 1 }
  .chooser .segmented button { flex: 1 1 auto; min-width: 0; padding-inline: 0.5rem; font-size: inherit }

  .bench { height: clamp(30rem, 100dvh - 7.5rem, 50rem); font-size: 0.9rem }
  .bench > header { display: grid; grid-template-columns: 1fr auto; gap: 0; padding: 0.4rem 0.75rem }
  .bench > footer { flex-direction: column; padding: 0.5rem 0.75rem; text-align: center }
  .bench h2 { font-size: 1.1rem }
  .bench .tray { gap: 0.15rem; font-size: 0.8rem }
  .tray i { width: 0.65rem }
  .aids { grid-area: 1 / 2 / 3 }
  .aids .word { position: absolute; clip-path: inset(50%); width: 1px; overflow: hidden }
  .socket .reach { r: min(35px, var(--room)) }
  .caption { font-size: 38px }
}
