@import "stet/look";

@palette { color: #c8452c; gray: warm }

:root {
  --font-heading: "Iowan Old Style", "Palatino Linotype", Palatino, Georgia, serif;
  --radius: 10px;
  --paper: light-dark(#f7f1e5, #171513);
  --mat: #143642;
  --mat-shade: #0c242d;
  --chalk: #f4eedd;
  --brass: #f3d27e;
  --brass-edge: #46300c;
}

body { background: var(--paper) }
main { max-width: 78rem; margin: 0 auto; padding: 0 1.5rem 3rem }

.masthead { display: flex; flex-wrap: wrap; align-items: center; gap: 0.25rem 0.75rem; padding: 0.5rem 0 }
.masthead .loop { width: 5.5rem; height: 4.75rem; overflow: visible }
.masthead hgroup { flex: 1 0 14rem }
.masthead h1 { margin: 0; font-size: 1.75rem; line-height: 1.15 }
.masthead p { margin: 0; color: var(--muted-foreground) }

/* Pieces and hinges */
.red { --paint: #f0654a }
.yellow { --paint: #f6b73c }
.blue { --paint: #58aee8 }
.green { --paint: #62c795 }
.purple { --paint: #a78bec }
.white { --paint: #ece6d6 }
.pink { --paint: #f59cc0 }

.piece { fill: var(--paint); stroke: var(--mat-shade); stroke-width: 2.5; stroke-linejoin: round }
.hinge { pointer-events: none; fill: none; stroke-linecap: round; stroke-linejoin: round }
.leaf-edge { stroke: var(--brass-edge); stroke-width: 12 }
.leaf { stroke: var(--brass); stroke-width: 7 }
.pin { fill: var(--brass); stroke: var(--brass-edge); stroke-width: 2.5 }
.rivet { fill: var(--brass-edge) }
