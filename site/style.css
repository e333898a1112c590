@import "stet/look";

@palette { color: #d9a948; gray: warm }

:root {
  --font-heading: "Iowan Old Style", "Palatino Linotype", Palatino, Georgia, serif;
  --brass: #e6c273;
  --felt: #17332b;
  background: #101315;
}

main {
  display: grid;
  grid-template:
    "header aside" auto
    "stage aside" minmax(0, 1fr)
    "stand aside" auto / minmax(0, 1fr) 21.5rem;
  height: 100dvh;
  min-height: 19rem;
  background: radial-gradient(ellipse 70% 80% at 24% 22%, #34403f, #1b2224 55%, #101315);
}

main > header {
  grid-area: header;
  display: grid;
  grid-template: "title standing tools" "hint hint hint" / 1fr auto auto;
  align-items: center;
  gap: 0 1rem;
  padding: 0.9rem 1.25rem 0 1.75rem;
}

main > header > * { margin: 0 }

.steady { display: grid }
.steady > * { grid-area: 1 / 1; margin: 0 }
.steady > .room { visibility: hidden }

.hint { grid-area: hint; color: #b9c2bf }
.tools { grid-area: tools; display: flex }

h1 { grid-area: title; font-size: 1.7rem; font-weight: 500; letter-spacing: 0; color: #f4ead4 }

.count { grid-area: standing; text-align: end; color: var(--muted-foreground); font-variant-numeric: tabular-nums }
.count strong { color: var(--brass) }
.count .room { font-weight: bold }

/* The canvas is as large as will fit in both directions. */
.stage { grid-area: stage; container-type: size; display: grid; place-items: center }

#board {
  width: min(100cqw, 100cqh * 1280 / 920);
  aspect-ratio: 1280 / 920;
  touch-action: none;
  user-select: none;
  cursor: crosshair;
}

/* The canvas reaches the words above and below it, so its ring is drawn in the picture's margin. */
#board:focus-visible { outline: 1px solid rgb(230 194 115 / 0.5); outline-offset: -9px; border-radius: 16px }
#board.on-frame { cursor: grab }

/* The controls under the board. */
.stand {
  grid-area: stand;
  display: flex;
  flex-wrap: wrap;
  align-items: center;
  justify-content: center;
  gap: 0.75rem;
  padding: 0 1.75rem 1.1rem;
}

.tilt { flex: 0 1 26rem; display: grid; grid-template-columns: auto 1fr; gap: 0.2rem 0.75rem }
.tilt input { grid-column: span 2; width: 100% }
.tilt .steady { text-align: end; color: var(--muted-foreground); font-variant-numeric: tabular-nums }

aside {
  grid-area: aside;
  display: flex;
  flex-direction: column;
  gap: 1rem;
  padding: 1.1rem;
  overflow-y: auto;
  background: rgb(12 11 10 / 0.6);
  border-left: 1px solid rgb(255 255 255 / 0.07);
}

.drawer, .shelf {
  display: grid;
  grid-template-columns: repeat(4, minmax(0, 1fr));
  gap: 4px;
  padding: 8px;
  border-radius: 8px;
  background: linear-gradient(150deg, #7d4f2c, #452915);
  box-shadow: inset 0 1px rgb(255 214 160 / 0.35), 0 6px 14px rgb(0 0 0 / 0.45);
}

:is(.drawer, .shelf) button {
  display: grid;
  justify-items: center;
  gap: 0.2rem;
  padding: 0.6rem 0 0.35rem;
  border-radius: 3px;
  font-size: 0.75rem;
  color: #cfdcd2;
  background: var(--felt);
  box-shadow: inset 2px 3px 7px rgb(0 0 0 / 0.65);
}

:is(.drawer, .shelf) canvas {
  width: 3.4rem;
  height: 3.4rem;
  object-fit: contain;
  filter: drop-shadow(2px 3px 2px rgb(0 0 0 / 0.7));
  transition: scale 0.15s;
}

:is(.drawer, .shelf) button:hover canvas { scale: 1.1 }

:is(.drawer, .shelf) button[aria-pressed="true"] {
  color: #fff3d0;
  background: #2c5c4b;
  box-shadow: inset 0 0 0 2px var(--brass);
}

.casts { display: grid; gap: 0.5rem }
.shelf { grid-template-columns: repeat(6, minmax(0, 1fr)) }
.casts .shelf button { padding-block: 0.3rem 0.15rem; gap: 0; white-space: nowrap }
.casts .shelf :is(canvas, .vacant) { width: 2.5rem; height: 2.5rem }
.shelf button:disabled { opacity: 1; color: #84998c; background: #112620 }
.shelf .vacant { border: 2px dashed #3d5a4e; border-radius: 50%; scale: 0.65 }

/* A cast that the browser couldn't store. */
.shelf button[data-tip] { color: #ffbf8f }
.shelf button[data-tip]:not(:focus-visible) { outline: 1px dashed; outline-offset: -3px }

.letters { display: flex; flex-direction: row; gap: 0.5rem }
.letters input { flex: 1; min-width: 0 }

.buttons { display: flex; gap: 0.5rem }
.buttons button { flex: 1 1 auto; padding-inline: 0.5rem; white-space: nowrap }

.settings {
  display: grid;
  grid-template-columns: 4.6rem minmax(0, 1fr) 2.8rem;
  align-items: center;
  gap: 0.6rem 0.75rem;
}

.settings > :is(span, label) { font-weight: 400; color: var(--muted-foreground) }
.settings > .segmented { grid-column: span 2; display: flex; width: auto }
.settings > .segmented button { flex: 1 }
.settings output { text-align: end; font-variant-numeric: tabular-nums }

.cutaway { margin: auto 0 0 }
.cutaway svg { display: block; width: 100%; height: auto; border-radius: 6px; background: #0a0c0d }
.cutaway rect { fill: #7d4f2c }
.cutaway .object { fill: var(--brass); shape-rendering: crispEdges }
.cutaway .shafts { stroke: #8d96a1; stroke-width: 3.5 }
.cutaway .heads { stroke: #eef2f7; stroke-width: 10; stroke-linecap: round }
.cutaway figcaption { margin-top: 0.3rem; font-size: 0.8rem; color: var(--muted-foreground) }

.help { width: 36rem }
.help h2 { outline: none }
.help p { color: var(--foreground) }
.help dl { columns: 2 14rem; display: block }
.help dl > div { break-inside: avoid }

/* A short window packs the drawer tighter. */
@media (max-height: 45rem) or ((max-height: 54rem) and (orientation: landscape)) {
  aside { gap: 0.55rem; padding-block: 0.7rem }
  .drawer button { gap: 0; padding-block: 0.3rem 0.15rem }
  .drawer canvas { width: 2.6rem; height: 2.6rem }
  .settings { row-gap: 0.3rem }
}

/* With little room across, the title has a line to itself. */
@media (max-width: 60rem) {
  main > header {
    grid-template: "title title" "standing tools" "hint hint" / 1fr auto;
    padding: 0.75rem 1rem 0.25rem;
  }

  .count { text-align: start }
  h1 { font-size: 1.4rem }
}

/* A phone on its side keeps the drawer beside the board, and has no room for words above it. */
@media (max-height: 30rem) and (orientation: landscape) and (width >= 40rem) {
  main > header { grid-template: "title tools" / 1fr auto; padding: 0.2rem 0.5rem 0 1rem }
  h1 { font-size: 1rem }
  .hint, .count { display: none }
  .stand { flex-wrap: nowrap; padding: 0 1rem 0.4rem; font-size: 0.75rem }
  .tilt { min-width: 0 }
  .tilt .steady > * { overflow: hidden; white-space: nowrap; text-overflow: ellipsis }
}

/* A narrow window has the drawer under the board. */
@media ((max-width: 60rem) and (orientation: portrait)) or (width < 40rem) {
  main {
    display: block;
    height: auto;
    min-height: 100dvh;
    background: #1b2224;
  }

  .stage { aspect-ratio: 1280 / 920; max-height: 90dvh; width: 100% }
  .stand { padding: 0 1rem 1rem }
  aside { border-left: 0 }
}

/* The board stays in sight while the drawer scrolls under it. */
@media (max-width: 60rem) and (max-aspect-ratio: 2 / 3) {
  .stage { position: sticky; top: 0; z-index: 1; background: #1b2224 }
}
