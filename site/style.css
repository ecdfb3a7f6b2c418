@import "stet/look";

@palette { color: #b93a26; gray: warm }

:root {
  --font-sans: ui-rounded, "Trebuchet MS", system-ui, sans-serif;
  --font-heading: Rockwell, "Roboto Slab", Georgia, serif;
  --radius: 0.7rem;
  --straw: light-dark(#f5e8cb, #241b14);
  --furrow: light-dark(#efdfbc, #2a2018);
  --paper: light-dark(#fffaee, #362a20);
  --edge: light-dark(#d9c398, #54422f);
  --chosen: light-dark(#2f5d48, #3d7a5e);
  --leaf: light-dark(#2c6e3f, #8fd6a0);
  /* The canvas has these too, in src/picture/palette.stet. */
  --ink: #3a2412;
  --ivory: #fff6df;
  --ribbon-blue: #24508c;
}

body {
  min-height: 100dvh;
  background: repeating-linear-gradient(100deg, var(--straw) 0 46px, var(--furrow) 46px 92px);
}

.page {
  /* The board is as big as the window's height allows, and the panel takes a column beside it. */
  --board: max(26rem, min(100dvh - 6.5rem, 100vw - 27rem, 60rem));
  /* On a narrow or a touch screen, this is the space around the bed, and between it and the cards. */
  --gutter: 0.5rem;
  width: calc(var(--board) + 24rem);
  margin-inline: auto;
  padding-block: 1rem;
}

.masthead { display: flex; align-items: center; gap: 0.5rem; margin-block-end: 0.75rem; }
h1 { flex: 1; margin: 0; font-size: 1.75rem; color: var(--primary-text); }
.masthead .icon { background: none; color: inherit; }
main { display: grid; grid-template-columns: var(--board) 1fr; gap: 1.5rem; align-items: start; }

.levels { display: flex; gap: 0.15rem; padding: 0.2rem; border: 1px solid var(--edge); border-radius: var(--radius); background: var(--paper); }
.levels a { flex: 1; display: grid; padding: 0.2rem 0.7rem; border-radius: 0.5rem; color: inherit; font-weight: 600; line-height: 1.2; text-align: center; text-decoration: none; }
.levels small { font-size: 0.7rem; font-weight: 400; color: inherit; }
.levels a:hover { background: var(--straw); }
.levels a[aria-current] { background: var(--chosen); color: white; }

dialog { background: var(--paper); }
.beds { display: grid; grid-template-columns: repeat(10, minmax(0, 1fr)); gap: 0.2rem; font-size: 0.85rem; }
.beds a { display: grid; place-items: center; aspect-ratio: 1; border-radius: 50%; background: var(--straw); color: inherit; text-decoration: none; }
.beds a.begun { background: #ffd970; color: var(--ink); }
.beds a.graded { background: var(--ribbon-blue); color: white; }
.beds a[aria-current] { box-shadow: 0 0 0 2px var(--primary-text); font-weight: 700; }

.board { position: relative; }
canvas { display: block; width: 100%; aspect-ratio: 1; }
.hole, .crate { position: absolute; min-height: 0; padding: 0; border-radius: 8%; background: none; cursor: pointer; }
@media (hover: hover) { :is(.hole, .crate):hover { background: rgb(255 255 255 / 0.14); } }
button { touch-action: manipulation; }

.panel { display: grid; gap: 0.75rem; }
.card { display: grid; gap: 0.5rem; padding: 1rem; background: var(--paper); border: 1px solid var(--edge); }
.card :is(h2, p, header) { margin: 0; }
.card header { display: flex; align-items: center; justify-content: space-between; }
.keypad header { flex-wrap: nowrap; gap: 0; white-space: nowrap; }
.keypad h2 { flex: none; }
.card h2 { font-size: 1.2rem; }
#outlook { display: grid; gap: 0.4rem; }
.loads { display: grid; grid-template-rows: 1fr 1fr; gap: 0.2rem; }

/* The potatoes and the facts have room for the most that can be said, so the keys never move. */
.loads p { display: grid; grid-template-columns: 3.6rem; grid-auto-flow: column; grid-auto-columns: minmax(0, 1fr); align-items: center; font-size: 0.72rem; line-height: 0.8rem; color: var(--muted-foreground); }
.fate { display: grid; justify-items: center; white-space: nowrap; }
.spud { width: 1.4rem; border-radius: 55% 45% 50% 48%; background: #e9c27c; color: var(--ink); font-size: 0.9rem; line-height: 1.15rem; text-align: center; }
.fate:is(.gone, .too_big) .spud { background: none; color: inherit; }
.fate.may_arrive .spud { background: none; color: var(--foreground); outline: 1px dashed; outline-offset: -1px; }
.fate.lands { color: var(--leaf); font-weight: 700; }
.facts { min-height: 3lh; font-size: 0.85rem; line-height: 1.2; }
.facts .tag { padding-block: 0; }
.holding { display: inline-block; }
.holding.met { color: var(--leaf); }
.holding.broken { color: var(--primary-text); }

.tag { margin-inline-end: 0.2em; padding: 0.1em 0.45em; border-radius: 0.4em; font-weight: 700; white-space: nowrap; }
.tag.count { background: var(--ivory); color: var(--ink); box-shadow: 0 0 0 1px #b99f6d; }
.tag.total { background: var(--ribbon-blue); color: white; }

.keys { display: grid; grid-template-columns: 3.9rem; grid-auto-flow: column; grid-auto-columns: 1fr; gap: 0.3rem; align-items: center; }
.keys span { font-size: 0.85rem; color: var(--muted-foreground); }
.keys button { min-width: 0; padding: 0; font-weight: 700; background: var(--straw); border: 1px solid var(--edge); }
.keys button:enabled:hover { border-color: var(--leaf); }
.keys.sizes button { height: 3rem; font-size: 1.35rem; }
.keys button[aria-pressed="true"] { background: var(--chosen); border-color: var(--chosen); color: white; }
.keys.waiting { border-radius: 0.4rem; background: #ffd970; box-shadow: 0 0 0 3px #ffd970; }
.keys.waiting span { color: var(--ink); font-weight: 700; }
.prompt { flex: 1; color: var(--primary-text); font-size: 0.8rem; font-weight: 700; line-height: 1; text-align: center; white-space: normal; }

.tries { display: grid; grid-template-columns: 1fr 1fr; gap: 0.35rem 0.5rem; margin-block-start: 0.2rem; }
.tries button { padding-inline: 0.25rem; background: var(--straw); border: 1px solid var(--edge); }
.report { grid-column: 1 / -1; min-height: 3lh; font-size: 0.85rem; line-height: 1.2; }

.standing [role="status"] { display: grid; gap: 0.2rem; align-content: start; min-height: 5.25rem; }
.standing p { color: var(--muted-foreground); }
.standing .hint { padding-inline-start: 0.7rem; border-inline-start: 4px solid light-dark(#7a35c9, #c79bff); color: inherit; }
.actions { display: flex; flex-wrap: wrap; gap: 0.5rem; }
.actions > * { flex: 1; height: 2.75rem; font-size: 1rem; }
.actions > :not(.primary) { background: var(--straw); border: 1px solid var(--edge); }
.stage-repeating h2, .stage-misgraded h2 { color: var(--primary-text); }
.stage-graded h2, .stage-already_graded h2 { color: var(--leaf); }

.tools { display: flex; flex-wrap: wrap; justify-content: space-between; }
.tools label { padding: 0.4rem 0.7rem; }
#uncopied { flex-basis: 100%; font-size: 0.85rem; }
#uncopied p { margin: 0; }
#uncopied textarea { width: 100%; margin-block: 0.3rem; background: var(--paper); word-break: break-all; }
.rules { gap: 0.6rem; }
.intro { margin: 0; padding: 0.25rem; font-size: 0.85rem; }

.guide { width: min(48rem, 100vw - 1rem); max-width: none; }
.guide header { display: flex; align-items: center; justify-content: space-between; }
.lesson { display: grid; grid-template-columns: repeat(auto-fit, minmax(min(16rem, 100%), 1fr)); gap: 1.25rem; align-items: start; }
:is(.following, .sending) :is(h3, ul) { margin-block: 0; }
.lesson .stack, .following, .sending { --gap: 0.6rem; }

/* Up to 55rem, the panel goes below the bed. The touch rules below change at the same width. */
@media (max-width: 55rem) {
  .page { --widest-page: 36rem; width: auto; max-width: var(--widest-page); padding: var(--gutter); }
  .masthead { flex-wrap: wrap; gap: 0.25rem 0; margin-block-end: 0.25rem; }
  h1 { font-size: 1rem; }
  .levels { order: 1; width: 100%; font-size: min(0.8rem, 3.5vw); }
  .levels a { padding-inline: 0.2rem; }
  main { grid-template-columns: minmax(0, 1fr); gap: var(--gutter); }
  /* The first bed gives up the height that its introduction takes, to keep the keys on screen. */
  .intro + main .board { justify-self: center; width: min(100%, max(19rem, 100dvh - 28rem)); }
  dialog { padding: 1rem 0.75rem; }
  .beds { gap: 0.12rem; font-size: 0.8rem; }
  .panel { gap: 0.5rem; }
  .card { gap: 0.35rem; padding: 0.6rem 0.75rem; }
  .keys.sizes button { height: 2.6rem; }
}

@media (max-width: 22rem) {
  .loads p { grid-template-columns: 2.9rem; }
  .keypad h2 { font-size: 1rem; }
  .facts, .report { min-height: 5lh; }
  .fate { height: 2.75rem; align-content: start; text-align: center; white-space: normal; }
}

/* On a touch screen, the whole bed can be seen along with a hint, a try's words or a verdict.
   These rules make the room, and src/scrolling.stet scrolls to them. */
@media (pointer: coarse) {
  .board, .standing, #endings { scroll-margin: var(--gutter); }
  /* A run leaves room for its verdict, so that the buttons stay on screen when it ends. 8rem holds
     a heading and four lines, and makes the whole card about 12.5rem high. */
  :is(.stage-running, .stage-misgraded, .stage-graded) [role="status"] { min-height: 8rem; }
}

/* Where the panel is beside the bed, it scrolls past it. */
@media (pointer: coarse) and (width > 55rem) {
  .board { position: sticky; top: var(--gutter); max-width: calc(100svh - 2 * var(--gutter)); }
}

/* Upright, it scrolls beneath the bed, so long as that leaves room to use it. A query can't use a
   variable, so these two have to be kept in step by hand:
   - The bed is as high as the screen is wide, less two gutters. On a phone that's 20rem wide, 5/8
     leaves 13rem below it, which is a gutter and a verdict's card. A wider one has more.
   - The bed stops growing at 35rem, which is --widest-page less two gutters. So a screen that's
     52rem high has 17rem below it, whatever its shape. */
@media (pointer: coarse) and (max-width: 55rem) and (max-aspect-ratio: 5/8),
  (pointer: coarse) and (max-width: 55rem) and (min-height: 52rem) and (orientation: portrait) {
  .page { --bed-height: calc(min(100vw, var(--widest-page)) - 2 * var(--gutter)); }
  /* The shadow spreads the bed's backing across the screen, to hide the cards that pass beneath. */
  .board { position: sticky; top: 0; z-index: 1; scroll-margin: 0; background: var(--straw); box-shadow: 0 0 0 100vw var(--straw); clip-path: inset(0 -100vw -0.25rem); }
  .panel *, #endings { scroll-margin-block-start: calc(var(--bed-height) + var(--gutter)); }
  /* A notice is about 4rem high and 1rem off the bottom, so this leaves 1rem above it. */
  .page:has(.toast) :is(.standing, #endings) { scroll-margin-block-end: 6rem; }
}

/* Sideways, the words go beside the bed, and the keypad below them both keeps its width. */
@media (pointer: coarse) and (max-width: 55rem) and (orientation: landscape) {
  .page {
    max-width: none;
    /* The bed fills the screen's height, unless that would leave the words less width than this. */
    --least-words-width: 16.5rem;
    --bed-height: min(100svh - 2 * var(--gutter), 100vw - 3 * var(--gutter) - var(--least-words-width));
    /* At that width a try's words take three lines, which with their padding are just under this. */
    --endings-height: 4.75rem;
  }
  main { position: relative; grid-template-columns: var(--bed-height) minmax(0, 1fr); grid-template-rows: auto minmax(var(--endings-height), 1fr); }
  .board, .intro + main .board { grid-row: 1 / 3; width: 100%; }
  .panel { display: contents; }
  .panel > * { grid-column: 1 / -1; }
  .standing { grid-area: 1 / 2; }
  /* A try's words are in the keypad's markup, but are lifted out to the cell below .standing, as a
     card. That cell is in main's grid, so nothing between the two may be positioned. */
  #endings:not(:empty) { position: absolute; grid-area: 2 / 2 / 3 / 3; inset: 0 0 auto; padding: 0.6rem 0.75rem; border: 1px solid var(--edge); border-radius: var(--radius); background: var(--paper); }
}
