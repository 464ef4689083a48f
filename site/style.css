@import "stet/look";

/* The page has four layouts, by the window's shape. CSS can't name a query, so each sheet writes
   these out and puts the name after them, and test/layouts.mjs checks that they're as given here.

   upright: no query, since the sheets begin with it
     The header is a bar along the top. The gauge, a replay's controls and the result go at the bottom.
   squarish: (aspect-ratio < 3 / 2) and (height < 479.5px) and (width >= 479.5px)
     It's like upright, but too low for the result to go under the pane, so that goes beside it.
   wide: (min-aspect-ratio: 3 / 2)
     The header is on the pane's left. On its right are the feet and the legend, or else the result.
   sideways: (min-aspect-ratio: 3 / 2) and (max-height: 559px)
     It's like wide, but the gauge and a replay's controls take the place of the feet and the legend.

   Within a layout, these make one part or another fit. The sheet that uses one says how.

   not wide: (aspect-ratio < 3 / 2)
   low, not wide: (aspect-ratio < 3 / 2) and (max-height: 519px)
   thin columns: (max-width: 959px)
   small sideways: (min-aspect-ratio: 3 / 2) and ((max-height: 379px) or (max-width: 639px))
   low sideways: (min-aspect-ratio: 3 / 2) and (max-height: 379px)
   short buttons: (min-aspect-ratio: 3 / 2) and ((max-width: 529px) or ((380px <= height < 440px) and (max-width: 739px)))
   smallest: (max-height: 299px) and (max-width: 529px)
   icons only: (max-width: 30rem), (max-height: 379px)
   low gauge: (max-height: 479px)
   one-row replay: (min-width: 480px)
   tight help: (max-height: 559px)
   tightest help: (max-height: 379px)

   At the result, src/layout.stet tells the camera which part of the window each layout leaves free. */

@palette { color: #8fd96c }

:root {
  --font-heading: "Iowan Old Style", "Palatino Linotype", Palatino, Georgia, serif;
  --ink: #f3f2dc;
  --dim: #a9bfae;
  --star: #ffd166;
  --card-glass: rgb(7 18 15 / 0.84);
  --card-edge: 0 0 0 1px #ffffff1f;

  /* In a wide window, camera.stet makes the pane and its frame 79% as wide as the window is high. */
  --beside-pane: calc(50vw - 39.5dvh);
}

body { margin: 0; overflow: hidden; background: #07110e; }
main { color: var(--ink); user-select: none; -webkit-user-select: none; }
h1, h2 { margin: 0; font-family: var(--font-heading); font-weight: 400; line-height: 1.1; }
h1 em { color: #a8dd6b; }

h3 {
  margin: 0 0 0.7rem;
  font: 600 0.7rem var(--font-sans);
  letter-spacing: 0.12em;
  text-transform: uppercase;
  color: var(--dim);
}

canvas {
  position: fixed;
  inset: 0;
  width: 100%;
  height: 100%;
  outline: none;
  cursor: pointer;
  touch-action: none;
  -webkit-tap-highlight-color: transparent;
}

/* A press anywhere but on a button goes through to the glass. */
.panel { position: fixed; pointer-events: none; }
.panel button { pointer-events: auto; }

/* Unless the window is wide, the aside is left out. */
header.panel {
  inset: 0 0 auto;
  display: grid;
  grid-template: "title tools" "pane tools" "tally tally" / 1fr auto;
  padding: 0.6rem max(1rem, 50vw - 17rem) 1.4rem;
  background: linear-gradient(rgb(5 13 11 / 0.94) 65%, rgb(5 13 11 / 0));
}

.panel h1 { grid-area: title; font-size: 1.15rem; }
.panel hgroup { grid-area: pane; margin: 0 0 0.2rem; }
.panel h2 { font: 0.82rem/1.5 var(--font-sans); color: #ffd58a; }
.panel hgroup p, aside.panel { display: none; }

/* The header has no room to spare, so this hangs below it, or else over the top of the pane. */
.practice-tag {
  position: absolute;
  bottom: 0;
  left: max(1rem, 50vw - 17rem);
  padding: 0 0.6rem;
  border-radius: 1rem;
  font: 600 0.8rem/1.5 var(--font-sans);
  color: #1d1503;
  background: #ffd58a;
  text-shadow: none;
}

@media (min-aspect-ratio: 3 / 2) { /* wide */
  header.panel, aside.panel {
    --width: min(18rem, var(--beside-pane) - 2 * var(--gutter));
    --gutter: min(2.2rem, 2.4vw);
    --offset: calc(var(--beside-pane) - var(--width) - var(--gutter));
    display: flex;
    flex-direction: column;
    justify-content: center;
    gap: min(1.8rem, 3.4vh);
    width: var(--width);
    padding: 0;
    background: none;
    text-shadow: 0 1px 6px #000a;
  }

  header.panel { inset: 0 auto 0 var(--offset); }
  aside.panel { inset: 0 var(--offset) 0 auto; }
  .practice-tag { position: fixed; inset: 0.6rem auto auto 50%; translate: -50%; }

  /* The result says so too, and by then the gecko may be just there. */
  main:has(.outcome) .practice-tag { display: none; }

  .panel h1 { max-width: 6em; font-size: clamp(1.3rem, min(6.2vh, 3.6vw), 3rem); }
  .panel h2 { font: clamp(1rem, 3vh, 1.45rem) var(--font-heading); }
  .panel hgroup p { display: block; margin: 0.3rem 0 0; font-size: 0.88rem; color: var(--dim); }
}

@media (min-aspect-ratio: 3 / 2) and (max-height: 559px) { /* sideways */
  aside.panel { display: none; }
}

/* A narrow column has room for the feet but not the legend, which the help has too. */
@media (max-width: 959px) { /* thin columns */
  aside.panel section + section { display: none; }
}

/* The blurb goes so that the buttons can stay. */
@media (min-aspect-ratio: 3 / 2) and ((max-height: 379px) or (max-width: 639px)) { /* small sideways */
  .panel h1 { font-size: 1.1rem; }
  .panel hgroup p { display: none; }
}

/* The header has no room for a touch screen's taller buttons. */
@media (min-aspect-ratio: 3 / 2) and ((max-width: 529px) or ((380px <= height < 440px) and (max-width: 739px))) { /* short buttons */
  header.panel { --control-height: 2rem; }
}

/* The header's parts move closer, so that its buttons stay in the window. */
@media (max-height: 299px) and (max-width: 529px) { /* smallest */
  header.panel { gap: 0.4rem; }
}

/* The browser then drops shadows and gradients, and picks most colors, but not an icon's. */
@media (forced-colors: active) {
  :root { --star: currentColor; --card-glass: Canvas; }
}
