/* All of the result's sizes are here. layout.stet leaves room for its height when it's upright and
   its width when it's squarish, so a change to either, or to its words, may need one there too. */
.outcome {
  position: fixed;
  inset: auto 0 max(0.75rem, env(safe-area-inset-bottom));
  display: grid;
  gap: 0.6rem;
  width: min(29rem, 100% - 1.5rem);
  margin: 0 auto;
  padding: 1rem;
  border-radius: 1rem;
  text-align: center;
  background: var(--card-glass);
  box-shadow: var(--card-edge);
  animation: appear 500ms;
}

@keyframes appear { from { opacity: 0; } }

h2 { font-size: 1.5rem; }
p { margin: 0; font-size: 0.88rem; color: var(--dim); }
strong { font-weight: 600; color: var(--star); }
ul { display: flex; justify-content: space-evenly; gap: 0.5rem; margin: 0; padding: 0; list-style: none; }
li { display: flex; flex-direction: column; align-items: center; font-size: 0.8rem; color: var(--dim); }
li :global(svg) { flex: none; width: 1.5rem; height: 1.5rem; stroke-width: 1.4; }
.met { color: var(--ink); }
.met :global(svg) { color: var(--star); fill: var(--star); }

footer { display: flex; flex-wrap: wrap; gap: 0.5rem; }
footer button { flex: 1 1 auto; }

/* Under the pane, a second row of buttons would cover the foot of the trail. */
@media (aspect-ratio < 3 / 2) { /* not wide */
  footer { flex-wrap: nowrap; gap: min(0.5rem, 1.2vw); }
  footer button { padding: 0 0.3rem; font-size: clamp(0.75rem, 3.5vw, 0.88rem); line-height: 1.1; white-space: normal; }
}

/* This is set tighter to leave the trail its room. */
@media (aspect-ratio < 3 / 2) and (max-height: 519px) { /* low, not wide */
  .outcome { gap: 0.4rem; padding: 0.6rem; }
  h2 { font-size: 1.2rem; }
}

/* The half pixels match layout.stet, which is given the window's size rounded. */
@media (aspect-ratio < 3 / 2) and (height < 479.5px) and (width >= 479.5px) { /* squarish */
  .outcome { inset: auto 0.75rem 0.75rem auto; width: 19rem; }
  footer button { font-size: 0.75rem; }
}

/* Once the view has pulled back, a pane reaches at most 19dvh from the middle. */
@media (min-aspect-ratio: 3 / 2) { /* wide */
  .outcome {
    inset: 50% auto auto calc(50% + 30dvh);
    translate: 0 -50%;
    gap: min(1.1rem, 2.2vh);
    width: min(20rem, 50vw - 30dvh - 1rem);
    padding: min(1.6rem, 3.5vh);
    text-align: left;
  }

  h2 { font-size: clamp(1.2rem, 4vh, 1.9rem); }
  ul { flex-direction: column; }
  li { flex-direction: row; gap: 0.6rem; font-size: 0.95rem; }
}

/* It moves closer to the pane, and everything in it is smaller. */
@media (min-aspect-ratio: 3 / 2) and ((max-height: 379px) or (max-width: 639px)) { /* small sideways */
  .outcome { left: calc(50% + 22dvh); width: min(20rem, 50vw - 22dvh - 0.5rem); }
  h2 { font-size: 1.1rem; }
  p, li, footer button { font-size: 0.75rem; }
  ul, footer { gap: 0.25rem; }
  li :global(svg) { width: 1rem; height: 1rem; }
  footer button { min-height: 2rem; padding: 0 0.5rem; }
}

/* It has no room for a touch screen's taller buttons. */
@media (min-aspect-ratio: 3 / 2) and ((max-width: 529px) or ((380px <= height < 440px) and (max-width: 739px))) { /* short buttons */
  .outcome { --control-height: 2rem; }
}
