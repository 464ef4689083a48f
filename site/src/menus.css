nav { grid-area: tools; display: flex; flex-wrap: wrap; align-items: start; gap: 0.35rem; }
nav button { color: var(--ink); background: var(--card-glass); box-shadow: var(--card-edge); }
nav button:hover { background: #1c332b; }

.menu { width: min(30rem, 100% - 1.5rem); color: var(--ink); background: #0c1a16; }
.menu header { display: flex; align-items: center; justify-content: space-between; margin-bottom: 0.8rem; }
.menu h2 { font-size: 1.6rem; }

.question { width: min(21rem, 100% - 1.5rem); }
.question p { margin: 0.6rem 0 1.2rem; color: var(--dim); }
.question footer { display: flex; gap: 0.75rem; margin: 0; }
.question button { flex: 1; }

.panes { display: grid; gap: 0.3rem; margin: 0; padding: 0; list-style: none; }

.panes li { display: flex; gap: 0.3rem; }

.panes .plain {
  display: grid;
  grid-template: "title stars" "blurb best" / 1fr auto;
  gap: 0 0.8rem;
  flex: 1;
  padding: 0.5rem 0.75rem;
  border-radius: 0.6rem;
  text-align: left;
  white-space: normal;
  background: #ffffff08;
}

.watch { height: auto; padding: 0 0.5rem; border-radius: 0.6rem; font-size: 0.8rem; }

.panes .plain:hover { background: #ffffff16; }
.panes button[aria-current] { box-shadow: inset 3px 0 #a8dd6b; }
.panes b { grid-area: title; font-weight: 600; }
.panes small { grid-area: blurb; color: var(--dim); }
.panes .best { grid-area: best; text-align: right; }

.stars { grid-area: stars; display: flex; gap: 2px; color: #ffffff40; }
.earned :global(svg) { color: var(--star); fill: var(--star); }

.goal { margin: 0 0 0.8rem; font-weight: 600; }
.help { display: grid; gap: 0.6rem; margin: 0 0 1.4rem; padding-left: 1.2rem; color: var(--dim); }
.help b { font-weight: 600; color: var(--ink); }

/* In a low window, the instructions are set tighter so that only the legend needs scrolling to. */
@media (max-height: 559px) {
  .menu:has(.help) { padding: 0.5rem 1rem 1rem; }
  .menu:has(.help) header, .goal { margin-bottom: 0.2rem; }
  .help { gap: 0.25rem; font-size: 0.8rem; line-height: 1.3; }
}

@media (max-height: 379px) {
  .help { gap: 0.15rem; font-size: 0.75rem; line-height: 1.25; }
}

/* On a phone, the Panes button is just its icon, and its word is left for screen readers. */
@media (max-width: 30rem), (max-height: 379px) {
  nav button { gap: 0; width: 2.5rem; padding: 0; }
  nav span { font-size: 0; }
}

/* Stet's look leaves a current or pressed button its own colors, and those above are for a dark page. */
@media (forced-colors: active) {
  nav button, .panes .plain { forced-color-adjust: auto; }
  .panes button[aria-current] { border: solid Highlight; border-width: 2px 2px 2px 6px; color: ButtonText; }
}
