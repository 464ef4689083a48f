.panes { display: grid; gap: 0.3rem; margin: 0; padding: 0; list-style: none; }

.panes li { display: flex; gap: 0.3rem; }

.panes .plain {
  display: grid;
  grid-template: "title stars" "blurb best" / 1fr auto;
  gap: 0 0.8rem;
  flex: 1;
  padding: 0.5rem 0.75rem;
  border-radius: 0.6rem;
  text-align: left;
  white-space: normal;
  background: #ffffff08;
}

.watch { height: auto; padding: 0 0.5rem; border-radius: 0.6rem; font-size: 0.8rem; }

.panes .plain:hover { background: #ffffff16; }
.panes button[aria-current] { box-shadow: inset 3px 0 #a8dd6b; }
.panes b { grid-area: title; font-weight: 600; }
.panes small { grid-area: blurb; color: var(--dim); }
.panes .best { grid-area: best; text-align: right; }

.stars { grid-area: stars; display: flex; gap: 2px; color: #ffffff40; }
.earned :global(svg) { color: var(--star); fill: var(--star); }

/* Stet's look leaves the current row its own colors, and those above are for a dark page. */
@media (forced-colors: active) {
  .panes .plain { forced-color-adjust: auto; }
  .panes button[aria-current] { border: solid Highlight; border-width: 2px 2px 2px 6px; color: ButtonText; }
}
