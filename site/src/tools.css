nav { grid-area: tools; display: flex; flex-wrap: wrap; align-items: start; gap: 0.35rem; }
nav button { color: var(--ink); background: var(--card-glass); box-shadow: var(--card-edge); }
nav button:hover { background: #1c332b; }

/* On a phone, the Panes button is just its icon, and its word is left for screen readers. */
@media (max-width: 30rem), (max-height: 379px) { /* icons only */
  nav button { gap: 0; width: 2.5rem; padding: 0; }
  nav span { font-size: 0; }
}

/* Stet's look leaves a pressed button its own colors, and those above are for a dark page. */
@media (forced-colors: active) {
  nav button { forced-color-adjust: auto; }
}
