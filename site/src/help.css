.goal { margin: 0 0 0.8rem; font-weight: 600; }
.help { display: grid; gap: 0.6rem; margin: 0 0 1.4rem; padding-left: 1.2rem; color: var(--dim); }
.help b { font-weight: 600; color: var(--ink); }

/* The instructions are set tighter so that only the legend needs scrolling to. */
@media (max-height: 559px) { /* tight help */
  .goal { margin-bottom: 0.2rem; }
  .help { gap: 0.25rem; font-size: 0.8rem; line-height: 1.3; }
}

@media (max-height: 379px) { /* tightest help */
  .help { gap: 0.15rem; font-size: 0.75rem; line-height: 1.25; }
}
