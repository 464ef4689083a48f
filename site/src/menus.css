.menu { width: min(30rem, 100% - 1.5rem); color: var(--ink); background: #0c1a16; }
.menu header { display: flex; align-items: center; justify-content: space-between; margin-bottom: 0.8rem; }
.menu h2 { font-size: 1.6rem; }

.question { width: min(21rem, 100% - 1.5rem); }
.question p { margin: 0.6rem 0 1.2rem; color: var(--dim); }
.question footer { display: flex; gap: 0.75rem; margin: 0; }
.question button { flex: 1; }

/* This goes with the tighter instructions in help.css. */
@media (max-height: 559px) { /* tight help */
  .menu:has(:global(.help)) { padding: 0.5rem 1rem 1rem; }
  .menu:has(:global(.help)) header { margin-bottom: 0.2rem; }
}
