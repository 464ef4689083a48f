.legend { display: grid; gap: 0.7rem; margin: 0; padding: 0; list-style: none; }

li { display: grid; grid-template-columns: 2rem 1fr; column-gap: 0.7rem; line-height: 1.3; }
li::before { content: ""; grid-row: span 2; align-self: center; height: 2rem; border-radius: 50%; }
b { font-size: 0.9rem; font-weight: 600; }
small { font-size: 0.78rem; color: var(--dim); }

.clean-mark::before {
  background: repeating-radial-gradient(#78ffcd30 0 4px, #b4ffe180 4.5px 5px, #78ffcd30 5.5px);
}

.plain-mark::before { background: #96c8be1c; box-shadow: inset 0 0 0 1px #ffffff1f; }

.wet-mark::before {
  scale: 0.75;
  background: radial-gradient(circle at 35% 25%, #fff 8%, #0000 14%), linear-gradient(#0e4670, #3a96d0, #baecff);
}

.dust-mark::before {
  background:
    radial-gradient(#e0a95e 1.2px, #0000 1.9px) 1px 2px / 9px 11px,
    radial-gradient(#f3d29a 1px, #0000 1.7px) 5px 6px / 13px 8px,
    #ce965022;
}

/* The glass keeps its own colors, so these do too, each on a disc as dark as it is. */
@media (forced-colors: active) {
  .legend li::before { forced-color-adjust: none; background-color: #10211c; outline: 1px solid CanvasText; }
  .legend .plain-mark::before { background-color: #1e322d; }
  .legend .wet-mark::before { box-shadow: 0 0 0 5px #10211c; outline-offset: 5px; }
}
