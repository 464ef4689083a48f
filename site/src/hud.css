/* These are the colors of the badges that draw/guide.stet puts beside the feet. */
.strong { --level: rgb(110 255 205); }
.sound { --level: rgb(214 240 170); }
.weak { --level: rgb(255 190 80); }
.poor { --level: rgb(255 120 100); }

b { font-weight: 600; font-variant-numeric: tabular-nums; color: var(--ink); }

.tally { grid-area: tally; display: flex; justify-content: space-between; gap: 0.2rem 0.4rem; margin: 0; }
.tally div { display: flex; flex-wrap: wrap; align-items: baseline; gap: 0 0.3rem; }
.tally dt, .tally dd { margin: 0; font-size: 0.75rem; color: var(--dim); white-space: nowrap; }
.tally b { font-size: 1.05rem; }

.gauge {
  position: fixed;
  inset: auto 0 max(0.75rem, env(safe-area-inset-bottom));
  width: min(29rem, 100% - 1.5rem);
  margin: 0 auto;
  padding: 0.6rem 1rem 0.7rem;
  border-radius: 1rem;
  background: var(--card-glass);
  box-shadow: var(--card-edge);
  pointer-events: none;
}

.gauge p { margin: 0 0 0.45rem; font-size: 0.88rem; text-align: center; text-wrap: balance; }
.gauge .urgent { color: #ffc46b; }

/* The gauge grows upward with its advice, so this keeps its distance from the bottom. If it moved,
   the second half of a double click would land on the glass. */
.take-back { grid-area: back; align-self: end; min-height: 2rem; padding: 0 0.5rem; font-size: 0.8rem; pointer-events: auto; }
.gauge:has(.take-back) { display: grid; grid-template: "advice back" "balance balance" / 1fr auto; gap: 0.2rem 0.4rem; padding: 0.5rem 0.6rem; }
.gauge:has(.take-back) p { grid-area: advice; align-self: center; margin: 0; font-size: clamp(0.75rem, min(3.4vw, 2vh), 0.88rem); line-height: 1.3; }
.gauge:has(.take-back) .balance { grid-area: balance; }

/* Take back goes beside both rows, which keeps the gauge below the gecko's feet. */
@media (max-height: 479px) { /* low gauge */
  .gauge:has(.take-back) { grid-template: "advice back" "balance back" / 1fr auto; }
}

.balance { display: grid; grid-template-columns: 4.2rem 1fr 4.4rem; align-items: center; gap: 0.4rem; }
.balance span { font-size: 0.8rem; color: var(--dim); white-space: nowrap; }
.balance span:last-child { text-align: right; }
.balance b { font-size: 1.05rem; }

.track { position: relative; display: flex; height: 0.9rem; border-radius: 3px; background: #ffffff14; }

.share {
  border-radius: 3px;
  background: var(--level);
  box-shadow: inset -2px 0 #0a1613;
  transition: width 150ms, background-color 150ms;
}

.needle {
  position: absolute;
  inset: -4px auto -4px 0;
  border-right: 3px solid #fff;
  background: linear-gradient(#07110e80 0 0) 0 4px / 100% calc(100% - 8px) no-repeat;
}

.feet { display: grid; grid-template-columns: 1fr 1fr; gap: 0.5rem; margin: 0; padding: 0; list-style: none; }

.feet li {
  display: grid;
  padding: 0.55rem 0.7rem;
  border-radius: 0.7rem;
  line-height: 1.3;
  background: var(--card-glass);
  box-shadow: var(--card-edge);
}

.feet li[aria-current] { box-shadow: 0 0 0 1.5px #fff; }
.feet .front_left { grid-area: 1 / 1; }
.feet .front_right { grid-area: 1 / 2; }
.feet span { font-size: 0.8rem; }
.feet b { font-size: 1.7rem; color: var(--level); }
.feet .up b { color: var(--dim); }
.feet small { font-size: 0.75rem; color: var(--dim); }

@media (min-aspect-ratio: 3 / 2) { /* wide */
  .tally { flex-direction: column; }
  .tally div { justify-content: space-between; padding-top: 0.2rem; border-top: 1px solid #ffffff1a; }
  .tally dt, .tally dd { font-size: 0.85rem; }
  .tally b { font-size: clamp(1rem, 3vh, 1.5rem); }
}

/* A phone on its side has no room under the gecko, so the gauge moves beside the pane. */
@media (min-aspect-ratio: 3 / 2) and (max-height: 559px) { /* sideways */
  .gauge { inset: auto 0.75rem 0.75rem auto; width: calc(var(--beside-pane) - 1.5rem); padding-inline: 0.6rem; }
  .balance { display: flex; flex-wrap: wrap; justify-content: space-between; }
  .track { order: 1; width: 100%; }
  .gauge:has(.take-back) { grid-template: "advice" "balance" "back" / 100%; gap: 0.5rem; }
}

/* Smaller words keep the columns within the window. */
@media (min-aspect-ratio: 3 / 2) and (max-height: 379px) { /* low sideways */
  .tally dt, .tally dd, .gauge p { font-size: 0.75rem; }
}

@media (forced-colors: active) {
  .track { forced-color-adjust: none; background: Canvas; outline: 1px solid CanvasText; }
  .share { background: Highlight; box-shadow: inset -2px 0 Canvas; }

  /* The gaps on each side set the needle off from the bar. */
  .needle {
    border-color: CanvasText;
    background: linear-gradient(Canvas 0 0) right / 2px 100% no-repeat;
    box-shadow: 2px 0 Canvas;
  }

  .feet li[aria-current] { outline: 4px solid Highlight; outline-offset: -5px; }
}
