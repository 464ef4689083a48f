/* The gecko's feet keep out of the window's lowest quarter, which is all the room that this has. */
.replay {
  --button: clamp(2rem, 6.5vh, 2.5rem);
  position: fixed;
  inset: auto 0 max(min(0.75rem, 1vh), env(safe-area-inset-bottom));
  display: grid;
  grid-template:
    "line line line line line"
    "slider slider slider slider slider"
    "back play forward practice close" / auto auto auto 1fr auto;
  align-items: center;
  gap: min(0.5rem, 0.8vh) 0.25rem;
  width: min(29rem, 100% - 0.5rem);
  margin: 0 auto;
  padding: min(0.7rem, 1.2vh) 0.5rem;
  border-radius: 1rem;
  background: var(--card-glass);
  box-shadow: var(--card-edge);
}

p { grid-area: line; margin: 0; font-size: clamp(0.72rem, 3.4vw, 0.88rem); line-height: 1.25; text-align: center; }
input { grid-area: slider; width: 100%; min-width: 0; height: 1.5rem; margin: 0; }
button { min-height: var(--button); padding: 0 0.4rem; font-size: 0.8rem; }
.icon { width: 2.25rem; min-width: 0; padding: 0; }
.back { grid-area: back; }
.play { grid-area: play; }
.forward { grid-area: forward; }
.practice { grid-area: practice; line-height: 1.1; white-space: normal; }
.close { grid-area: close; }

/* There's room for the slider between the buttons. */
@media (min-width: 480px) { /* one-row replay */
  .replay {
    grid-template:
      "line line line line line line"
      "back play forward slider practice close" / auto auto auto 1fr auto auto;
  }
}

/* On a phone on its side, this goes beside the pane, as the gauge does. */
@media (min-aspect-ratio: 3 / 2) and (max-height: 559px) { /* sideways */
  .replay {
    inset: auto 0.25rem 0.5rem auto;
    grid-template:
      "line line line"
      "slider slider slider"
      "back play forward"
      "practice practice practice"
      "close close close" / 1fr 1fr 1fr;
    gap: 0.25rem;
    width: min(18rem, var(--beside-pane) - 0.5rem);
    padding: 0.5rem 0.35rem;
  }

  p { font-size: clamp(0.75rem, 3.2vh, 0.88rem); }
  .icon { width: auto; }
}

@media (forced-colors: active) {
  .practice[aria-disabled="true"] { opacity: 1; color: GrayText; border-color: GrayText; }
}
