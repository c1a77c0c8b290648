.panel { display: flex; flex-direction: column; gap: 14px }

.turn { display: flex; align-items: baseline; justify-content: space-between; gap: 8px }
.turn h2 { margin: 0; color: var(--deep); font-size: 1.45rem }
.round { margin: 0; color: var(--muted-foreground); font-size: 0.85rem; white-space: nowrap }

.hand { display: flex; gap: 8px }

.hand button {
  position: relative;
  display: flex;
  flex: 1 1 0;
  flex-direction: column;
  align-items: center;
  gap: 0;
  min-width: 0;
  height: 84px;
  justify-content: center;
  padding: 4px 2px;
  border: 2px solid var(--edge);
  border-radius: var(--radius);
  background: #fff;
  font-size: 0.8rem;
  white-space: nowrap;
  transition: translate 0.15s;
}

.hand button[aria-pressed="true"] { border-color: var(--bright); background: var(--pale); translate: 0 -3px }
.hand svg { width: 100%; height: 50px }
.hand b { position: absolute; top: 2px; right: 7px; color: var(--deep); font-size: 1rem }

.tools { display: flex; gap: 8px }
.tools button { flex: 1 1 auto; padding-inline: 8px; white-space: nowrap }

/* This has room for a long forecast, so that the buttons under it stay where they are. */
.outlook {
  display: flex;
  flex: none;
  flex-wrap: wrap;
  place-content: center;
  align-items: center;
  gap: 0 10px;
  min-height: 7.4rem;
  padding: 8px 12px;
  border-radius: var(--radius);
  background: var(--sand);
  font-size: 0.9rem;
  line-height: 1.4;
}

.outlook p { flex: 1; margin: 0 }
.advice { display: block }
.stakes { width: 100%; color: var(--strain) }

/* A mouse throws by clicking the fork, and would lose its aim on the way to this button. */
@media (any-hover: hover) and (not (any-pointer: coarse)) {
  .outlook:not(.hinted) button { display: none }
}

.diary { min-height: 3rem; margin: 0; padding-left: 2.5em; overflow-y: auto; font-size: 0.85rem; line-height: 1.35 }
.diary li { margin: 0 0 6px }
.diary li + li { color: var(--muted-foreground) }
.diary li::marker { color: var(--deep); font-weight: 700 }

.diary li:has(button) { margin-bottom: 2px }
.diary button { display: inline-block; width: 100%; padding: 3px 6px; border-radius: 8px; color: var(--ink); text-align: start; vertical-align: top; outline-offset: -2px }
.diary button:hover { background: var(--sand) }
.diary button[aria-current="true"] { background: var(--pale); box-shadow: inset 0 0 0 2px var(--bright) }

.look-back, .offer { flex: none }
.tools button, .look-back, .offer { background: var(--sand) }
.tools button:hover:enabled, .look-back:hover:enabled, .offer:hover { background: var(--edge) }

@media (max-width: 699px), (max-height: 620px), (max-height: 860px) and (aspect-ratio < 6 / 5) {
  .panel { gap: 8px }
  .turn h2 { font-size: 1.15rem }
  .hand button { height: 60px; font-size: 0.7rem }
  .hand svg { height: 34px }
  .outlook { min-height: 6.2rem; font-size: 0.82rem }

  /* Over a story of one line, the warning would sink below the window. */
  .stakes + p { align-content: center; min-height: 2lh }
}

/* At the usual text size a phone has room for one line of warning, even beside a scroll bar. */
@media (min-width: 22.5em) and (max-width: 520px) {
  .stakes { white-space: nowrap }
}

/* A phone's tools are off the screen, so the offer goes beside the headline, with the round
   tucked under that. When a game is over, "Look back" goes there. */
@media (max-width: 699px) {
  .panel { position: relative }
  .has-offer .turn { position: relative; top: -8px }
  .has-offer .round { position: absolute; top: 100%; font-size: 0.7rem; line-height: 1 }

  .has-offer .offer, .is-over .look-back {
    position: absolute;
    top: 6px;
    right: 14px;
    height: 32px;
    min-height: 0;
    padding-inline: 8px;
    font-size: 0.82rem;
  }
}

/* On its side, a phone's panel has less padding above the shoes. */
@media (min-width: 640px) and (max-height: 480px) {
  .has-offer .offer, .is-over .look-back { top: 2px }
}
