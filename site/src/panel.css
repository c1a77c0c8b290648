.panel { display: flex; flex-direction: column; gap: 14px }

.turn { display: flex; align-items: baseline; justify-content: space-between; gap: 8px }
.turn h2 { margin: 0; color: var(--deep); font-size: 1.45rem }
.round { margin: 0; color: var(--muted-foreground); font-size: 0.85rem; white-space: nowrap }

.hand { display: flex; gap: 8px }

.hand button {
  position: relative;
  display: flex;
  flex: 1 1 0;
  flex-direction: column;
  align-items: center;
  gap: 0;
  min-width: 0;
  height: 84px;
  justify-content: center;
  padding: 4px 2px;
  border: 2px solid var(--edge);
  border-radius: var(--radius);
  background: #fff;
  font-size: 0.8rem;
  white-space: nowrap;
  transition: translate 0.15s;
}

.hand button[aria-pressed="true"] { border-color: var(--bright); background: var(--pale); translate: 0 -3px }
.hand svg { width: 100%; height: 50px }
.hand b { position: absolute; top: 2px; right: 7px; color: var(--deep); font-size: 1rem }

.tools { display: flex; gap: 8px }
.tools button { flex: 1 1 auto; padding-inline: 8px; white-space: nowrap }

/* This has room for a long forecast, so that the buttons under it stay where they are. */
.outlook {
  display: flex;
  flex: none;
  flex-wrap: wrap;
  place-content: center;
  align-items: center;
  gap: 0 10px;
  min-height: 7.4rem;
  padding: 8px 12px;
  border-radius: var(--radius);
  background: var(--sand);
  font-size: 0.9rem;
  line-height: 1.4;
}

.outlook p { flex: 1; margin: 0 }
.advice { display: block }
.stakes { width: 100%; color: var(--strain) }

/* A mouse throws by clicking the fork, and would lose its aim on the way to this button. */
@media (any-hover: hover) and (not (any-pointer: coarse)) {
  .outlook:not(.hinted) button { display: none }
}

.diary { min-height: 3rem; margin: 0; padding-left: 2.5em; overflow-y: auto; font-size: 0.85rem; line-height: 1.35 }
.diary li { margin: 0 0 6px }
.diary li + li { color: var(--muted-foreground) }
.diary li::marker { color: var(--deep); font-weight: 700 }

.diary li:has(button) { margin-bottom: 2px }
.diary button { display: inline-block; width: 100%; padding: 3px 6px; border-radius: 8px; color: var(--ink); text-align: start; vertical-align: top; outline-offset: -2px }
.diary button:hover { background: var(--sand) }
.diary button[aria-current="true"] { background: var(--pale); box-shadow: inset 0 0 0 2px var(--bright) }

.look-back, .offer { flex: none }
.tools button, .look-back, .offer { background: var(--sand) }
.tools button:hover:enabled, .look-back:hover:enabled, .offer:hover { background: var(--edge) }
