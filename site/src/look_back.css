.stepper { display: grid; flex: none; grid-template-columns: 4.75rem minmax(0, 1fr) 4.75rem; align-items: center }
.stepper h2 { margin: 0; color: var(--deep); font-size: 1rem; text-align: center; white-space: nowrap }
.stepper button { padding-inline: 0; font-size: 0.9rem }
.stepper button:active { scale: none; transform: none }

/* This has room for the longest mark, so that one's arrival moves no button. */
.summary { display: flex; flex: none; align-items: center; gap: 8px; min-height: 2.5rem }
.summary button { flex: none; width: 4.75rem; padding-inline: 0; font-size: 0.9rem }
.judgment { flex: 1; margin: 0; font-size: 0.9rem }
.mark { display: flex; align-items: center; gap: 5px; width: fit-content; padding-block: 2px; font-style: italic; line-height: 1.2 }
.slip span { display: flex }
.slip { padding-inline: 6px; border-radius: 6px; color: #fff; background: var(--strain); font-style: normal; font-weight: 700 }

.actions { display: grid; flex: none; grid-template-columns: 2fr 3fr; gap: 8px }
.actions button { padding-inline: 4px; font-size: 0.9rem; white-space: nowrap }

button:not(.primary) { background: var(--sand) }
button:not(.primary, :disabled, [aria-disabled="true"]):hover { background: var(--edge) }
button[aria-pressed="true"], button[aria-pressed="true"]:hover:enabled { color: var(--paper); background: var(--ink) }

.instead { display: block }

/* This has room for a long story, so that the list under it stays where it is. */
.telling {
  flex: none;
  min-height: 6.2rem;
  margin: 0;
  padding: 8px 12px;
  border-radius: var(--radius);
  background: var(--sand);
  font-size: 0.9rem;
  line-height: 1.4;
}
