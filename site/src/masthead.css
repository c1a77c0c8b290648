/* A phone has no room for "Copy link" beside the tree's name, so there it shares the title's row. */
.masthead { display: grid; grid-template-columns: minmax(0, 1fr) auto }
.choices, .by-hand, .goal { grid-column: 1 / -1 }
.copy-link { grid-area: 1 / 2; align-self: center; padding-inline: 6px; background: var(--sand); font-size: 0.75rem }
.copy-link:hover { background: var(--edge) }

.by-hand { display: flex; align-items: center; margin-top: 6px; padding-left: 8px; border-radius: var(--radius); background: var(--sand) }
.by-hand p { flex: 1; min-width: 0; margin: 4px 0; font-size: 0.75rem; line-height: 1.25 }
.by-hand span { display: block; font-weight: 700; overflow-wrap: anywhere; -webkit-user-select: all; user-select: all }

.choices { display: flex; gap: 8px; margin-top: 8px }
.choices button { flex: 1; justify-content: start; min-width: 0; gap: 5px; padding-inline: 8px; border: 1px solid var(--input); background: #fff }
.choices button span { flex: 1; text-align: start; line-height: 1.1; white-space: normal }
.choices select { flex: none; width: auto }
.goal { margin: 10px 0 0; font-size: 0.9rem; line-height: 1.35 }
.title { display: flex; align-items: center }
.title h1 { flex: 1 }
.title button { flex: none; width: 2rem; min-width: 0; padding: 0 }

/* The card is too narrow for a long name beside the rival. */
@media (min-width: 640px) and (min-aspect-ratio: 6 / 5) and (min-height: 481px) {
  .title { grid-column: 1 / -1 }
  .choices { grid-row: 2; flex-direction: column }
  .choices button { flex: none; margin-right: calc(5rem + 8px) }
  .copy-link { grid-row: 2; align-self: start; width: 5rem; margin-top: 8px; font-size: 0.85rem }
}

@media (max-width: 520px), (max-height: 480px) {
  .copy-link { height: 32px; min-height: 0 }
  .choices button { font-size: 0.85rem }
  .choices button :global(svg:first-child) { display: none }
  .choices select { padding-inline: 8px 26px }
}

@media (max-width: 520px) {
  .goal { margin-top: 6px; font-size: 0.8rem }
}

@media (max-height: 480px) {
  .goal { display: none }
}

/* A link to copy by hand would push a throw's warning out of a short card. */
@media (max-height: 620px) {
  .by-hand + .goal { display: none }
}
