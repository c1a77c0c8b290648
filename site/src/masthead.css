/* "Copy link" shares the title's row, unless layouts.css finds it room beside the tree's name. */
.masthead { display: grid; grid-template-columns: minmax(0, 1fr) auto }
.choices, .by-hand, .goal { grid-column: 1 / -1 }
.copy-link { grid-area: 1 / 2; align-self: center; padding-inline: 6px; background: var(--sand); font-size: 0.75rem }
.copy-link:hover { background: var(--edge) }

.by-hand { display: flex; align-items: center; margin-top: 6px; padding-left: 8px; border-radius: var(--radius); background: var(--sand) }
.by-hand p { flex: 1; min-width: 0; margin: 4px 0; font-size: 0.75rem; line-height: 1.25 }
.by-hand span { display: block; font-weight: 700; overflow-wrap: anywhere; -webkit-user-select: all; user-select: all }

.choices { display: flex; gap: 8px; margin-top: 8px }
.choices button { flex: 1; justify-content: start; min-width: 0; gap: 5px; padding-inline: 8px; border: 1px solid var(--input); background: #fff }
.choices button span { flex: 1; text-align: start; line-height: 1.1; white-space: normal }
.choices select { flex: none; width: auto }
.goal { margin: 10px 0 0; font-size: 0.9rem; line-height: 1.35 }
.title { display: flex; align-items: center }
.title h1 { flex: 1 }
.title button { flex: none; width: 2rem; min-width: 0; padding: 0 }
