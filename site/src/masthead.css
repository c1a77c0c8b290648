.choices { display: flex; gap: 8px; margin-top: 8px }
.choices button { flex: 1; justify-content: start; min-width: 0; gap: 5px; padding-inline: 8px; border: 1px solid var(--input); background: #fff }
.choices button span { flex: 1; text-align: start; line-height: 1.1; white-space: normal }
.choices select { flex: none; width: auto }
.goal { margin: 10px 0 0; font-size: 0.9rem; line-height: 1.35 }
.title { display: flex; align-items: center }
.title h1 { flex: 1 }
.title button { flex: none; width: 2rem; min-width: 0; padding: 0 }

/* The card is too narrow for a long name beside the rival. */
@media (min-width: 700px) and (min-aspect-ratio: 6 / 5) and (min-height: 481px) {
  .choices { flex-direction: column }
  .choices button { flex: none }
}

@media (max-width: 520px), (max-height: 480px) {
  .choices button { font-size: 0.85rem }
  .choices button :global(svg:first-child) { display: none }
  .choices select { padding-inline: 8px 26px }
}

@media (max-width: 520px) {
  .goal { margin-top: 6px; font-size: 0.8rem }
}

@media (max-height: 480px) {
  .goal { display: none }
}
