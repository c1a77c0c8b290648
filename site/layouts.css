/* The page's layouts. Every rule of ours that depends on the window's size is in this file.

   A window has one of two layouts.

     Card      At least 640 pixels wide, and at least 6 wide to 5 high. The field fills the window,
               and the title and the controls are a card on its right.
     Stacked   Any other window. The tree is between the title and the controls.

   Either is then tightened for each of these that the window is.

     Narrow    Up to 699 wide. The controls are small, and the tools may be below the window.
     Slim      Up to 520 wide, as an upright phone is. The masthead has little room.
     Short     Up to 620 high. The controls are small.
     Low       Up to 480 high, as a phone on its side is. There's no height to spare.

   So a slim window is narrow too, and a low one is short. Narrow isn't the opposite of Card. From
   640 to 699 a window may be both, as a small phone on its side is: only the card can show its
   forks and its warning together, and it still needs all that a narrow window gets.

   The parts' own sheets in src/ are for a window with room, and are loaded after this one. Each
   selector here begins with `main`, so that it outranks theirs. Stet's look has rules of its own,
   such as the one that hides `wide-only` on a phone. */

/* Stacked. The tree shrinks to leave room on the first screen for the top of the panel, as far down
   as a throw's warning. The rest is scrolled to. */
main {
  --least-tree: min(66dvh, 17rem);
  --panel-top: 14rem;
  display: grid;
  grid-template:
    "masthead" auto
    "stage" minmax(var(--least-tree), min(66dvh, 100vw * 830 / 800))
    "panel" minmax(var(--panel-top), 1fr)
    / minmax(0, 1fr);
  height: 100dvh;
}

main .stage { grid-area: stage }
main .masthead { grid-area: masthead; padding: 2px 14px 8px }
main .masthead h1 { font-size: 1.1rem }
main .panel { grid-area: panel; align-self: start; padding: 12px 14px }

/* Stacked, and large enough that README.md promises the warning. The tree gives way to it. */
@media (min-width: 360px) and (min-height: 640px), (min-width: 640px) {
  main { --least-tree: 140px }
}

/* Stacked, and high enough that the whole page may just fit, until a long forecast brings a scroll
   bar. That mustn't move a fork. */
@media (min-height: 700px) and (aspect-ratio < 6 / 5) {
  html { scrollbar-gutter: stable }
}

/* Card. */
@media (min-width: 640px) and (min-aspect-ratio: 6 / 5) {
  main {
    --card-width: clamp(360px, 28vw, 400px);
    grid-template: ". masthead" auto ". panel" minmax(0, 1fr) / minmax(0, 1fr) var(--card-width);
  }

  main .stage { grid-area: 1 / 1 / -1 / -1; padding-right: var(--card-width) }

  main .masthead, main .panel { z-index: 1; margin-right: 18px; box-shadow: 0 12px 24px -8px #1d3a2a55 }
  main .masthead { margin-top: 18px; padding: 20px 20px 14px; border-radius: 20px 20px 0 0 }
  main .masthead h1 { font-size: clamp(1.3rem, 1.75vw, 1.5rem) }

  main .panel {
    max-height: calc(100% - 18px);
    padding: 16px 20px 20px;
    overflow-y: auto;
    border-top: 2px dashed var(--edge);
    border-radius: 0 0 20px 20px;
  }
}

/* A card that isn't low. A long name doesn't fit beside the rival, so each has a row, and
   "Copy link" comes down beside the name. */
@media (min-width: 640px) and (min-aspect-ratio: 6 / 5) and (min-height: 481px) {
  main .title { grid-column: 1 / -1 }
  main .choices { grid-row: 2; flex-direction: column }
  main .choices button { flex: none; margin-right: calc(5rem + 8px) }
  main .copy-link { grid-row: 2; align-self: start; width: 5rem; margin-top: 8px; font-size: 0.85rem }
}

/* Neither narrow nor low. The sky has room for larger words about a link. */
@media (min-width: 700px) and (min-height: 481px) {
  main .notices { top: 18px }
  main .notices p { padding: 6px 12px; font-size: 1rem }
}

/* Small controls: narrow, short, or stacked and up to 860 high, where large ones would leave the
   tree too little. `--panel-top` is how far down the warning then ends. */
@media (max-width: 699px), (max-height: 620px), (max-height: 860px) and (aspect-ratio < 6 / 5) {
  main { --panel-top: 9.5rem }
  main .panel { gap: 8px }
  main .turn h2 { font-size: 1.15rem }
  main .hand button { height: 60px; font-size: 0.7rem }
  main .hand svg { height: 34px }
  main .outlook { min-height: 6.2rem; font-size: 0.82rem }

  /* Over a story of one line, the warning would sink below the window. */
  main .stakes + p { align-content: center; min-height: 2lh }
}

/* Narrow or short. The controls for looking back are small too. */
@media (max-width: 699px), (max-height: 620px) {
  main .judgment, main .telling { font-size: 0.82rem }
  main .stepper button, main .summary button, main .actions button { height: 40px; min-height: 0 }
}

/* Narrow. The tools may be below the window, so the offer goes beside the headline, with the round
   tucked under that. When a game is over, "Look back" goes there. */
@media (max-width: 699px) {
  main .panel { position: relative }
  main .has-offer .turn { position: relative; top: -8px }
  main .has-offer .round { position: absolute; top: 100%; font-size: 0.7rem; line-height: 1 }

  main .has-offer .offer, main .is-over .look-back {
    position: absolute;
    top: 6px;
    right: 14px;
    height: 32px;
    min-height: 0;
    padding-inline: 8px;
    font-size: 0.82rem;
  }
}

/* Slim, or both narrow and short. The whole tree is small, but its numbers have to stay easy to
   read. */
@media (max-width: 520px), (max-width: 699px) and (max-height: 620px) {
  main .tag { scale: 1.18 }
}

/* Slim or low. The tree's name and the rival share a tight row. */
@media (max-width: 520px), (max-height: 480px) {
  main .copy-link { height: 32px; min-height: 0 }
  main .choices button { font-size: 0.85rem }
  main .choices button svg:first-child { display: none }
  main .choices select { padding-inline: 8px 26px }
}

/* Slim. The goal takes less height from the tree. */
@media (max-width: 520px) {
  main .goal { margin-top: 6px; font-size: 0.8rem }
}

/* Slim, but 360 wide at the usual text size. That's room for the warning on one line, even beside
   a scroll bar. */
@media (min-width: 22.5em) and (max-width: 520px) {
  main .stakes { white-space: nowrap }
}

/* Short. A link to copy by hand takes the goal's place, or it would push the warning out of view. */
@media (max-height: 620px) {
  main .by-hand + .goal { display: none }
}

/* Low. There's no room for the goal at all. */
@media (max-height: 480px) {
  main .goal { display: none }
}

/* A low card. It has less padding, so a button that's beside the headline is higher too. */
@media (min-width: 640px) and (max-height: 480px) {
  main .masthead { margin-top: 8px; padding: 4px 14px 8px }
  main .masthead h1 { font-size: 1rem }
  main .panel { max-height: calc(100% - 8px); padding: 8px 14px }
  main .has-offer .offer, main .is-over .look-back { top: 2px }
}
