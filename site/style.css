@import "stet/look";

@palette { color: #2f7040; gray: warm }

:root {
  --radius: 12px;
  --font-sans: ui-rounded, "Nunito", "Segoe UI", system-ui, sans-serif;
  --font-heading: "Iowan Old Style", "Palatino Linotype", Georgia, "Liberation Serif", serif;
  --ink: #33261c;
  --sand: #f6edda;
  --edge: #e8dcc6;
  --strain: #7a1f6b;
  --paper: #fffaf0;
}

/* In an upright window, the tree is between the title and the controls. It shrinks to leave room on
   the first screen for the top of the panel, as far down as a throw's warning. The rest is scrolled
   to. */
main {
  --dusk: 0%;
  --least-tree: min(66dvh, 17rem);
  --panel-top: 9.5rem;
  display: grid;
  grid-template:
    "masthead" auto
    "stage" minmax(var(--least-tree), min(66dvh, 100vw * 830 / 800))
    "panel" minmax(var(--panel-top), 1fr)
    / minmax(0, 1fr);
  height: 100dvh;
  color: var(--ink);
  background: var(--paper);
}

/* Where the warning has to be in view, the tree gives way to it. */
@media (min-width: 360px) and (min-height: 640px), (min-width: 640px) {
  main { --least-tree: 140px }
}

/* Here the panel has its full-size controls. */
@media (width > 699px) and (height > 860px) {
  main { --panel-top: 14rem }
}

/* The whole page may just fit, until a long forecast brings a scroll bar. That mustn't move a fork. */
@media (min-height: 700px) and (aspect-ratio < 6 / 5) {
  html { scrollbar-gutter: stable }
}

.stage {
  position: relative;
  grid-area: stage;
  overflow: clip;
  background: linear-gradient(
    color-mix(in oklab, #9fd6ee, #6c6fb0 var(--dusk)),
    color-mix(in oklab, #f1f7e0, #ffc58a var(--dusk)) 75%
  );
}

.scene { display: block; width: 100%; height: 100%; overflow: visible; user-select: none }

.masthead { grid-area: masthead; padding: 2px 14px 8px; background: var(--paper) }
.masthead h1 { margin: 0; font-size: 1.1rem; line-height: 1.1 }
.panel { grid-area: panel; align-self: start; padding: 12px 14px; background: var(--paper) }

/* In a wide window, the field fills it, and the title and controls are a card on the right. */
@media (min-width: 640px) and (min-aspect-ratio: 6 / 5) {
  main {
    --card-width: clamp(360px, 28vw, 400px);
    grid-template: ". masthead" auto ". panel" minmax(0, 1fr) / minmax(0, 1fr) var(--card-width);
  }

  .stage { grid-area: 1 / 1 / -1 / -1; padding-right: var(--card-width) }

  .masthead, .panel { z-index: 1; margin-right: 18px; box-shadow: 0 12px 24px -8px #1d3a2a55 }
  .masthead { margin-top: 18px; padding: 20px 20px 14px; border-radius: 20px 20px 0 0 }
  .masthead h1 { font-size: clamp(1.3rem, 1.75vw, 1.5rem) }

  .panel {
    max-height: calc(100% - 18px);
    padding: 16px 20px 20px;
    overflow-y: auto;
    border-top: 2px dashed var(--edge);
    border-radius: 0 0 20px 20px;
  }
}

/* A phone on its side has no height to spare. */
@media (min-width: 640px) and (max-height: 480px) {
  .masthead { margin-top: 8px; padding: 4px 14px 8px }
  .masthead h1 { font-size: 1rem }
  .panel { max-height: calc(100% - 8px); padding: 8px 14px }
}

.child-first { --bright: #ee5a41; --deep: #a12c1b; --pale: #ffe6db }
.child-second { --bright: #3d84e6; --deep: #1b4794; --pale: #deebff }

dialog { color: var(--ink); background: var(--paper) }
dialog > header { display: flex; align-items: center; justify-content: space-between }
dialog h2 { margin: 0; font-family: var(--font-heading); font-size: 1.6rem }
