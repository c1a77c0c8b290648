@import "stet/look";
@import "./layouts.css";

@palette { color: #2f7040; gray: warm }

:root {
  --radius: 12px;
  --font-sans: ui-rounded, "Nunito", "Segoe UI", system-ui, sans-serif;
  --font-heading: "Iowan Old Style", "Palatino Linotype", Georgia, "Liberation Serif", serif;
  --ink: #33261c;
  --sand: #f6edda;
  --edge: #e8dcc6;
  --strain: #7a1f6b;
  --paper: #fffaf0;
}

main { --dusk: 0%; color: var(--ink); background: var(--paper) }

.stage {
  position: relative;
  overflow: clip;
  background: linear-gradient(
    color-mix(in oklab, #9fd6ee, #6c6fb0 var(--dusk)),
    color-mix(in oklab, #f1f7e0, #ffc58a var(--dusk)) 75%
  );
}

.scene { display: block; width: 100%; height: 100%; overflow: visible; user-select: none }

.masthead, .panel { background: var(--paper) }
.masthead h1 { margin: 0; line-height: 1.1 }

.child-first { --bright: #ee5a41; --deep: #a12c1b; --pale: #ffe6db }
.child-second { --bright: #3d84e6; --deep: #1b4794; --pale: #deebff }

dialog { color: var(--ink); background: var(--paper) }
dialog > header { display: flex; align-items: center; justify-content: space-between }
dialog h2 { margin: 0; font-family: var(--font-heading); font-size: 1.6rem }
