@import "stet/look";

@palette { color: #2f7040; gray: warm }

:root {
  --radius: 12px;
  --font-sans: ui-rounded, "Nunito", "Segoe UI", system-ui, sans-serif;
  --font-heading: "Iowan Old Style", "Palatino Linotype", Georgia, "Liberation Serif", serif;
  --ink: #33261c;
  --paper: #fffaf0;
}

main {
  --dusk: 0%;
  height: 100dvh;
  overflow: clip;
  background: linear-gradient(
    color-mix(in oklab, #9fd6ee, #6c6fb0 var(--dusk)),
    color-mix(in oklab, #f1f7e0, #ffc58a var(--dusk)) 75%
  );
}

.scene { display: block; width: 100%; height: 100%; overflow: visible }

.child-first { --bright: #ee5a41; --deep: #a12c1b; --pale: #ffe6db }
.child-second { --bright: #3d84e6; --deep: #1b4794; --pale: #deebff }
