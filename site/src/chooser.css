.orchard { width: min(52rem, 100vw - 1.5rem); max-width: none }
.plots { display: grid; grid-template-columns: repeat(auto-fill, minmax(8.6rem, 1fr)); gap: 10px }

.plot {
  display: flex;
  flex-direction: column;
  align-items: center;
  justify-content: start;
  gap: 1px;
  padding: 0 0 8px;
  overflow: clip;
  border: 2px solid var(--edge);
  border-radius: var(--radius);
  background: #fff;
  text-align: center;
}

.plot:hover, .plot[aria-current="true"] { border-color: var(--primary) }
.plot b { font-size: 0.85rem }
.plot small { padding-inline: 6px; color: var(--muted-foreground) }

.portrait {
  display: grid;
  place-items: center;
  width: 100%;
  height: 7.2rem;
  margin-bottom: 6px;
  background: linear-gradient(#b7e0f0, #f1f7e0 88%, #8fc56b 88%);
}

.portrait :global(svg) { width: 100%; height: 7.2rem }
.wild :global(svg) { width: 3rem; height: 3rem; color: var(--primary) }
.stars { color: #b97a00; font-size: 1.1rem; letter-spacing: 2px }
