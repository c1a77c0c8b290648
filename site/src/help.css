.help { width: min(38rem, 100vw - 1.5rem); max-width: none }
.rules { display: grid; gap: 12px; margin: 0 0 16px; padding: 0; list-style: none }
.rules li { display: flex; align-items: center; gap: 14px; margin: 0 }
.rules svg { flex: none; width: 80px; height: 62px; border-radius: var(--radius); background: #b5dc93 }
.rules p { margin: 0 }
