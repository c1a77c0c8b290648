.ending { display: grid; gap: 10px; padding: 14px; border-radius: var(--radius); background: var(--sand); text-align: center }
.ending p { margin: 0 }
button:not(.primary) { background: #fff }
.row { justify-content: center }
.prize { color: #e8a200; font-size: 2.6rem; line-height: 1; letter-spacing: 4px }

@media (prefers-reduced-motion: no-preference) {
  .prize { animation: pop 0.6s cubic-bezier(0.3, 1.8, 0.5, 1) }
}

@keyframes pop { from { scale: 0; rotate: -30deg } }
