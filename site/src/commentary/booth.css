.booth { grid-area: booth; display: grid; grid-template-columns: repeat(auto-fit, minmax(17rem, 1fr)); gap: 0.6rem; }
.seat { display: flex; gap: 0.75rem; min-height: 6.6rem; padding: 0.65rem 0.8rem; border-radius: 0.9rem; background: var(--panel); }
.seat > * { transition: opacity 0.4s; }
.quiet > * { opacity: 0.62; }
svg { flex: none; width: 3.75rem; height: 3.75rem; border-radius: 50%; background: #46527f; }
b { display: block; color: var(--crust); font-size: 0.68rem; letter-spacing: 0.12em; text-transform: uppercase; }
p { margin: 0.15rem 0 0; font: italic clamp(1rem, 2.2vh, 1.3rem) / 1.28 var(--serif); animation: murmur 0.3s; }

@media (max-width: 36rem) {
  .seat { min-height: 5.9rem; padding: 0.5rem 0.6rem; }
  svg { width: 2.75rem; height: 2.75rem; }
  p { font-size: 0.95rem; }
}

@keyframes murmur { from { opacity: 0; } }
