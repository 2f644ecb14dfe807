/* Each drawing has a layer of its own, so that the chart beneath isn't painted again. */
svg { position: absolute; inset: 0; width: 100%; pointer-events: none; will-change: opacity; }

stop { stop-color: var(--heard); }
.glow { stroke: var(--heard); stroke-opacity: 0.6; stroke-width: 0.25; }
.paper-circle { fill: none; stroke: #cfe9e4; stroke-opacity: 0.4; stroke-width: 0.22; stroke-dasharray: 0.5 1; }

.halo, .thread, .spark { fill: none; stroke: var(--fish); stroke-linecap: round; stroke-linejoin: round; }
.halo { stroke-width: 2.2; stroke-opacity: 0.18; }
.thread { stroke-width: 0.65; }
.spark { stroke: #fff1e0; stroke-width: 0.9; stroke-dasharray: 1.5 28.5; }

@media (max-width: 600px) { .thread, .spark { stroke-width: 1.1; } }

/* The sparks run down each new thread for a while, and then rest, so that an idle page costs nothing. */
@media (prefers-reduced-motion: no-preference) {
  .spark { animation: swim 1.6s linear 12; }
}

@keyframes swim { to { stroke-dashoffset: -30; } }
