@import "stet/look";

@palette { color: #35d0ba; gray: cool }

:root {
  --font-chart: "Iowan Old Style", "Palatino Linotype", Palatino, Georgia, "Liberation Serif", serif;
  --night: #070c13;
  --panel: #0d151f;
  --line: #1f2c3b;
  --land: #1d1c18;
  --dry-flat: #333b2d;
  --covered-flat: #153840;
  --lane: #d987e6;
  --heard: #4fe3cc;
  --fish: #ff7a59;
  --weak: #ffd166;
}

body, main.dark { min-height: 100dvh; background: var(--night); }
main dialog { background: var(--panel); }

section h2 { margin: 0 0 6px; font-size: 0.88rem; font-weight: 600; letter-spacing: 0; }

/* This marks a finding that isn't up to date until the move is over. */
.waiting { opacity: 0.4; transition: opacity 0.2s; }
