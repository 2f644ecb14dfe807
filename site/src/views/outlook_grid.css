.tiles, ul { color: var(--muted-foreground); font-size: 0.76rem; }
.tiles { display: grid; grid-template-columns: 3.2rem repeat(9, 1fr); align-items: center; gap: 3px; text-align: center; }
.weather { text-align: start; }

.tile { display: grid; place-content: center; height: 26px; min-width: 0; min-height: 0; border-radius: 5px; background: #111c29; }
.tile:hover { background: #1a2c40; }
.tile[aria-pressed="true"] { background: #1a2c40; box-shadow: inset 0 0 0 1px #9fc3e2; }

/* The three grades differ in shape as well as in color. */
.mark { display: block; width: 12px; height: 12px; border-radius: 6px; }
.open { height: 3px; background: var(--fish); }
.fragile { border: 2px solid var(--weak); }
.sturdy { background: var(--heard); box-shadow: 0 0 8px #4fe3cc99; }

ul { display: flex; flex-wrap: wrap; gap: 0 14px; margin: 6px 0; padding: 0; }
li { display: flex; align-items: center; gap: 6px; margin: 0; }
p { min-height: 2lh; margin: 0; font-size: 0.85rem; }
