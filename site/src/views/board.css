.board { position: relative; }
.frame { border-radius: 10px; overflow: hidden; box-shadow: 0 0 0 1px var(--line); }
#chart { position: relative; width: 100%; user-select: none; }

/* The zoom buttons sit on the south shore, where they hide no water. */
.frame :global(:has(> [aria-label="Zoom in"])) { inset: auto 22% 3px auto; scale: 0.8; transform-origin: bottom right; }

.supposing {
  position: absolute;
  top: 8px;
  left: 50%;
  translate: -50%;
  display: flex;
  align-items: center;
  gap: 12px;
  margin: 0;
  padding: 4px 4px 4px 14px;
  border: 1px solid var(--weak);
  border-radius: 10px;
  background: var(--night);
  color: var(--weak);
  font-size: 0.85rem;
  white-space: nowrap;
}

@media (max-width: 600px) {
  .supposing { position: static; translate: none; justify-content: space-between; margin-top: 10px; }
}

.legend {
  display: grid;
  grid-auto-flow: column;
  grid-template-rows: repeat(3, auto);
  gap: 2px 18px;
  margin: auto 0 0;
  padding: 10px 0 0;
  border-top: 1px solid var(--line);
  color: var(--muted-foreground);
  font-size: 0.78rem;
}

.legend li { display: flex; align-items: center; gap: 6px; margin: 0; }
.swatch { width: 14px; height: 14px; border-radius: 3px; }
.heard { border-radius: 50%; border: 1px solid var(--heard); background: #4fe3cc55; }
.circle { border-radius: 50%; border: 1px dotted #cfe9e4; }
.route { height: 3px; background: var(--fish); }
.dry { background: var(--dry-flat); }
.covered { background: radial-gradient(#a5c9ae99 0.7px, var(--covered-flat) 1px) 0 0 / 4.6px 4.6px; }
.lane { border-block: 1px dashed var(--lane); border-radius: 0; background: #d987e626; }
