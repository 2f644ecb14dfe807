.buoy {
  --size: 28px;
  display: grid;
  place-items: center;
  width: var(--size);
  height: var(--size);
  min-width: 0;
  min-height: 0;
  padding: 0;
  border-radius: 50%;
  background: #dffaf5;
  color: #06231f;
  font-size: calc(var(--size) * 0.5);
  font-weight: 700;
  line-height: 1;
  text-align: center;
  box-shadow: 0 1px 5px #000a;
  cursor: grab;
  touch-action: none;
  user-select: none;
}

.buoy.weak { background: var(--weak); }
.buoy.lost { border: 1px dashed var(--weak); background: var(--night); color: var(--weak); }
.buoy.away { border: 1px dashed #47607a; background: none; color: #8fa6bd; box-shadow: none; }
.buoy.selected { box-shadow: 0 0 0 2px var(--night), 0 0 0 3.5px #fff; }
.buoy.in-air { position: fixed; z-index: 10; translate: -50% -50%; pointer-events: none; }

/* A refused mooring is seen to slide back to where it was. */
.mooring { position: absolute; width: 0; height: 0; transition: left 0.25s, top 0.25s; }
.mooring .buoy { --size: 20px; font-size: 11px; position: absolute; translate: -50% -50%; }
.carried { z-index: 1; transition: none; }
.carried .buoy { cursor: grabbing; }
.unseen { opacity: 0; }

.sounder {
  position: absolute;
  left: 20px;
  translate: 0 -50%;
  padding: 2px 8px;
  border-radius: 6px;
  background: #070c13d9;
  font-size: 0.78rem;
  white-space: nowrap;
  pointer-events: none;
}

.leftward { left: auto; right: 20px; }
.refused { background: #b3261e; color: #fff; font-weight: 600; }

#deck {
  container-type: inline-size;
  display: flex;
  flex-wrap: wrap;
  align-items: center;
  gap: 8px 20px;
  padding: 8px 14px 10px;
  border: 1px solid var(--line);
  border-radius: 10px;
  background: var(--panel);
}

.rack { display: flex; flex-wrap: wrap; gap: 5px; }

/* A finger scrolls the page from an empty place. So would a pen, but for its on.touchmove. */
.buoy.away { touch-action: manipulation; }

@container (max-width: 800px) {
  .rack { gap: 2px; }
  .rack .buoy { --size: 24px; }
}

@media (max-width: 600px) {
  #deck > div { width: 100%; }
  .rack { display: grid; grid-template-columns: repeat(7, auto); justify-content: space-between; gap: 8px; }
  .rack .buoy { --size: 34px; }
  .mooring .buoy { --size: 16px; font-size: 10px; }

  /* A finger gets more to aim at than is drawn. */
  .mooring .buoy::after { content: ""; position: absolute; inset: -6px; border-radius: 50%; }
}

@media (prefers-reduced-motion: reduce) { .mooring { transition: none; } }
