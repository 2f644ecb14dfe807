.hearing { display: grid; grid-template-columns: 1fr auto; gap: 6px; }
.hearing > button { height: auto; padding-inline: 8px; }

.weathers { display: grid; grid-template-columns: repeat(3, 1fr); gap: 6px; }
.weathers button { display: grid; gap: 0; height: auto; padding: 7px 0; border: 1px solid var(--line); background: var(--panel); }
.weathers button:hover { background: #1a2c40; }
.weathers small { color: var(--muted-foreground); font-size: 0.74rem; font-weight: 400; }
.weathers button[aria-pressed="true"] { border-color: #9fc3e2; background: #1a2c40; color: #fff; }

.tide { display: grid; grid-template-columns: auto 1fr 2.8rem; align-items: center; gap: 12px; margin-top: 10px; }
.tide span { text-align: end; }
