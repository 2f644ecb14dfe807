p { margin: 0; color: var(--muted-foreground); font-size: 0.85rem; }
.holds { color: var(--heard); }
.choices { display: flex; flex-wrap: wrap; gap: 6px; margin-top: 8px; }
button { width: 2.3rem; padding: 0; border: 1px solid var(--weak); background: none; color: var(--weak); font-weight: 700; }
button[aria-pressed="true"] { background: var(--weak); color: var(--night); }
