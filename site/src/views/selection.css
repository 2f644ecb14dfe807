.selection { flex: 1 1 18rem; display: flex; align-items: center; gap: 6px; min-height: 2.6rem; }
p { flex: 1; margin: 0; color: var(--muted-foreground); font-size: 0.85rem; }
button[aria-pressed="true"] { background: var(--weak); color: var(--night); }
strong { display: block; color: var(--foreground); }
