.verdict {
  --tone: var(--heard);
  padding: 14px 16px;
  border: 1px solid color-mix(in srgb, var(--tone) 40%, transparent);
  border-radius: 10px;
  background: color-mix(in srgb, var(--tone) 9%, var(--panel));
  transition: background 0.3s, border-color 0.3s;
}

.open { --tone: var(--fish); }
.verdict h2 { display: flex; align-items: center; gap: 10px; margin: 0 0 4px; color: var(--tone); font-size: 1.45rem; }

/* The verdict keeps its height, so that nothing below it moves in the middle of a drag. */
p { min-height: 3lh; margin: 0; font-size: 0.9rem; }
