.weathers { display: grid; grid-template-columns: repeat(3, 1fr); gap: 6px; }
.weathers button { display: grid; gap: 0; height: auto; padding: 7px 0; }
.weathers small { color: var(--muted-foreground); font-size: 0.74rem; font-weight: 400; }
.weathers [aria-pressed="true"] { border-color: #9fc3e2; background: #1a2c40; color: #fff; }

.tide { display: grid; grid-template-columns: auto 1fr 2.8rem; align-items: center; gap: 12px; margin-top: 10px; }
.tide input { accent-color: #9fc3e2; }
.tide span { text-align: end; }
