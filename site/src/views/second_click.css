.shield { position: fixed; z-index: 20; aspect-ratio: 1; translate: -50% -50%; touch-action: manipulation; }
