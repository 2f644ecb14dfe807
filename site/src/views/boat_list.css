.boat-list { width: 38rem; }
.stations { max-height: 55dvh; }
