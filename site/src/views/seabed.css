.seabed { display: block; width: 100%; font-family: var(--font-chart); }

.abyss { fill: #040a14; }
.layer { stroke: #6fb4e81f; stroke-width: 0.2; }
.deep { fill: #061120; }
.channel { fill: #09192c; }
.shelf { fill: #0c2238; }
.shoal { fill: #102d44; }
.flats { fill: url(#stipple); stroke: #7fb5a640; }
.mud { fill: var(--covered-flat); }
.grain { fill: #a5c9ae66; }
.dry { fill: var(--dry-flat); fill-opacity: 0.85; stroke: #a9b58c66; stroke-width: 0.25; }
.coast { fill: var(--land); stroke: #c2ad7ea6; stroke-width: 0.35; }
.hill { fill: #c2ad7e05; stroke: #c2ad7e17; stroke-width: 0.2; }

.lane { fill: none; stroke: var(--lane); opacity: 0.09; }
.lane-edge { fill: none; stroke: var(--lane); stroke-width: 0.3; stroke-dasharray: 2.4 1.6; opacity: 0.6; }

.sounding { fill: #6f9cc073; font-size: 3px; font-style: italic; text-anchor: middle; }
.name { text-anchor: middle; font-size: 3.7px; }
.of-land { fill: #d9c9a3; letter-spacing: 0.2px; }
.of-flat { fill: #b4c2a4; font-style: italic; }
.of-channel { fill: #86aecf; font-style: italic; letter-spacing: 0.7px; }
.of-end { fill: #b6d3ea; font-size: 4.6px; letter-spacing: 1.2px; text-transform: uppercase; }

.title { fill: #e6d8b5; font-size: 7px; }
.note { fill: #a3977a; font-size: 3.3px; }
.rule { fill: none; stroke: #a3977a; stroke-width: 0.3; }

/* These sizes are in squares. They keep a name at 9 px or more, on a phone's side and upright. */
@media (max-width: 820px) {
  .far .name { font-size: 5.2px; }
}

@media (max-width: 600px) {
  .far .name { font-size: 8.8px; letter-spacing: 0; }
  .far .title { font-size: 9.5px; }
  .far .minor { display: none; }
}
