.timeline {
  grid-area: timeline;
  display: grid;
  grid-template-columns: auto 1fr auto;
  align-items: center;
  gap: 0 14px;
  padding: 10px 14px 6px;
  --thumb: 20px;
}

.play {
  width: 7rem;
  border: 0;
  border-radius: 2rem;
  background: var(--cream);
  color: var(--ink);
  font-weight: 700;
}
.play:hover { background: white }

.clock { font: italic 700 1.45rem/1 var(--serif); white-space: nowrap }

.sum { color: var(--mist); font-variant-numeric: tabular-nums }
.sum span, .sum b { white-space: nowrap }
.sum b { color: var(--cream) }
.sum i { display: inline-block; width: 0.7em; height: 0.7em; margin: 0 0.3em 0 0.15em; background: var(--color) }

.drifted { --color: #56688c }
.remains { --color: var(--blue) }
.eaten { --color: conic-gradient(var(--hagfish) 25%, var(--bristles) 0 50%, var(--borers) 0 75%, var(--mats) 0) }
polygon, rect { fill: var(--color) }

.track { grid-column: 1 / -1; position: relative; height: 62px; margin-top: 8px }
.bands { position: absolute; inset: 4px calc(var(--thumb) / 2); overflow: hidden; border-radius: 6px }
.bands svg { display: block; width: 100%; height: 100% }
.untried { background: #56688c }

.future {
  position: absolute;
  inset: 0;
  display: flex;
  align-items: center;
  background: rgb(6 17 42 / 0.74);
}
.future span { padding-left: 24px; font-size: 1.05rem; font-weight: 700 }

input {
  appearance: none;
  position: absolute;
  inset: 0;
  width: 100%;
  height: 100%;
  margin: 0;
  background: none;
  overflow: visible;
  outline: none;
  cursor: ew-resize;
  touch-action: pan-y;
  --grip: repeating-linear-gradient(90deg, var(--ink) 0 2px, transparent 0 5px) center / 7px 35% no-repeat var(--cream);
}
input::-webkit-slider-container { height: 100% }
input::-webkit-slider-runnable-track { height: 100%; background: none }
input::-webkit-slider-thumb {
  appearance: none;
  width: var(--thumb);
  height: 100%;
  margin: 0;
  border: 2px solid var(--ink);
  border-radius: 10px;
  background: var(--grip);
  box-shadow: none;
}
input::-moz-range-thumb {
  box-sizing: border-box;
  width: var(--thumb);
  height: 100%;
  border: 2px solid var(--ink);
  border-radius: 10px;
  background: var(--grip);
  box-shadow: none;
}

.marks { grid-column: 1 / -1; position: relative; height: 1.1rem; margin: 0 calc(var(--thumb) / 2) }
.marks span { position: absolute; translate: -50%; color: var(--mist); font-size: 0.75rem; white-space: nowrap }

/* If the sum wrapped beside a long date, it would nudge the pictures. */
@media (max-width: 1200px) {
  .sum { font-size: 0.75rem }
}

@media (max-width: 1060px) {
  .timeline { position: sticky; bottom: 0; box-shadow: 0 -4px 14px var(--abyss) }
}

@media (max-width: 720px), (max-width: 1060px) and (max-height: 500px) {
  .timeline { padding: 5px 14px 2px; background: var(--abyss); box-shadow: none; line-height: 1.25 }
  .play { height: 2rem; min-height: 0 }
  .track { height: 2.125rem; margin-top: 0 }
  .marks { height: 0.95rem }
  .future span { font-size: 0.9rem }
}

@media (max-width: 720px) {
  .timeline { grid-template-columns: auto minmax(0, 1fr); box-shadow: 0 -2px var(--abyss) }
  .clock { font-size: min(1.45rem, 5.5vw) }
  .sum { grid-area: 4 / 1 / auto / -1; margin: 0 -14px; text-align: center }
}

@media (max-width: 359px) {
  .sum { font-size: 0.7rem }
}

@media (min-width: 721px) and (max-width: 1060px) and (max-height: 500px) {
  .timeline { border-radius: 0 }
  .play { grid-row: 1 / 4; height: 2.75rem }
  .clock { padding-left: calc(var(--thumb) / 2); font-size: 1.2rem }
  .track, .marks { grid-column: 2 / -1 }
}
