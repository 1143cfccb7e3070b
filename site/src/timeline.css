/* app.css adds up the heights of these rows, as --timeline. */
.timeline {
  grid-area: timeline;
  display: grid;
  grid-template-columns: auto 1fr auto;
  align-items: center;
  gap: 0 14px;
  padding: 10px 14px 6px;
  box-shadow: var(--timeline-shadow, none);
  --thumb: 20px;
  --pennant: 24px;
  --track: 44px;
  --slack: 0px;
}

.play {
  width: 7rem;
  border: 0;
  border-radius: 2rem;
  background: var(--cream);
  color: var(--ink);
  font-weight: 700;
}
.play:hover { background: white }

.clock { font: italic 700 1.45rem/1 var(--serif); white-space: nowrap }

.sum { color: var(--mist); font-variant-numeric: tabular-nums }
.sum span, .sum b { white-space: nowrap }
.sum b { color: var(--cream) }
.sum i { display: inline-block; width: 0.7em; height: 0.7em; margin: 0 0.3em 0 0.15em; background: var(--color) }

.drifted { --color: var(--drift) }
.remains { --color: var(--blue) }
.eaten { --color: conic-gradient(var(--hagfish) 25%, var(--bristles) 0 50%, var(--borers) 0 75%, var(--mats) 0) }
polygon, rect { fill: var(--color) }

/* The bunting has a row to itself, whose height doesn't depend on what hangs there. */
.pennants { grid-area: 2 / 1 / auto / -1; position: relative; height: var(--pennant); margin: 0 calc(var(--thumb) / 2) 2px }
.pennants::before { content: ""; position: absolute; inset: 4px 0 auto; border-top: 2px solid var(--cream); opacity: 0.4 }
.pennant { position: absolute; top: 0; width: var(--pennant); height: 100%; translate: -50%; cursor: pointer }
.pennant::before {
  content: "";
  position: absolute;
  inset: 4px 2px 0;
  border-top: 2px solid var(--cream);
  background: var(--color);
  clip-path: polygon(0 0, 100% 0, 50% 100%);
}

.track { grid-column: 1 / -1; position: relative; height: var(--track) }
.bands { position: absolute; inset: 2px calc(var(--thumb) / 2); overflow: hidden; border-radius: 6px }
.bands svg { display: block; width: 100%; height: 100% }
.untried { background: var(--drift) }

.future {
  position: absolute;
  inset: 0;
  display: flex;
  align-items: center;
  background: color-mix(in srgb, var(--abyss) 74%, transparent);
}
.future span { padding-left: 24px; font-size: 1.05rem; font-weight: 700 }

/* This is Rail's input, which these rules only reach because it's given the class. */
.rail {
  appearance: none;
  position: absolute;
  inset: 0;
  width: 100%;
  height: calc(100% + var(--slack));
  margin: 0;
  background: none;
  overflow: visible;
  outline: none;
  cursor: ew-resize;
  touch-action: pan-y;
  --grip: repeating-linear-gradient(90deg, var(--ink) 0 2px, transparent 0 5px) center / 7px 35% no-repeat var(--cream);
}
.rail::-webkit-slider-container { height: 100% }
.rail::-webkit-slider-runnable-track { height: 100%; background: none }
.rail::-webkit-slider-thumb {
  appearance: none;
  width: var(--thumb);
  height: var(--track);
  margin: 0;
  border: 2px solid var(--ink);
  border-radius: 10px;
  background: var(--grip);
  box-shadow: none;
}
.rail::-moz-range-thumb {
  box-sizing: border-box;
  width: var(--thumb);
  height: var(--track);
  transform: translateY(calc(var(--slack) / -2));
  border: 2px solid var(--ink);
  border-radius: 10px;
  background: var(--grip);
  box-shadow: none;
}

.marks { grid-column: 1 / -1; position: relative; height: 1.1rem; margin: 0 calc(var(--thumb) / 2) }
.marks span { position: absolute; translate: -50%; color: var(--mist); font-size: 0.75rem; white-space: nowrap }

/* If the sum wrapped beside a long date, it would nudge the pictures. */
@variant small-type {
  .sum { font-size: 0.75rem }
}

/* A phone's track is thin, so a finger can also drag it by the slack below, where the years are. */
@variant phone {
  .timeline { --track: 24px; --slack: 10px; padding: 0 14px; background: var(--abyss); box-shadow: none; line-height: 1 }
  .play { height: 1.875rem; min-height: 0 }
  .timeline .play:focus-visible { outline-color: var(--ink); outline-offset: -4px }
  .pennants { margin-bottom: 0 }
  .marks { height: 0.75rem; pointer-events: none }
  .future span { font-size: 0.9rem }
}

@variant one-column {
  .timeline { grid-template-columns: auto minmax(0, 1fr); box-shadow: 0 -2px var(--abyss) }
  .sum { grid-area: 5 / 1 / auto / -1; margin: 0 -14px; line-height: 0.875rem; text-align: center }
}

@variant narrow {
  .clock { font-size: min(1.45rem, 5.5vw) }
}

@variant tiny-phone {
  .sum { font-size: 0.7rem }
}

@variant wide-phone {
  .timeline { border-radius: 0 }
  .clock { padding-left: calc(var(--thumb) / 2); font-size: 1rem }
}

@variant sideways {
  .play { grid-row: 1 / 5; height: 2.75rem }
  .pennants, .track, .marks { grid-column: 2 / -1 }
}

/* Here a color is the meaning, so it stays, with an edge that shows on any background. */
@media (forced-colors: active) {
  .pennant { forced-color-adjust: none; --focus: CanvasText; border: 0; filter: drop-shadow(1px 1px CanvasText) drop-shadow(-1px 0 CanvasText) }
  .sum i { forced-color-adjust: none }
  .sum i, .bands { outline: 1px solid CanvasText }
}
