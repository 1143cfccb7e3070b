.race { grid-area: race; display: flex; flex-direction: column }

.lanes { flex: 1; display: grid; grid-template-columns: repeat(4, minmax(0, 1fr)); padding: 0 10px }
.lane { display: flex; flex-direction: column; align-items: center; margin: 0 }

/* The margin leaves room for the rider of the tallest stack. */
.column { position: relative; flex: 1; width: 100%; margin-top: 4.7rem; box-shadow: 0 3px var(--cream) }
.column > svg { position: absolute; inset: 0; width: min(94%, 7rem); height: 100%; margin: auto; overflow: visible }

.bowl { fill: var(--color) }
.rim { fill: var(--cream) }

.rider { position: absolute; left: 50%; translate: -50%; width: 3.5rem; text-align: center }
.score { position: relative; display: block; border-radius: 4px; background: var(--deep); font-size: 1.05rem; line-height: 1.1; font-variant-numeric: tabular-nums }

/* The leader wears a crown. */
.leading::before {
  content: "";
  position: absolute;
  inset: -13px calc(50% - 10px) 100%;
  background: var(--color);
  clip-path: polygon(0 10%, 28% 50%, 50% 0, 72% 50%, 100% 10%, 88% 90%, 12% 90%);
}

.name { margin-top: 8px; padding: 0 8px; border-radius: 1rem; color: var(--color) }
.backed .name { background: var(--color); color: var(--ink) }

.key { padding: 4px 10px 8px; color: var(--mist); font-size: 0.75rem; line-height: 1.3; text-align: center }

.outline, .target { fill: none; vector-effect: non-scaling-stroke }
.outline { stroke: white; stroke-width: 1.5; stroke-dasharray: 5 4 }
.target { stroke: var(--color); stroke-width: 1.5; opacity: 0.4 }
.change { color: var(--mist); font-size: 0.8rem; line-height: 1.3; font-variant-numeric: tabular-nums }
.rung { stroke: color-mix(in srgb, var(--mist) 14%, transparent); vector-effect: non-scaling-stroke }

/* On a phone, each change goes beside its team's name, which leaves the height for the plates. */
@variant phone {
  .lanes { padding: 0 4px }
  .lane { display: grid; grid-template: 1fr auto / 1fr auto auto 1fr; align-items: baseline }
  .column { grid-column: 1 / -1; align-self: stretch; margin-top: 3.1rem }
  .column > svg { width: min(80%, 5rem) }
  .rider { width: 2.6rem; padding: 0 0.25rem }
  .score { margin: 0 -0.25rem; font-size: 0.85rem }
  .leading::before { inset: -10px calc(50% - 8px) 100% }
  .name { grid-column: 2; margin-top: 6px; padding: 0 4px; font-size: 0.75rem; line-height: 1.3 }
  .change { margin-left: 3px; font-size: 0.7rem }
  .key { padding: 2px 10px 3px; font-size: 0.7rem; line-height: 1.2; text-wrap: balance }
}

@variant tiny-phone {
  .lane { display: flex; align-items: center }
}

/* High contrast takes away backgrounds and shadows, and may put the pale plates on white. */
@media (forced-colors: active) {
  .backed .name { forced-color-adjust: none; background: Highlight; color: HighlightText }
  .leading::before { background: CanvasText }
  .column { border-bottom: 3px solid }
  .rim { fill: CanvasText }
  .outline { stroke: CanvasText; stroke-width: 2.5 }
  .target { stroke: CanvasText; stroke-width: 1; opacity: 1 }
}
