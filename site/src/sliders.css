.slider { display: grid; grid-template-columns: 1fr auto; --thumb: 22px; --knob: var(--ink); line-height: 1.25 }
.slider-size { --from: #bfe3f5; --to: #1f6fe0 }
.slider-oil { --from: #e9dfc9; --to: #ef8f00 }
.slider-oxygen { --from: #4a2f63; --to: #35c9ee }

.locked { --from: #d9d0bd; --to: var(--from); --knob: #7d8294; color: var(--faded-ink) }
.locked .rail { opacity: 1; cursor: not-allowed }
.lock { display: flex; align-items: center; gap: 3px; font-size: 0.75rem; font-weight: 400 }

.name { display: flex; gap: 8px; font-weight: 600 }
.reading, .high { text-align: right; font-variant-numeric: tabular-nums }
small { color: var(--faded-ink); font-size: 0.75rem }

.track { grid-column: 1 / -1; position: relative; display: flex }

/* This is Rail's input, which these rules only reach because it's given the class. */
.rail {
  appearance: none;
  width: 100%;
  height: 28px;
  min-height: 0;
  margin: 0;
  background: none;
  overflow: visible;
  outline: none;
  cursor: pointer;
  --groove: linear-gradient(90deg, var(--from), var(--to));
}

/* A browser drops a whole rule that names another browser's part, so these can't be joined. */
.rail::-webkit-slider-runnable-track { height: 10px; border-radius: 5px; background: var(--groove) }
.rail::-moz-range-track { height: 10px; border-radius: 5px; background: var(--groove) }

.rail::-webkit-slider-thumb {
  appearance: none;
  width: var(--thumb);
  height: var(--thumb);
  margin-top: -6px;
  box-shadow: none;
  border: 3px solid var(--cream);
  border-radius: 50%;
  background: var(--knob);
}

.rail::-moz-range-thumb {
  box-sizing: border-box;
  box-shadow: none;
  width: var(--thumb);
  height: var(--thumb);
  border: 3px solid var(--cream);
  border-radius: 50%;
  background: var(--knob);
}

/* This ring is where the thumb would be for the outline. */
.ring {
  position: absolute;
  top: 3px;
  left: calc((100% - var(--thumb)) * var(--along));
  width: var(--thumb);
  height: var(--thumb);
  border: 2px dashed var(--ink);
  border-radius: 50%;
  pointer-events: none;
}

@variant very-short {
  small { display: none }
}

@media (forced-colors: active) {
  .rail { --groove: CanvasText }
  .locked .rail { --groove: GrayText }
}
