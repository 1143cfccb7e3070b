/* The bill is torn from the waiter's pad. */
.bill {
  display: grid;
  grid-template-columns: 1fr 1fr auto;
  padding: 4px 12px 10px;
  background: conic-gradient(from 135deg at 50% calc(100% - 5px), transparent 90deg, var(--ink) 0) 0 0 / 10px 100% round;
  border-radius: 8px 8px 0 0;
  color: var(--foam);
  line-height: 1;
  white-space: nowrap;
}
.bill b { margin-left: 2px; color: var(--cream); font: italic 700 1.45rem/1.1 var(--serif) }
.bill span:first-child b { color: var(--bristles) }

.small-print { color: var(--faded-ink); font-size: 0.75rem; line-height: 1.25 }

.heading { display: flex; justify-content: space-between; align-items: baseline }
.heading button { font-size: 0.875rem }

.legend, .try {
  display: grid;
  grid-template-columns: 0.7em 1fr 2em 3.3em 5.4em;
  align-items: center;
  gap: 0.4em;
  width: 100%;
  padding: 0 6px;
  font-size: 0.75rem;
  font-variant-numeric: tabular-nums;
  line-height: 1.25;
  text-align: left;
}
.legend { color: var(--faded-ink) }
.settings { grid-column: 2 }
.cost, .lead { text-align: right }
.prize { padding-left: 0.4em }

.pad { --row: 1.5rem }
li { margin: 3px 0 0 }
.try { min-height: var(--row); border-radius: 8px; background: var(--parchment); color: var(--ink) }
.try:hover { background: white }
.try[aria-current="true"] { background: white; box-shadow: inset 0 0 0 1.5px var(--ink) }

@media (pointer: coarse) {
  .pad { --row: 2.25rem }
}

/* The look exempts the current try from high contrast, and its ink would stay on when it's left. */
@media (forced-colors: active) {
  .try[aria-current="true"] { background: Highlight; color: HighlightText; box-shadow: none; --focus: CanvasText }
}
