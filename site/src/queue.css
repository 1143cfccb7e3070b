.queue { grid-area: queue; display: flex; flex-direction: column; --sidewalk: 4.25em }

.street {
  flex: 1;
  position: relative;
  background: linear-gradient(to top, var(--silt) var(--sidewalk), transparent 0);
}

.door { position: absolute; bottom: var(--sidewalk); left: 2%; width: 15%; max-height: calc(98% - var(--sidewalk)) }
text { fill: var(--cream); font: italic 700 18px var(--serif); text-anchor: middle }
.aside { fill: var(--mist); font-size: 16px }

.line { position: absolute; inset: 0 1% 0 18% }
.party {
  position: absolute;
  display: flex;
  flex-direction: column;
  align-items: center;
  width: 25%;
  height: 100%;
  margin: 0;
  line-height: 1.3;
  white-space: nowrap;
}
.party svg { flex: none; width: 100%; height: calc(100% - var(--sidewalk)); overflow: visible }

.name { margin-top: 6px; padding: 0 0.5em; border-radius: 1rem; color: var(--color) }
.backed .name { background: var(--color); color: var(--ink) }
.doing { color: var(--mist); font-size: 0.86em; font-variant-numeric: tabular-nums; text-align: center }

.supporter { opacity: 0.6 }
.mood-finished { opacity: 0.55 }
.mood-gasping .jostle { transform: skewX(14deg) scaleY(0.85) }

@media (prefers-reduced-motion: no-preference) {
  .party { transition: left 0.3s cubic-bezier(0.3, 1.3, 0.6, 1) }
  .mood-eating .jostle { animation: shove 0.45s ease-in-out infinite alternate }
  .mood-waiting .jostle { animation: shove 1.6s ease-in-out infinite alternate }
  .mood-gasping .jostle { animation: pant 0.8s ease-in-out infinite alternate }
}

@keyframes shove { from { translate: 2px; rotate: 2deg } to { translate: -4px -2px; rotate: -4deg } }
@keyframes pant { to { scale: 1.05 0.88 } }

@variant small-type {
  .queue { --sidewalk: 3.3rem }
  .party { font-size: 0.75rem }
}

/* A larger default font can leave the full-size type too little room for a speed on one line. */
@variant cramped-queue {
  .queue { --sidewalk: 5.4em }
  .doing { max-width: 95%; white-space: normal }
}

@variant phone {
  .queue { --sidewalk: 2.9rem }
  .door { left: 1%; width: 13% }
  .line { inset: 0 0 0 14% }
  .name { margin-top: 2px }
  .doing { max-width: 95%; white-space: normal }

  /* The drawings shrink here, so their words are set larger. */
  text { font-size: 23px }
  .aside { font-size: 18px }
}

/* On a narrow phone, a gasping team's speed can need a third line. */
@variant small-phone {
  .queue { --sidewalk: 3.75rem }
  .name { padding: 0 0.25em }
}

@media (forced-colors: active) {
  .backed .name { forced-color-adjust: none; background: Highlight; color: HighlightText }
  .aside { fill: CanvasText }
}
