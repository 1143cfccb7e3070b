.verdict { grid-area: carcass; position: relative; overflow: hidden; padding: 2.9rem 10px 0; pointer-events: none }

.banner {
  position: relative;
  width: fit-content;
  margin: auto;
  padding: 8px 20px 10px;
  border-radius: 12px;
  background: var(--cream);
  color: var(--ink);
  line-height: 1.3;
  text-align: center;
}
.won { background: var(--color) }
.headline { font: italic 700 2em/1.15 var(--serif) }

.receipt {
  position: relative;
  width: fit-content;
  margin: -0.3em auto 0;
  padding: 0.2em 0.9em;
  border-radius: 1em;
  background: white;
  color: var(--ink);
  font-size: 1.15em;
  font-weight: 700;
  line-height: 1.3;
}

.bunting { position: absolute; inset: 3.4rem 0 auto; display: flex; gap: 3px; border-top: 2px solid var(--cream) }
.bunting i { flex: 1; aspect-ratio: 1; background: var(--color); clip-path: polygon(0 0, 100% 0, 50% 100%) }

@media (prefers-reduced-motion: no-preference) {
  .won { animation: cheer 0.5s ease-out }
}

@keyframes cheer { 40% { scale: 1.08; rotate: -2deg } }

@variant very-short {
  .verdict { padding-top: 2.1rem; font-size: 0.75rem }
  .banner { padding: 4px 12px 6px }
}

@variant phone {
  .verdict { padding-top: 1.5rem; font-size: 0.7rem }
  .headline { font-size: 1.2rem }
  .bunting { top: 1.9rem }

  /* Here the receipt lies in the mud, so that the skeleton can still be seen. */
  .receipt { position: absolute; inset: auto 0 1.4rem }
}

@variant tiny-phone {
  .receipt { bottom: 2.4rem }
}
