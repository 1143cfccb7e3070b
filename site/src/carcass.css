/* The water turns from blue to a murky purple as its oxygen thins. */
.carcass {
  grid-area: carcass;
  scroll-margin-top: 1px; /* A page scrolls by whole pixels. */
  display: flex;
  flex-direction: column;
  --sea: linear-gradient(color-mix(in oklab, #0d5a94 var(--oxygen), #3b2153), #0b1c42 85%);
  background: var(--sea);
}

/* The sea spills out of its viewBox, so that it fills a panel of any shape. */
.scene { position: absolute; inset: 0 0 1.8rem }
svg { width: 100%; height: 100%; overflow: visible }

.hills { fill: color-mix(in srgb, var(--abyss) 35%, transparent) }
.mud { fill: #242b55 }
.sold-out path { fill: var(--cream) }
.sold-out text { fill: var(--ink); font: italic 700 26px var(--serif); text-anchor: middle }
.speck { fill: #8496ba }
.bubble { fill: none; stroke: var(--sky); opacity: 0.45 }
.crumb-0 { fill: var(--blue) }
.crumb-1 { fill: var(--pink) }
.crumb-2 { fill: var(--sky) }

.larder {
  position: relative;
  display: flex;
  flex-wrap: wrap;
  justify-content: space-evenly;
  margin-top: auto;
  padding: 5px 0;
  background: var(--silt);
  color: var(--mist);
  font-size: 0.8rem;
  font-variant-numeric: tabular-nums;
}
.larder b { color: var(--cream) }
.larder li { margin: 0 }
.larder li::before {
  content: "";
  display: inline-block;
  width: 1em;
  height: 0.6em;
  margin-right: 0.35em;
  border-radius: 1em 1em 0 0;
  background: var(--color);
}
.food-flesh { --color: var(--blue) }
.food-scraps { --color: var(--pink) }
.food-bone { --color: var(--cream) }
.food-oil { --color: var(--oil) }

/* The hagfish go in head first. */
.diner-hagfish { transform: rotate(-35deg); filter: drop-shadow(0 1px 1.5px var(--abyss)) }

@media (prefers-reduced-motion: no-preference) {
  .landing { animation: land 2s cubic-bezier(0.3, 0.2, 0.4, 1) }
  .submarine { animation: hover 2.5s ease-in-out infinite alternate }
  .bubble { animation: rise 7s linear infinite }
  .diner { animation: munch 0.9s ease-in-out infinite alternate }
}

@keyframes land { from { transform: translateY(-420px) rotate(-12deg); opacity: 0 } 20% { opacity: 1 } }
@keyframes hover { from { translate: 0 -2px } to { translate: 0 2px } }
@keyframes rise { from { translate: 0 25px; opacity: 0 } 50% { opacity: 0.6 } to { translate: 0 -25px; opacity: 0 } }
@keyframes munch { from { rotate: -4deg } to { rotate: 4deg; scale: 1 0.93 } }

@variant phone {
  .scene { bottom: 1.1rem }
  .larder { padding: 2px 0; font-size: 0.7rem }
}

/* Here the figures can take two lines, which mustn't cover the bristle worms. */
@variant tiny-phone {
  .scene { bottom: 2.2rem }
}

/* In high contrast the sea keeps its colors, or the pale bones could be on white. */
@media (forced-colors: active) {
  .scene { forced-color-adjust: none; background: var(--sea) }
  .larder li::before { forced-color-adjust: none; outline: 1px solid CanvasText }
}
