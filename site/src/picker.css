.picker { display: grid; grid-template-columns: 1fr 1fr; gap: 6px }

.choice {
  position: relative;
  display: flex;
  flex-direction: column;
  align-items: center;
  gap: 0;
  padding: 7px 0 5px;
  border: 2px solid transparent;
  border-radius: 12px;
  background: var(--parchment);
  color: var(--ink);
  font-size: 0.82rem;
  line-height: 1.2;
  text-align: center;
}
.choice:hover, .chosen { border-color: var(--ink) }
.chosen { background: var(--color) }
small { color: inherit; font-size: 0.75rem }

/* The radio button is see-through and covers its card, so the focus ring goes round the card. */
input { appearance: none; position: absolute; inset: 0; width: 100%; height: 100%; margin: 0; border: 0; border-radius: 10px; background: none; box-shadow: none; cursor: pointer }
input::before, input::after { content: none }

.portrait { width: 92px; height: 46px; margin-bottom: 4px; padding: 5px 18px 0; border-radius: 46px 46px 0 0; background: var(--ink) }

.trophy, .padlock {
  position: absolute;
  top: 5px;
  right: 5px;
  display: grid;
  place-items: center;
  width: 26px;
  height: 26px;
  border: 2px solid var(--ink);
  border-radius: 50%;
  background: var(--oil);
  pointer-events: none;
}

/* A special has picked the team, so the cards shrink and the rivals fade. */
.locked { grid-template-columns: repeat(4, minmax(0, 1fr)); gap: 4px }
.locked .choice { padding: 4px 0 2px; font-size: 0.75rem }
.locked .choice:not(.chosen) { border-color: transparent; color: var(--faded-ink) }
.locked .choice:not(.chosen) .portrait { filter: grayscale(1); opacity: 0.35 }
.locked .portrait { width: 56px; height: 28px; margin-bottom: 2px; padding: 3px 10px 0 }
.locked :is(.trophy, .padlock) { top: -5px; right: -4px; width: 1.375rem; height: 1.375rem }
.padlock { left: -4px; background: var(--ink); color: var(--cream) }
.locked input { cursor: not-allowed }

@variant narrow {
  .picker { grid-template-columns: repeat(4, minmax(0, 1fr)); gap: 4px }
  .choice { padding-inline: 4px; font-size: 0.75rem }
  .portrait { width: 64px; height: 32px; padding: 4px 12px 0 }
  .trophy { top: -6px; right: -4px }
  small { margin-top: auto }
}

/* High contrast takes away a card's color, and gives every card a border. */
@media (forced-colors: active) {
  .chosen { background: Highlight }
  .chosen :is(b, small) { forced-color-adjust: none; color: HighlightText }
}
