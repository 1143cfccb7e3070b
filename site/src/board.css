/* The sign and the board both hang under the diner's striped awning. */
.sign, .board {
  --awning:
    radial-gradient(circle at 25% 0, var(--pink) calc(var(--scallop) - 0.5px), transparent var(--scallop)),
    radial-gradient(circle at 75% 0, var(--cream) calc(var(--scallop) - 0.5px), transparent var(--scallop));
  background-image: var(--awning);
  background-size: calc(4 * var(--scallop)) var(--scallop);
  background-repeat: round no-repeat;
  border: 0;
  color: var(--cream);
}

.sign {
  --scallop: 0.375rem;
  grid-area: sign;
  width: 5.25rem;
  height: auto;
  padding: 0.65rem 0 0.45rem;
  border-radius: 0 0 12px 12px;
  background-color: var(--ink);
  box-shadow: 0 -3px var(--ink);
  font: italic 700 1.1rem/0.95 var(--serif);
  white-space: normal;
}
.sign:hover { background-color: var(--royal) }

.board {
  --scallop: 14px;
  --focus: var(--sky);
  width: min(44rem, 100vw - 16px);
  max-width: none;
  max-height: calc(100dvh - 16px);
  padding: 24px clamp(10px, 3vw, 20px) 16px;
  border-radius: 0 0 16px 16px;
  background-color: var(--deep);
  background-attachment: local;
  line-height: 1.3;
}
.board::backdrop { background: color-mix(in srgb, var(--abyss) 75%, transparent) }

.top, .order { display: flex; justify-content: space-between; align-items: baseline; gap: 8px }
.top { align-items: center }
h2 { font: italic 700 1.8rem/1.1 var(--serif); letter-spacing: 0; text-transform: none }
.close { border: 0; border-radius: 50%; background: var(--abyss); color: var(--cream) }
.rules { margin: 6px 0 12px; color: var(--foam) }

.dishes { display: grid; grid-template-columns: repeat(auto-fit, minmax(min(19rem, 100%), 1fr)); gap: 8px }
.dishes li { display: grid; margin: 0 }
.dish {
  display: grid;
  grid-template: auto 1fr / auto minmax(0, 1fr);
  align-items: start;
  gap: 0 12px;
  padding: 8px 10px;
  border-radius: 12px;
  background: var(--cream);
  color: var(--ink);
  text-align: left;
}
.dish:hover { background: var(--color) }
.portrait { grid-row: 1 / 3; align-self: center; width: 60px; padding: 16px 5px 6px; border-radius: 30px 30px 6px 6px; background: var(--ink) }
.title { font: italic 700 1.25rem/1.15 var(--serif) }
.about { display: grid; font-size: 0.8rem; line-height: 1.35 }
.lock { display: flex; align-items: center; gap: 4px }

.order h2 { font-size: 1.35rem }
.order button { font-size: 0.875rem }
