main {
  display: grid;
  grid-template-columns: 20rem minmax(0, 1fr);
  min-height: 100dvh;
  background: var(--abyss);
  color: var(--cream);
}

/* The controls are printed on the diner's menu card, which has a scalloped edge. */
.menu {
  position: relative;
  display: flex;
  flex-direction: column;
  gap: 14px;
  padding: 16px 14px 12px 20px;
  background: var(--cream);
  color: var(--ink);
  --focus: var(--ink);
}
.menu::after {
  content: "";
  position: absolute;
  inset: 0 -8px 0 100%;
  background: radial-gradient(circle at 0 50%, var(--cream) 7.5px, transparent 8px) 0 0 / 8px 16px;
}
.menu section { display: grid; gap: 8px; align-content: start }

h1 { margin-bottom: 6px; font: 700 2.4rem/0.95 var(--serif); letter-spacing: -0.02em }
h1 span { display: block; color: #1a5fd0; font-size: 0.8em; font-style: italic }
header p { line-height: 1.3 }

.heading { display: flex; justify-content: space-between; align-items: baseline }
.tally { color: var(--faded-ink); font-size: 0.8rem; line-height: 1 }

.disclaimer { margin-top: auto; color: var(--faded-ink); font-size: 0.8rem; line-height: 1.3 }
.disclaimer b { color: var(--ink) }

.stage {
  display: grid;
  grid-template:
    "carcass race" minmax(19rem, 1fr)
    "queue commentary" minmax(12.5rem, 0.36fr)
    "timeline timeline" auto
    / minmax(0, 1.8fr) minmax(19rem, 1fr);
  gap: 10px;
  padding: 12px 12px 12px 20px;
}
