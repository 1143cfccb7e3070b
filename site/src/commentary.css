.commentary { grid-area: commentary; display: flex; flex-direction: column; gap: 8px; padding: 8px 12px }

header { display: flex; align-items: center; gap: 10px; line-height: 1.3 }
header svg { flex: none; width: 64px }
header p, .earlier { color: var(--mist); font-size: 0.8rem; line-height: 1.3 }

.remark {
  position: relative;
  display: flex;
  align-items: center;
  min-height: 4.9rem;
  padding: 6px 14px;
  border-radius: 12px;
  background: var(--cream);
  color: var(--ink);
  font: italic 700 1.2rem/1.15 var(--serif);
}
.remark b { color: var(--faded-ink); font: 600 0.75rem/1 var(--font-sans) }
.remark::before {
  content: "";
  position: absolute;
  bottom: 100%;
  left: 44px;
  border: 7px solid transparent;
  border-bottom-color: var(--cream);
}

@media (max-width: 1060px), (max-height: 770px) {
  header svg { width: 48px }
  .remark { min-height: 4.1rem; font-size: 1.05rem }
  .remark::before { left: 28px }
  .earlier { display: none }
}

/* There's always room for three lines, so that a long remark doesn't nudge the sliders below it. */
@media (max-width: 720px) {
  .remark { min-height: 4.5rem }
}
