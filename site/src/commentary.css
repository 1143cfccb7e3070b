/* The page gives the box room for the busiest step, so its words never push anything about. */
.commentary { grid-area: commentary; contain: size; display: flex; flex-direction: column; gap: 6px; padding: 8px 12px }

header { display: flex; align-items: center; gap: 10px; line-height: 1.3 }
header svg { flex: none; width: 48px }
header p, .earlier { color: var(--mist); font-size: 0.8rem; line-height: 1.3 }

.remark {
  position: relative;
  display: flex;
  align-items: center;
  flex: 1;
  padding: 6px 14px;
  border-radius: 12px;
  background: var(--cream);
  color: var(--ink);
  font: italic 700 clamp(1.05rem, 1.4vw + 1rem - 16px, 1.2rem)/1.15 var(--serif);
}
.remark b { color: var(--faded-ink); font: 600 0.75rem/1 var(--font-sans) }
.remark small { display: block; margin-top: 2px; color: var(--blue-ink); font: 600 0.75rem/1.2 var(--font-sans) }
.earlier small { color: inherit; font: inherit }
.remark::before {
  content: "";
  position: absolute;
  bottom: 100%;
  left: 28px;
  border: 7px solid transparent;
  border-bottom-color: var(--cream);
}

@variant short {
  .remark { font-size: 1.05rem }
  .earlier { display: none }
}

/* On a phone she sits beside her remark, under a heading of one line. */
@variant phone {
  .commentary { gap: 2px; padding: 3px 8px 4px 12px; background: var(--silt) }
  header div { flex: 1; display: flex; justify-content: space-between; align-items: baseline; padding-right: 4px }
  header p { font-size: 0.7rem }
  header svg { position: absolute; top: calc(50% - 10px); left: 5px; width: 42px }
  .remark { margin-left: 42px; padding: 2px 10px; font-size: 0.95rem; line-height: 1.1 }
  .remark b, .remark small { font-size: 0.7rem }
  .remark small { margin-top: 1px }
  .remark::before { inset: calc(50% - 7px) 100% auto auto; border-color: transparent var(--cream) transparent transparent }
}

/* High contrast takes away the bubble, and would paint its tail as a square. */
@media (forced-colors: active) {
  .remark::before { content: none }
}
