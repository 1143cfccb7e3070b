/* The page's four layouts. layouts.css says which screen gets which. */
main {
  display: grid;
  grid-template-columns: 20rem minmax(0, 1fr);
  min-height: 100dvh;
  background: var(--abyss);
  color: var(--cream);
}

/* The controls are printed on the diner's menu card, which has a scalloped edge. */
.menu {
  position: relative;
  display: flex;
  flex-direction: column;
  gap: clamp(10px, 9vh - 50px, 36px);
  padding: 16px 14px 12px 20px;
  background: var(--cream);
  color: var(--ink);
  --focus: var(--ink);
}
.menu::after {
  content: "";
  position: absolute;
  inset: 0 -8px 0 100%;
  background: radial-gradient(circle at 0 50%, var(--cream) 7.5px, transparent 8px) 0 0 / 8px 16px;
}
.menu section { display: grid; gap: clamp(6px, 3vh - 14px, 16px); align-content: start }

header { display: grid; grid-template: "name sign" "motto motto" / 1fr auto; align-items: center; column-gap: 8px }
h1 { grid-area: name; margin-bottom: 6px; font: 700 2.4rem/0.95 var(--serif); letter-spacing: -0.02em }
h1 span { display: block; color: var(--royal); font-size: 0.8em; font-style: italic }
header p { grid-area: motto; line-height: 1.3 }

.heading { display: flex; justify-content: space-between; align-items: baseline }
.tally { color: var(--faded-ink); font-size: 0.8rem; line-height: 1 }

.disclaimer { margin-top: auto; color: var(--faded-ink); font-size: 0.8rem; line-height: 1.3 }
.disclaimer b { color: var(--ink) }

.stage {
  display: grid;
  grid-template:
    "carcass race" minmax(18rem, 1fr)
    "queue commentary" minmax(13.5rem, 0.36fr)
    "timeline timeline" auto
    / minmax(0, 1.8fr) minmax(19rem, 1fr);
  gap: 10px;
  padding: 12px 12px 12px 20px;
}

/* Where height is scarce, the commentary gives some of its room to the plates. */
@variant short {
  .stage { grid-template-rows: minmax(18rem, 1fr) 10.25rem auto }
}

/* A special's card can be longer than the window, so it scrolls past a stage that stays put. */
@variant laptop {
  .special header p, .special :global(.slider small) { display: none }
  .special .menu { row-gap: clamp(8px, 6vh - 36px, 24px) }
  .special .menu section { gap: clamp(6px, 2vh - 10px, 12px) }
  .special .stage { align-self: start; min-height: 100dvh }
}

@variant stage-fits {
  .special .stage { position: sticky; top: 0 }
}

@variant card-on-top {
  main { grid-template: auto 1fr / minmax(0, 1fr) }
  .menu { display: grid; grid-template-columns: 1fr 1fr; gap: 10px 28px; padding: 14px 16px 8px }
  .menu header, .disclaimer { grid-column: 1 / -1 }
  .menu::after {
    inset: 100% 0 -8px;
    background: radial-gradient(circle at 50% 0, var(--cream) 7.5px, transparent 8px) 0 0 / 16px 8px;
  }
  header { grid-template-areas: "name sign" "motto sign" }
  h1 span { display: inline }
  .stage { padding: 18px 8px 8px }

  /* The timeline covers the foot of the window, and Play scrolls these clear of it. */
  .stage { --timeline-shadow: 0 -4px 14px var(--abyss) }
  .stage :global(.timeline) { position: sticky; bottom: 0 }
  .stage :global(:is(.race, .commentary)) { scroll-margin-bottom: calc(var(--timeline) + 1px) }

  /* A special's tries go under its team, beside the sliders. Their list keeps room for every try,
     so that none moves a picture. */
  @variant two-columns {
    .special .menu { grid-template-rows: auto auto 1fr auto }
    .special .rig { grid-area: 2 / 2 / 4 }
    .tries :global(.pad) { min-height: calc(1rem + 5 * (var(--row) + 3px)) }
  }
}

/* Here the pictures go between the halves of the menu card, so that the whale is on the first
   screen and the sliders are next to the race. Everything scrolls under the timeline. From the
   carcass to the timeline fills a window 700 pixels high, and the carcass and race share any more.
   In a very short window, the race shrinks to fit over the timeline. */
@variant one-column {
  main {
    --spare: calc(100svh - var(--queue) - var(--commentary) - var(--timeline) - 2px);
    grid-template:
      "title" auto
      "teams" auto
      "carcass" clamp(0.875 * var(--race), 0.46 * var(--spare), max(15rem, 56vw))
      "queue" var(--queue)
      "race" clamp(0.75 * var(--race), 100svh - var(--timeline) - 2px, clamp(var(--race), 0.54 * var(--spare), 20rem))
      "commentary" var(--commentary)
      "rig" auto
      "tries" auto
      "disclaimer" auto
      "timeline" var(--timeline)
      / minmax(0, 1fr);
  }
  .menu, .stage { display: contents }
  .menu::after { content: none }
  .menu > * { margin: 0; padding: 8px 14px; background: var(--cream) }
  .menu header { grid-template-areas: "name name" "motto sign"; padding-top: 14px }
  .menu section { padding-block: 12px }
  .rig { grid-area: rig }
  .tries { grid-area: tries }
  .disclaimer { grid-area: disclaimer }
}

@variant narrow {
  h1 { font-size: 2rem }
}

/* A phone on its side has the menu card above a stage that fills the window. Where a scrollbar leaves
   too little width, the race gives it up, since the queue has none to spare. The carcass's row gets
   the window less 13.25rem, which is the three rows below it and their gaps. In a very short window it
   makes room for just the race's foot and the timeline, which with their gaps are 7rem. */
@variant sideways {
  main {
    grid-template:
      "menu menu" auto
      "carcass race" clamp(8rem, 100svh - 7rem, max(10.5rem, 100svh - 13.25rem))
      "queue race" 1.75rem
      "queue commentary" 5.75rem
      "timeline timeline" var(--timeline)
      / minmax(0, 1fr) minmax(min(22.5rem, 100% - 22.5rem), 0.9fr);
    gap: 0.25rem;
  }
  .menu { grid-area: menu; margin-bottom: 12px }
  .stage { display: contents }
}

/* The heights that those layouts allow for each panel. A later rule overrides an earlier one.

   --timeline adds up the rows that timeline.css draws, so it has to change when they do. The rems
   are the rows that grow with the font, and the pixels are those that don't. */

/* The timeline sizes itself here, so this is only for scrolling clear of it. It's rounded up from
   Play at its tallest (2.75rem), the years (1.1rem) and the same 86 pixels as below. */
@variant card-on-top {
  main { --timeline: 9.5rem }
}

/* These are for full-size panels, which only a larger default font brings into one column. The rems
   are Play (2.75), the years (1.1) and the sum (0.875), rounded up. The pixels are the track (44),
   the pennants (26) and the padding (16). */
@variant one-column {
  main { --queue: 10.25rem; --race: 18rem; --commentary: 8.5rem; --timeline: calc(4.75rem + 86px) }
}

/* The rems are Play (1.875), the years (0.75) and the sum (0.875). The pixels are the track and the
   pennants, at 24 each. */
@variant phone {
  main { --queue: 7.75rem; --race: 12rem; --commentary: 5.75rem; --timeline: calc(3.5rem + 48px) }
}

/* The same, with the 48 pixels as 3rem. That leaves room to spare as the font grows, since the sum
   can then take another line. */
@variant upright-phone {
  main { --timeline: 6.5rem }
}

/* A speed and a remark can each take another line. */
@variant small-phone {
  main { --queue: 8.6rem; --commentary: 7rem }
}

/* Play stands beside the rest, which leaves the clock (1rem), the years (0.75rem), and the track and
   the pennants (3rem). */
@variant sideways {
  main { --timeline: 4.75rem }
}
