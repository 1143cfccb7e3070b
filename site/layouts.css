/* Which screen gets which layout. Every breakpoint is here, and the other sheets use them by name,
   as in `@variant phone { … }`. The build turns that into the plain media query.

   There are four layouts, which app.css draws. Each overrides those above it.

     (no name)     The menu card stands beside the stage, as on a laptop.
     card-on-top   The card lies across the top, as on a tablet. The next two build on this.
     one-column    The pictures go one above another, as on an upright phone.
     sideways      The stage is cut to fill the window of a phone on its side.

   A layout goes by room, so its widths are given in both pixels and ems. At the usual font of 16
   pixels the two agree. A larger default font makes the ems wider, so the layout gives way sooner,
   and the pixels keep a smaller font from doing the reverse. The size of type and the panels'
   compact forms go by pixels alone, so that raising the font can't make a word smaller.

   To move a breakpoint:
   - Change its number throughout this file, with its twin in ems (a sixteenth of it), and with the
     number one greater where the next range starts.
   - If that changes which panels a layout gets, go over the heights at the foot of app.css.
   - Move the screens that are just past it: `all_screens` in src/screens.tests, `phone_widths` and
     `phone_heights` in src/play_scrolling.tests, and the windows in test/large-font.mjs and
     slow/large-font-sweep.mjs. Then run that sweep. */

/* Stet only has named queries as Tailwind's variants. This turns them on, and ships none of
   Tailwind's styles. Keep to the long form below, since the short one takes a comma for a new rule. */
@import "tailwindcss/theme.css";
@theme { --*: initial; }

/* The layouts. */

/* Larger type is cramped sooner, so there's a limit in ems for each size of type: `small-type`, the
   usual and `desktop`. */
@custom-variant card-on-top {
  @media (max-width: 1060px), (max-width: 66.25em),
      (min-width: 1201px) and (max-width: 75em),
      (min-width: 1600px) and (min-height: 900px) and (max-width: 90em) { @slot; }
}

@custom-variant one-column { @media (max-width: 720px), (max-width: 45em) { @slot; } }

/* This is whatever isn't `one-column`. */
@custom-variant two-columns { @media (min-width: 721px) and (width > 45em) { @slot; } }

/* This is a `wide-phone` that has `two-columns`. */
@custom-variant sideways {
  @media (min-width: 721px) and (width > 45em) and (max-width: 1060px) and (max-height: 500px) { @slot; }
}

/* The sizes of screen, in pixels alone. They overlap, and a phone is also `small-type` and `short`. */

@custom-variant desktop { @media (min-width: 1600px) and (min-height: 900px) { @slot; } }

/* A laptop or anything wider. At the usual font, that's whatever isn't `card-on-top`. */
@custom-variant laptop { @media (min-width: 1061px) { @slot; } }

/* The queue and the timeline's sum are set smaller. */
@custom-variant small-type { @media (max-width: 1200px) { @slot; } }

/* The stage is short of height, in a low window or under a tablet's card. */
@custom-variant short { @media (max-width: 1060px), (max-height: 770px) { @slot; } }

/* The sliders and the verdict have to save height too. */
@custom-variant very-short { @media (max-width: 720px), (max-height: 700px) { @slot; } }

/* A phone either way up, where each panel has a compact form. It's `narrow` or a `wide-phone`. */
@custom-variant phone { @media (max-width: 720px), (max-width: 1060px) and (max-height: 500px) { @slot; } }
@custom-variant wide-phone { @media (min-width: 721px) and (max-width: 1060px) and (max-height: 500px) { @slot; } }

/* Each of these is within the one before. `narrow` takes in a small phone on its side. */
@custom-variant narrow { @media (max-width: 720px) { @slot; } }
@custom-variant upright-phone { @media (max-width: 500px) { @slot; } }
@custom-variant small-phone { @media (max-width: 374px) { @slot; } }
@custom-variant tiny-phone { @media (max-width: 359px) { @slot; } }

/* Two more that go by room, each for one rule. */

/* A laptop's window is tall enough for a special's stage to stay put while the card scrolls. */
@custom-variant stage-fits { @media (min-width: 1061px) and (min-height: 38.75em) { @slot; } }

/* The queue isn't in `small-type`, and a larger default font has left it cramped. */
@custom-variant cramped-queue { @media (min-width: 1201px) and (max-width: 60em) { @slot; } }
