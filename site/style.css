@import "stet/look";
@import "./layouts.css";

@palette { color: #2f8cf5 }

:root {
  --font-sans: "Avenir Next", Avenir, "Segoe UI", "Helvetica Neue", Arial, sans-serif;
  --font-size: 0.875rem;
  --serif: "Iowan Old Style", "Palatino Linotype", Palatino, "Times New Roman", serif;

  /* The palette has every color that's used in more than one place. These are the sea's. */
  --abyss: #06112a;
  --deep: #0f2349;
  --silt: #1a2046;
  --drift: #56688c;
  --mist: #a9bde0;
  --foam: #d3e0f7;

  /* The menu card's. */
  --cream: #fdf3df;
  --parchment: #f1e3c6;
  --ink: #0b1a3a;
  --faded-ink: #515a73;
  --blue-ink: #1450b4;
  --royal: #1a5fd0;

  /* The whale's. */
  --indigo: #3d5be0;
  --blue: #2f8cf5;
  --sky: #7fd8ff;
  --pink: #ff9ec4;
  --oil: #ff9d1f;

  /* The teams'. */
  --hagfish: #c7a0ff;
  --bristles: #ffd541;
  --borers: #ff6b5e;
  --mats: #5fe6ae;
}

body { background: var(--abyss); color: var(--cream); --focus: var(--sky) }
h1, h2, p, ol, ul { margin: 0; padding: 0 }
ol, ul { list-style: none }
h2 { font-size: 0.75rem; font-weight: 700; letter-spacing: 0.12em; text-transform: uppercase }
:focus-visible:not([type="range"]) { outline: 2px solid var(--focus); outline-offset: 2px }
button.link { color: var(--blue-ink); font-weight: 700; text-decoration: underline }

.panel { position: relative; overflow: hidden; border-radius: 14px; background: var(--deep) }

/* Whatever belongs to a team paints itself with --color. */
.team-hagfish { --color: var(--hagfish) }
.team-bristles { --color: var(--bristles) }
.team-borers { --color: var(--borers) }
.team-mats { --color: var(--mats) }

/* Each of the three pictures is headed by its name and the time that it shows. */
.caption { position: relative; display: flex; justify-content: space-between; align-items: baseline; padding: 10px 14px 0 }
.when { color: var(--foam); font-size: 0.8rem; font-variant-numeric: tabular-nums }

@variant one-column {
  .panel { border-radius: 0 }
}

@variant phone {
  .caption { padding: 5px 12px 0; line-height: 1.25 }
  .when { font-size: 0.75rem }
}

/* The timeline covers the foot of the window, so a control that gets the focus has to clear it.
   This is more than any --timeline in app.css that goes with these layouts. */
@variant one-column, phone {
  .menu :is(input, summary, button) { scroll-margin-bottom: 10rem }
}

/* Here a try can make the page too long for the window, and a new scrollbar would move the pictures. */
@variant laptop {
  :root:has(.special) { scrollbar-gutter: stable; background: var(--abyss) }
}

@variant desktop {
  :root { font-size: 120% }
}
