#!/usr/bin/env node
// Does what test/large-font.mjs does, with every font from 16 to 24 pixels, just past each
// breakpoint that the font has. It takes about a quarter of an hour.
//
//     stet build && SITE=site/tmp/site slow/large-font-sweep.mjs
import { check } from "../test/lib/browser.mjs"
import { readEveryWord } from "../test/lib/words.mjs"

await check(async (open, report) => {
  for (let font = 17; font <= 24; font++) {
    const widths = [820, 1061, 1201, 1600, ...[45, 60, 66.25, 75, 90].map(ems => Math.floor(ems * font) + 1)]
    const windows = [...new Set(widths)]
      .filter(width => width >= 820)
      .flatMap(width => [360, 501, 771, 900].flatMap(height => [[width, height, "mouse"], [width, height, "touch"]]))
    await readEveryWord(open, report, windows, [font - 1, font])
  }
})
