#!/usr/bin/env node
// With a default font of 16 to 24 pixels, in a window at least 820 wide, no word overlaps another or
// is cut off, every word grows with the font, and the clock moves no panel.
import { check } from "./lib/browser.mjs"
import { readEveryWord } from "./lib/words.mjs"

// Most of these are just past a breakpoint for one of the fonts. slow/ tries many more.
const windows = [
  [820, 1100, "mouse"], [844, 390, "touch"], [901, 360, "mouse"], [901, 501, "mouse"], [1081, 700, "touch"],
  [1201, 771, "mouse"], [1201, 700, "touch"], [1326, 650, "mouse"], [1600, 900, "mouse"],
]

await check((open, report) => readEveryWord(open, report, windows, [16, 20, 24]))
