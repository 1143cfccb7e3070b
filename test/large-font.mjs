#!/usr/bin/env node
// With a default font of 16 to 24 pixels, in a window at least 820 wide, no word overlaps another or
// is cut off, every word grows with the font, and the clock moves no panel.
import { check } from "./lib/browser.mjs"
import { readEveryWord } from "./lib/words.mjs"

// Most of these are just past a breakpoint for one of the fonts. slow/ tries many more.
const windows = [
  [820, 1100, "mouse"], [844, 390, "touch"], [901, 360, "mouse"], [901, 501, "mouse"], [1081, 700, "touch"],
  [1201, 771, "mouse"], [1201, 700, "touch"], [1280, 720, "mouse"], [1326, 650, "mouse"], [1366, 650, "mouse"],
  [1600, 900, "mouse"],
]
const fonts = [16, 20, 24]

// The queue has the least room, so there even the boxes round the words have to stay apart.
async function measureQueue(open, report) {
  for (const [width, height] of [[1280, 720], [1366, 650], [820, 1100]]) {
    for (const font of fonts) {
      const page = await open({ width, height, font })
      const [frame, ...words] = await page.run(async () => {
        await goTo(15)
        return all(".queue, .queue :is(.name, .doing)").map(it => ({ text: it.textContent, ...it.getBoundingClientRect().toJSON() }))
      })
      await page.close()

      // Each team has a name and a speed, so a word's neighbor is two before it.
      const fault = text => report(`${width} by ${height}, font ${font}: ${text}`)
      if (words[1].text != "8,062 kg a year" || words[3].text != "765 kg a year") fault("the speeds are wrong")
      for (const [i, { text, left, right, bottom }] of words.entries()) {
        if (left < frame.left || right > frame.right || bottom > frame.bottom) fault(`"${text}" is cut off`)
        if (i >= 2 && left <= words[i - 2].right) fault(`"${text}" runs into "${words[i - 2].text}"`)
      }
    }
  }
}

await check(async (open, report) => {
  await readEveryWord(open, report, windows, fonts)
  await measureQueue(open, report)
})
