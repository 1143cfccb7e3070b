#!/usr/bin/env node
// With a larger default font, Play still shows the race and the timeline on a phone. At the usual
// font, that's left to site/src/play_scrolling.tests.
import { check } from "./lib/browser.mjs"

// Runs in the page.
async function playShowsRace() {
  await press(".play")
  await new Promise(requestAnimationFrame)
  const [race, timeline] = all(".race, .timeline").map(panel => panel.getBoundingClientRect())
  return 0 <= race.top && race.bottom <= timeline.top && timeline.bottom <= innerHeight
}

await check(async (open, report) => {
  for (const [width, height] of [[390, 700], [640, 360], [844, 390], [932, 430]]) {
    for (const font of [20, 24]) {
      const page = await open({ width, height, font, touch: true })
      if (!await page.run(playShowsRace)) report(`${width} by ${height}, font ${font}: Play hides the race`)
      await page.close()
    }
  }
})
