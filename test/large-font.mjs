#!/usr/bin/env node
// Measures the page with the browser's default font raised.
import { check } from "./lib/browser.mjs"

async function measureQueue() {
  const timeline = () => one(".timeline").offsetHeight
  const atTouchdown = timeline()
  await goTo(78)
  const growth = timeline() - atTouchdown
  await goTo(15)
  const words = all(".queue :is(.name, .doing)").map(element => ({
    text: element.textContent,
    size: parseFloat(getComputedStyle(element).fontSize),
    box: element.getBoundingClientRect().toJSON(),
  }))
  return { growth, words, frame: one(".queue").getBoundingClientRect().toJSON() }
}

async function playShowsRace() {
  await press(".play")
  await new Promise(requestAnimationFrame)
  const [race, timeline] = all(".race, .timeline").map(panel => panel.getBoundingClientRect())
  return 0 <= race.top && race.bottom <= timeline.top && timeline.bottom <= innerHeight
}

await check(async (open, report) => {
  for (const [width, height] of [[1280, 720], [1366, 650], [820, 1100]]) {
    let usual
    for (const font of [16, 20, 24]) {
      const page = await open({ width, height, font })
      const { growth, words, frame } = await page.run(measureQueue)
      await page.close()
      const fault = text => report(`${width} by ${height}, font ${font}: ${text}`)
      if (growth != 0) fault(`the timeline grew by ${growth}`)
      if (words[1].text != "8,062 kg a year" || words[3].text != "765 kg a year") fault("the speeds are wrong")
      for (const [i, { text, size, box }] of words.entries()) {
        if (usual && size <= usual[i].size) fault(`"${text}" hasn't grown`)
        if (box.left < frame.left || box.right > frame.right || box.bottom > frame.bottom) fault(`"${text}" is cut off`)
        if (i >= 2 && box.left <= words[i - 2].box.right) fault(`"${text}" runs into "${words[i - 2].text}"`)
      }

      usual ??= words
    }
  }

  for (const [width, height] of [[390, 700], [640, 360], [844, 390], [932, 430]]) {
    for (const font of [20, 24]) {
      const page = await open({ width, height, font, touch: true })
      if (!await page.run(playShowsRace)) report(`${width} by ${height}, font ${font}: Play hides the race`)
      await page.close()
    }
  }
})
