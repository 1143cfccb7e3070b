#!/usr/bin/env node
// In a special, an untried whale shows nothing of its future, not even by a class or a color.
import { check } from "./lib/browser.mjs"

// Each oxygen, and the verdict that its whale would get.
const endings = [
  [20, "Your bacterial mats win!"],
  [24, "Dead heat: hagfish and mats"],
  [30, "Hagfish win"],
  [60, "Bone-boring worms win"],
]

// Runs in the page. Gives all the markup of the panels that could tell, and how each part is painted.
function readPanels() {
  const paint = element => [null, "::before", "::after"].map(part => {
    const { color, background, borderColor, fill, stroke, opacity } = getComputedStyle(element, part)
    return [color, background, borderColor, fill, stroke, opacity]
  })

  return [".timeline", ".race", ".commentary", ".verdict"].map(panel =>
    JSON.stringify([one(panel).outerHTML, all(`${panel}, ${panel} *`).map(paint)]))
}

await check(async (open, report) => {
  const page = await open({ width: 1280, height: 800 })
  const textOf = selector => page.run(selector => one(selector).textContent, selector)
  await page.run(async () => { await press(".sign"); await press(`.dish[aria-label="Hold Your Breath"]`) })

  let first
  for (const [oxygen] of endings) {
    await page.run(oxygen => rig({ oxygen }), oxygen)
    const panels = await page.run(readPanels)
    first ??= panels
    if (panels.some((panel, i) => panel != first[i])) report(`the whale at ${oxygen}% oxygen can be told from the first`)
    if (await textOf(".bill") != `Bill ${90 - oxygen} Par 67 Tries left 5`) report(`the bill at ${oxygen}% oxygen is wrong`)
  }

  // They did have different endings to hide, and every one of those panels shows them.
  for (const [oxygen, verdict] of endings) {
    await page.run(async oxygen => { await rig({ oxygen }); await goTo(fiftyYears) }, oxygen)
    if (await textOf(".headline") != verdict) report(`at ${oxygen}% oxygen, the verdict isn't "${verdict}"`)
    if ((await page.run(readPanels)).some((panel, i) => panel == first[i])) report(`a panel ignored the try at ${oxygen}% oxygen`)
  }

  await page.close()
})
