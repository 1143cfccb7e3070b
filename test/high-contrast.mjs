#!/usr/bin/env node
// Reads the page's pixels with forced colors, dark and light.
import { check } from "./lib/browser.mjs"
import { countChanges, countInk, photograph } from "./lib/pixels.mjs"

const colors = { hagfish: "199,160,255", bristles: "255,213,65", borers: "255,107,94", mats: "95,230,174" }

// How much of each slider's length has a rail that stands out from the page.
function railShares() {
  return all(".slider input").map(input => {
    const { left, right, y, height } = input.getBoundingClientRect()
    let seen = 0
    for (let x = left; x < right; x++) {
      const across = colorsIn("now", { left: x, right: x + 1, top: y + 6, bottom: y + height - 6 })
      if (across.some(color => contrast(color, colorAt("now", 1, 1)) >= 3)) seen++
    }

    return seen / (right - left)
  })
}

function pennantColors() {
  return all(".pennant").map(pennant => {
    const { x, y } = pennant.getBoundingClientRect()
    return colorAt("now", x + 12, y + 11).join()
  })
}

await check(async (open, report) => {
  for (const scheme of ["dark", "light"]) {
    const expect = (holds, fault) => holds || report(`${scheme}: ${fault}`)
    const page = await open({ width: 1366, height: 768, scheme })
    await page.run(async () => { await goTo(260); await rig({ oxygen: 60 }) })
    await photograph(page, "before")
    await page.run(() => press(".team-bristles input"))
    await photograph(page, "now")
    for (const mark of [".choice.team-bristles", ".queue .team-bristles .name", ".race .team-bristles .name"]) {
      const [changed] = await countChanges(page, mark, "before", "now")
      expect(changed >= 300, `backing the bristles changed ${changed} pixels of ${mark}`)
    }

    expect((await page.run(railShares)).every(share => share > 0.9), "a slider has no rail")
    const outlines = await countInk(page, ".outline", ".outline { visibility: hidden }")
    expect(outlines.length == 4 && outlines.every(ink => ink >= 200), `the outlines have ${outlines} plain pixels`)

    await page.run(() => rig({ oxygen: 90 }))
    await photograph(page, "now")
    const flown = await page.run(pennantColors)
    expect(flown.join(" ") == `${colors.bristles} ${colors.borers}`, `the pennants are ${flown.join(" and ")}`)
    await page.close()
  }
})
