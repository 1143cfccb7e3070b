#!/usr/bin/env node
// With forced colors, dark or light, every word stands out, so does every mark that means
// something, and so does whichever team is backed.
import { check } from "./lib/browser.mjs"
import { countChanges, countInk, photograph } from "./lib/pixels.mjs"

const teams = ["hagfish", "bristles", "borers", "mats"]
const hidden = "visibility: hidden"

// Each mark, the fewest pixels of it that have to stand out, and what takes it away.
const marks = [
  [".outline", 60, hidden],
  [".target", 60, hidden],
  [".lane:has(.plate) .column > svg", 60, hidden, " .plate"],
  [".lane:has(.leading)", 60, hidden, " .leading::before"],
  [".pennant", 30, hidden],
  [".ring", 20, hidden],
  [".slider input", 400, hidden],
  [".timeline input", 60, hidden],
  [".bands", 1500, hidden],
  [".sum i", 20, hidden],
  [".larder li", 20, hidden, "::before"],
  [".whale:has(.landing path)", 200, hidden, " .landing"],
  [".trophy", 40, hidden],
  [".padlock", 40, hidden],
  [`.try[aria-current="true"]`, 200, "forced-color-adjust: auto !important; background: none !important"],
]

// Runs in the page. Gives each text that has no contrast of 4.5 within its own box.
function faintWords(root) {
  const faint = [], walker = document.createTreeWalker(one(root), NodeFilter.SHOW_TEXT), range = new Range()
  while (walker.nextNode()) {
    const { data, parentElement } = walker.currentNode
    if (!/\w/.test(data) || parentElement.closest("svg") || !parentElement.checkVisibility()) continue
    range.selectNode(walker.currentNode)
    const colors = colorsIn("now", range.getBoundingClientRect())
    const darkest = colors.reduce((a, b) => contrast(a, [0, 0, 0]) < contrast(b, [0, 0, 0]) ? a : b)
    if (!colors.some(color => contrast(color, darkest) >= 4.5)) faint.push(data)
  }

  return faint
}

// Each goes on from the one before.
const scenes = {
  "an outline to beat": async () => { await goTo(117); await rig({ oxygen: 60 }) },
  "a win": async () => { await rig({ oxygen: 15 }); await goTo(368) },
  "an untried whale": async () => { await press(".sign"); await press(".dish"); await rig({ oxygen: 20 }) },
  "a medal": () => goTo(368),
  "a second try": async () => { await rig({ oxygen: 30 }); await goTo(368) },
}

await check(async (open, report) => {
  await Promise.all(["dark", "light"].map(async scheme => {
    const page = await open({ width: 1366, height: 900, scheme })
    for (const team of teams) {
      await photograph(page, "before")
      await page.run(team => press(`.team-${team} input`), team)
      await photograph(page, "now")
      for (const mark of [`.choice.team-${team}`, `.queue .team-${team} .name`, `.race .team-${team} .name`]) {
        const [changed] = await countChanges(page, mark, "before", "now")
        if (changed < 300) report(`${scheme}: backing the ${team} changes ${changed} pixels of ${mark}`)
      }
    }

    const unmet = new Set(marks)
    for (const [scene, arrange] of Object.entries(scenes)) {
      await page.run(arrange)
      await photograph(page, "now")
      for (const word of await page.run(faintWords, "main")) report(`${scheme}, ${scene}: "${word}" is faint`)
      for (const mark of marks) {
        const [selector, least, removal, part = ""] = mark
        if (await page.run(selector => all(selector).every(it => it.getBoundingClientRect().height < 5), selector)) continue
        unmet.delete(mark)
        const inks = await countInk(page, selector, `${selector}${part} { ${removal} }`)
        if (inks.some(ink => ink < least)) report(`${scheme}, ${scene}: ${selector}${part} has ${inks} plain pixels`)
      }
    }

    await page.run(() => press(".sign"))
    await photograph(page, "now")
    for (const word of await page.run(faintWords, ".board")) report(`${scheme}, the menu: "${word}" is faint`)
    for (const [selector] of unmet) report(`${scheme}: no scene has ${selector}`)
    await page.close()
  }))
})
