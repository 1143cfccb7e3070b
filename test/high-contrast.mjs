#!/usr/bin/env node
// With forced colors, dark or light, every word stands out, so does every mark that means
// something, and so does whichever team is backed.
import { check } from "./lib/browser.mjs"
import { countChanges, countInk, photograph } from "./lib/pixels.mjs"

const teamColors = { hagfish: "199,160,255", bristles: "255,213,65", borers: "255,107,94", mats: "95,230,174" }
const hidden = "visibility: hidden"

// Each mark, the fewest pixels of it that have to stand out, and what takes it away.
const marks = [
  [".outline", 60, hidden],
  [".target", 60, hidden],
  [".lane:has(.plate) .column > svg", 60, hidden, " .plate"],
  [".lane:has(.leading)", 60, hidden, " .leading::before"],
  [".pennant", 30, hidden],
  [".ring", 20, hidden],
  [".slider input", 400, hidden],
  [".timeline input", 60, hidden],
  [".bands", 1500, hidden],
  [".sum i", 20, hidden],
  [".larder li", 20, hidden, "::before"],
  [".whale:has(.landing path)", 200, hidden, " .landing"],
  [".trophy", 40, hidden],
  [".padlock", 40, hidden],
  [`.try[aria-current="true"]`, 200, "forced-color-adjust: auto !important; background: none !important"],
]

// Runs in the page. Gives each text that has no contrast of 4.5 within its own box.
function faintWords(root) {
  const faint = [], walker = document.createTreeWalker(one(root), NodeFilter.SHOW_TEXT), range = new Range()
  while (walker.nextNode()) {
    const { data, parentElement } = walker.currentNode
    if (!/\w/.test(data) || parentElement.closest("svg") || !parentElement.checkVisibility()) continue
    range.selectNode(walker.currentNode)
    const colors = colorsIn("now", range.getBoundingClientRect())
    const darkest = colors.reduce((a, b) => contrast(a, [0, 0, 0]) < contrast(b, [0, 0, 0]) ? a : b)
    if (!colors.some(color => contrast(color, darkest) >= 4.5)) faint.push(data)
  }

  return faint
}

// Runs in the page. Gives how much of each slider's length has a rail that stands out from the page.
function railShares() {
  return all(".slider input").map(input => {
    const { left, right, y, height } = input.getBoundingClientRect()
    let seen = 0
    for (let x = left; x < right; x++) {
      const across = colorsIn("now", { left: x, right: x + 1, top: y + 6, bottom: y + height - 6 })
      if (across.some(color => contrast(color, colorAt("now", 1, 1)) >= 3)) seen++
    }

    return seen / (right - left)
  })
}

// Runs in the page. Gives the color in the middle of each pennant.
function pennantColors() {
  return all(".pennant").map(pennant => {
    const { x, y } = pennant.getBoundingClientRect()
    return colorAt("now", x + 12, y + 11).join()
  })
}

// Each goes on from the one before.
const scenes = {
  "an outline to beat": async () => { await goTo(117); await rig({ oxygen: 60 }) },
  "a win": async () => { await rig({ oxygen: 15 }); await goTo(fiftyYears) },
  "an untried whale": async () => { await press(".sign"); await press(".dish"); await rig({ oxygen: 20 }) },
  "a medal": () => goTo(fiftyYears),
  "a second try": async () => { await rig({ oxygen: 30 }); await goTo(fiftyYears) },
}

async function checkBacking(page, report) {
  for (const team of Object.keys(teamColors)) {
    await photograph(page, "before")
    await page.run(team => press(`.team-${team} input`), team)
    await photograph(page, "now")
    for (const mark of [`.choice.team-${team}`, `.queue .team-${team} .name`, `.race .team-${team} .name`]) {
      const [changed] = await countChanges(page, mark, "before", "now")
      if (changed < 300) report(`backing the ${team} changes ${changed} pixels of ${mark}`)
    }
  }
}

async function checkEveryWordAndMark(page, report) {
  const unmet = new Set(marks)
  for (const [scene, arrange] of Object.entries(scenes)) {
    await page.run(arrange)
    await photograph(page, "now")
    for (const word of await page.run(faintWords, "main")) report(`${scene}: "${word}" is faint`)
    for (const mark of marks) {
      const [selector, least, removal, part = ""] = mark
      if (await page.run(selector => all(selector).every(it => it.getBoundingClientRect().height < 5), selector)) continue
      unmet.delete(mark)
      const inks = await countInk(page, selector, `${selector}${part} { ${removal} }`)
      if (inks.some(ink => ink < least)) report(`${scene}: ${selector}${part} has ${inks} plain pixels`)
    }
  }

  await page.run(() => press(".sign"))
  await photograph(page, "now")
  for (const word of await page.run(faintWords, ".board")) report(`the menu: "${word}" is faint`)
  for (const [selector] of unmet) report(`no scene has ${selector}`)
}

// Some ink isn't enough for these. A rail has to run its whole length, a tall outline has to show all
// round, and a pennant has to keep its team's color.
async function checkRailsOutlinesAndPennants(page, report) {
  await photograph(page, "now")
  if (!(await page.run(railShares)).every(share => share > 0.9)) report("a slider has no rail")
  const outlines = await countInk(page, ".outline", `.outline { ${hidden} }`)
  if (outlines.length != 4 || outlines.some(ink => ink < 200)) report(`the outlines have ${outlines} plain pixels`)

  await page.run(() => rig({ oxygen: 90 }))
  await photograph(page, "now")
  const flown = await page.run(pennantColors)
  if (flown.join(" ") != `${teamColors.bristles} ${teamColors.borers}`) report(`the pennants are ${flown.join(" and ")}`)
}

await check((open, report) => Promise.all(["dark", "light"].map(async scheme => {
  const reportHere = fault => report(`${scheme}: ${fault}`)

  // This window is tall enough to have a special's tries in the picture.
  const tall = await open({ width: 1366, height: 900, scheme })
  await checkBacking(tall, reportHere)
  await checkEveryWordAndMark(tall, reportHere)
  await tall.close()

  // This one is at 23 years, when every team has a stack and an outline.
  const short = await open({ width: 1366, height: 768, scheme })
  await short.run(async () => { await goTo(260); await rig({ oxygen: 60 }) })
  await checkBacking(short, reportHere)
  await checkRailsOutlinesAndPennants(short, reportHere)
  await short.close()
})))
