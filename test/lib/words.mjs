// Finds whatever makes the page's words hard to read, through a meal, a special and its menu.

// Runs in the page. Gives the faults, and the size of each kind of word.
async function tour() {
  const faults = new Set(), sizes = {}
  const overlap = (a, b) => a.left < b.right && b.left < a.right && a.top < b.bottom && b.top < a.bottom
  const holds = (outer, inner) =>
    outer.left - 0.5 <= inner.left && inner.right <= outer.right + 0.5
    && outer.top - 0.5 <= inner.top && inner.bottom <= outer.bottom + 0.5
  const path = element => element.localName == "main" ? "" : `${path(element.parentElement)} ${element.localName}.${element.classList[0] ?? ""}`

  // Each line of each text, about as tall as its letters. Words in a drawing are part of the drawing.
  function linesIn(root) {
    const lines = [], walker = document.createTreeWalker(root, NodeFilter.SHOW_TEXT), range = new Range()
    while (walker.nextNode()) {
      const text = walker.currentNode.data.trim(), element = walker.currentNode.parentElement
      if (!text || element.closest("svg") || !element.checkVisibility()) continue
      const size = parseFloat(getComputedStyle(element).fontSize)
      sizes[path(element)] = size
      range.selectNode(walker.currentNode)
      for (const { left, right, y, height } of range.getClientRects()) {
        const middle = y + height / 2
        lines.push({ text, element, left: left + 0.1, right: right - 0.1, top: middle - 0.4 * size, bottom: middle + 0.45 * size })
      }
    }

    return lines
  }

  // A word has to stay inside whatever would cut it off, and on whatever is painted behind it.
  function framesOf(element) {
    const frames = [{ left: 0, right: document.documentElement.clientWidth, top: -Infinity, bottom: Infinity }]
    for (; element != document.body; element = element.parentElement) {
      const { display, overflow, backgroundColor, backgroundImage } = getComputedStyle(element)
      const isFrame = overflow != "visible" || backgroundColor != "rgba(0, 0, 0, 0)" || backgroundImage != "none"
      if (!isFrame || display == "contents") continue
      const { left, right, top, bottom } = element.getBoundingClientRect()
      frames.push({ left, right, top, bottom: overflow == "auto" ? top + element.scrollHeight : bottom })
      if (element.localName == "dialog") break
    }

    return frames
  }

  function read(root = one("main")) {
    // At the foot of the page, the timeline covers nothing.
    scrollTo(0, document.documentElement.scrollHeight)
    const lines = linesIn(root)
    for (const [i, line] of lines.entries()) {
      if (!framesOf(line.element).every(frame => holds(frame, line))) faults.add(`"${line.text}" is cut off`)
      for (const other of lines.slice(0, i)) {
        if (overlap(line, other)) faults.add(`"${line.text}" runs into "${other.text}"`)
      }
    }

    for (const cover of all(".banner, .receipt, .trophy, .padlock, .pennant").filter(it => root.contains(it))) {
      const box = cover.getBoundingClientRect()
      const covered = lines.find(line => overlap(line, box) && !cover.contains(line.element))
      if (covered) faults.add(`"${covered.text}" is under the ${cover.classList[0]}`)
    }
  }

  function places() {
    scrollTo(0, 0)
    const boxes = all(".panel:not(.timeline), .slider").map(panel => panel.getBoundingClientRect())
    return JSON.stringify([boxes, one(".timeline").offsetHeight])
  }

  async function play(meals) {
    const start = places()
    for (const [[size, oil, oxygen], ...ticks] of meals) {
      await rig({ size, oil, oxygen })
      for (const tick of ticks) {
        await goTo(tick)
        if (places() != start) faults.add(`a panel has moved by ${one(".clock").textContent}`)
        read()
      }
    }
  }

  // These have the longest speeds, times, remarks and verdicts.
  await press("summary")
  read()
  await play([
    [[60, 50, 90], 15, 78, fiftyYears], [[150, 10, 100], 0, 70, fiftyYears - 1], [[150, 10, 7], 19],
    [[46, 57, 26], 328, fiftyYears], [[14, 61, 26], 268], [[18, 37, 8], 268], [[60, 50, 24], fiftyYears],
    [[135, 47, 48], fiftyYears],
  ])
  await press(".team-borers input")
  read()

  await press(".sign")
  await press(`.dish[aria-label="All You Can Eat"]`)
  await rig({ oil: 11 })
  read()
  await play([[10, 100], [80, 5], [10, 5], [25, 15], [34, 17]].map(([oil, oxygen]) => [[150, oil, oxygen], fiftyYears]))
  await press(".sign")
  read(one(".board"))
  return { faults: [...faults], sizes }
}

// Tries each window with each font. The fonts are in rising order, and every word has to rise with them.
// A touch screen has larger type, and any other has a scrollbar that takes room.
export async function readEveryWord(open, report, windows, fonts) {
  for (const [width, height, pointer] of windows) {
    const tours = await Promise.all(fonts.map(async font => {
      const page = await open({ width, height, font, touch: pointer == "touch" })
      const found = await page.run(tour)
      await page.close()
      return found
    }))

    for (const [i, { faults, sizes }] of tours.entries()) {
      const stunted = Object.keys(sizes).filter(word => sizes[word] <= tours[i - 1]?.sizes[word])
      for (const fault of [...faults, ...stunted.map(word => `${word} hasn't grown`)]) {
        report(`${width} by ${height}, ${pointer}, font ${fonts[i]}: ${fault}`)
      }
    }
  }
}
