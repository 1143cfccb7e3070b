// Looks at what the page really paints, since forced colors override its styles.

// These run in the page, as globals. A color is [red, green, blue].
function addHelpers() {
  const light = color => {
    const [red, green, blue] = color.map(part => part <= 10 ? part / 3294.6 : ((part / 255 + 0.055) / 1.055) ** 2.4)
    return 0.2126 * red + 0.7152 * green + 0.0722 * blue + 0.05
  }

  // WCAG's ratio, which should be at least 3 for a mark and 4.5 for words.
  window.contrast = (a, b) => Math.max(light(a), light(b)) / Math.min(light(a), light(b))
  window.pictures ??= {}
  window.colorAt = (name, x, y) => {
    const at = 4 * (Math.floor(y) * pictures[name].width + Math.floor(x))
    return [...pictures[name].data.subarray(at, at + 3)]
  }
  window.colorsIn = (name, { left, top, right, bottom }) => {
    const colors = []
    for (let y = top; y < bottom; y++) for (let x = left; x < right; x++) colors.push(colorAt(name, x, y))
    return colors
  }
}

// Takes a picture of the window, which the page's helpers then know by its name.
export async function photograph(page, name) {
  const { data } = await page.send("Page.captureScreenshot")
  await page.run(addHelpers)
  await page.run(async (name, data) => {
    const bitmap = await createImageBitmap(new Blob([Uint8Array.from(atob(data), letter => letter.charCodeAt(0))]))
    const pen = new OffscreenCanvas(bitmap.width, bitmap.height).getContext("2d")
    pen.drawImage(bitmap, 0, 0)
    pictures[name] = pen.getImageData(0, 0, bitmap.width, bitmap.height)
  }, name, data)
}

// For each match, how many pixels in or near it plainly differ between two pictures.
export function countChanges(page, selector, before, after) {
  return page.run((selector, before, after) => all(selector).map(element => {
    const { left, top, right, bottom } = element.getBoundingClientRect()
    const near = { left: left - 2, top: top - 2, right: right + 2, bottom: bottom + 2 }
    const others = colorsIn(after, near)
    return colorsIn(before, near).filter((color, i) => contrast(color, others[i]) >= 3).length
  }), selector, before, after)
}

// The same, between the page as it is and as it would be with a style rule that takes a mark away.
export async function countInk(page, selector, rule) {
  await photograph(page, "with")
  await page.run(rule => {
    document.adoptedStyleSheets = [new CSSStyleSheet()]
    document.adoptedStyleSheets[0].replaceSync(rule)
  }, rule)
  await photograph(page, "without")
  await page.run(() => { document.adoptedStyleSheets = [] })
  return countChanges(page, selector, "with", "without")
}
