// Reads the page as a person does, by where things are drawn. chromium.py adds this to each page.

const all = (selector, root = document) =>
  [...root.querySelectorAll(selector)].filter(element => element.checkVisibility())

const spans = (outer, inner) => outer.left - 0.5 <= inner.left && inner.right <= outer.right + 0.5

const overlap = (a, b) =>
  Math.min(a.right, b.right) - Math.max(a.left, b.left) > 0.5 &&
  Math.min(a.bottom, b.bottom) - Math.max(a.top, b.top) > 0.5

// Each word that shows, apart from a name that may be shortened. Its box leaves out the font's blank
// space above and below the letters.
function words() {
  const found = []
  const nodes = document.createTreeWalker(document.body, NodeFilter.SHOW_TEXT)
  for (let node; node = nodes.nextNode();) {
    const element = node.parentElement
    if (!element.checkVisibility() || element.closest(".sr-only, .who bdi, .yard .name")) continue
    for (const word of node.data.matchAll(/[^\s-]+/g)) {
      const range = new Range()
      range.setStart(node, word.index)
      range.setEnd(node, word.index + word[0].length)
      const { x, y, width, height } = range.getBoundingClientRect()
      const box = new DOMRect(x, y + height * 0.15, width, height * 0.7)
      found.push({ name: word[0], element, box, isBroken: range.getClientRects().length > 1 })
    }
  }
  return found
}

const shapes = () => all(".mark, .bar, .thing, .who svg, .bubble, .dig, .choice, .thing-card, .notebook").map(element =>
  ({ name: `.${element.classList[0]}`, element, box: element.getBoundingClientRect(), isShape: true }))

function isCutOff({ element, box }) {
  for (let frame = element; frame; frame = frame.parentElement) {
    const clips = frame == document.documentElement || getComputedStyle(frame).overflowX != "visible"
    if (clips && !spans(frame.getBoundingClientRect(), box)) return true
  }
  return false
}

// What's wrong with the words and shapes inside the matches, in a sentence each.
function outOfSight(selector) {
  scrollTo(0, 0)
  const faults = all(selector).length ? [] : ["it isn't there"]
  for (const frame of all("html, dialog, .data-table")) {
    if (frame.scrollWidth > frame.clientWidth) faults.push(`${frame.className || frame.localName} scrolls sideways`)
  }

  const top = all("dialog")[0] ?? document.body
  const pieces = [...words(), ...shapes()].filter(piece => top.contains(piece.element))
  const holds = (outer, inner) => outer.isShape && outer.element.contains(inner.element)
  for (const piece of pieces.filter(piece => piece.element.closest(selector))) {
    if (piece.isBroken) faults.push(`${piece.name} is broken in two`)
    if (isCutOff(piece)) faults.push(`${piece.name} is cut off`)
    for (const other of pieces) {
      if (overlap(piece.box, other.box) && other != piece && !holds(other, piece) && !holds(piece, other)) {
        faults.push(`${piece.name} overlaps ${other.name}`)
      }
    }
  }
  return faults
}

// The text of each cell that's drawn in this heading's column and stays in it, from the top down.
function cellsUnder(heading) {
  const column = all(`th[aria-label="${heading}"]`)[0]?.getBoundingClientRect()
  const isUnder = cell => {
    const box = cell.getBoundingClientRect()
    return spans(column, box) && spans(box, column) && cell.scrollWidth <= cell.clientWidth
  }
  return column ? all("td").filter(isUnder).map(cell => cell.innerText.trim().replace(/\s+/g, " ")) : null
}

const textSize = selector => parseFloat(getComputedStyle(all(selector)[0]).fontSize)

// The length of each of the chart's bars, and how far along them the dashed line is, whichever way
// they run. A price or a count is a stray unless it's in line with its own bar.
function readChart() {
  const boxes = selector => all(`.ladder ${selector}`).map(element => element.getBoundingClientRect())
  const bars = boxes(".bar"), [line] = boxes(".joy-line")
  const isUpright = line.width > line.height
  const isInLine = (label, bar) => isUpright
    ? Math.abs(label.left + label.right - bar.left - bar.right) < 4
    : Math.abs(label.top + label.bottom - bar.top - bar.bottom) < 4
  const straysOf = selector => boxes(selector).filter((label, i) => !isInLine(label, bars[i])).length
  return {
    bars: bars.map(bar => isUpright ? bar.height : bar.width),
    line: isUpright ? bars[0].bottom - line.bottom : line.left - bars[0].left,
    strays: straysOf(".price") + straysOf(".survivors"),
  }
}

// How much of the screen is left below something that sticks to its top, at the foot of the page.
function roomBelow(selector) {
  scrollTo(0, document.body.offsetHeight)
  return innerHeight - all(selector)[0].getBoundingClientRect().bottom
}

// Holds all of the animations at a few points along their way, and leaves them at their end.
// Returns the most by which the page was too wide.
function widestSpill() {
  const page = document.documentElement
  const animations = document.getAnimations()
  let spill = 0
  for (const share of [0, 0.3, 0.6, 1]) {
    for (const animation of animations) {
      const { delay, duration } = animation.effect.getComputedTiming()
      animation.currentTime = delay + share * duration
    }
    spill = Math.max(spill, page.scrollWidth - page.clientWidth)
  }
  return spill
}

let picture

async function keepPicture(base64) {
  const image = await createImageBitmap(new Blob([Uint8Array.from(atob(base64), letter => letter.charCodeAt(0))]))
  picture = new OffscreenCanvas(image.width, image.height).getContext("2d", { willReadFrequently: true })
  picture.drawImage(image, 0, 0)
}

// The luminance of each pixel in a box, as WCAG defines it. So two things never differ by hue alone.
function shadesIn({ x, y, width, height }) {
  const { data } = picture.getImageData(...[x, y, width, height].map(Math.round))
  const linear = i => data[i] <= 10 ? data[i] / 3295 : ((data[i] / 255 + 0.055) / 1.055) ** 2.4
  return Array.from({ length: data.length / 4 }, (_, pixel) =>
    0.2126 * linear(4 * pixel) + 0.7152 * linear(4 * pixel + 1) + 0.0722 * linear(4 * pixel + 2))
}

const shadesOf = element => shadesIn(element.getBoundingClientRect())
const contrast = (a, b) => (Math.max(a, b) + 0.05) / (Math.min(a, b) + 0.05)
const share = (items, test) => items.filter(test).length / items.length

// How much of each match stands out from the page, from 0 to 1.
function inkIn(selector) {
  const [page] = shadesIn(new DOMRect(1, 1, 1, 1))
  return all(selector).map(element => share(shadesOf(element), shade => contrast(shade, page) >= 3))
}

// Reads each mark by the legend. One that looks like several of its entries gets all their names.
function readMarks(selector) {
  const legend = all(".legend li").map(entry => [entry.innerText, shadesOf(entry.firstElementChild)])
  return all(`${selector} .mark`).map(shadesOf).map(mark => legend
    .filter(([, sample]) => share(mark, (shade, i) => contrast(shade, sample[i]) >= 3) < 0.2)
    .map(([label]) => label)
    .join(" or "))
}

// The words inside the matches that don't stand out from what's behind them by 4.5 to 1.
function faintWords(selector) {
  return words()
    .filter(({ name, element }) => element.closest(selector) && /\w\w/.test(name))
    .filter(({ box }) => contrast(Math.min(...shadesIn(box)), Math.max(...shadesIn(box))) < 4.5)
    .map(word => word.name)
}

// Whatever says something by its background alone, which is what forced colors take away.
// In the page's own colors, this notes them, each with its kind and its color.
let patches
function notePatches() {
  patches = all("main :empty, header :empty")
    .filter(element => element instanceof HTMLElement && !element.closest(".scenery"))
    .map(element => ({ element, box: element.getBoundingClientRect(), color: getComputedStyle(element).backgroundColor }))
    .filter(({ box, color }) => box.width >= 2 && box.height >= 2 && color != "rgba(0, 0, 0, 0)")
  return patches.length
}

// Each patch has to be drawn from top to bottom. Two in one part of the page that had different
// colors need different amounts of ink, unless one is too small to have an inside. The marks differ
// by their shapes, so they're left to readMarks.
function lostPatches() {
  const [page] = shadesIn(new DOMRect(1, 1, 1, 1))
  const inkOf = box => share(shadesIn(box), shade => contrast(shade, page) >= 3)
  const drawn = patches.map(({ element, color }) => {
    const box = element.getBoundingClientRect()
    const part = element.closest("aside, figure, header, .standings")
    const ends = [box.top, box.bottom - 2].map(y => inkOf(new DOMRect(box.x, y, box.width, 2)))
    const name = `${part?.classList[0]} ${element.className}`
    return { name, part, color, box, ink: inkOf(box), isWhole: !ends.includes(0) }
  })

  const large = drawn.filter(({ box, name }) => Math.min(box.width, box.height) >= 7 && !name.includes(" mark "))
  const isAlike = (a, b) => a.part == b.part && a.color < b.color && Math.abs(a.ink - b.ink) < 0.08
  return [...new Set([
    ...drawn.filter(patch => !patch.isWhole).map(patch => `${patch.name} has gone`),
    ...large.flatMap(a => large.filter(b => isAlike(a, b)).map(b => `${a.name} looks like ${b.name}`)),
  ])]
}
