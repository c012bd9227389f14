// Measures the page by the boxes in which things are drawn. chromium.py adds this to each page.

const all = (selector, root = document) =>
  [...root.querySelectorAll(selector)].filter(element => element.checkVisibility())

const spans = (outer, inner) => outer.left - 0.5 <= inner.left && inner.right <= outer.right + 0.5

const overlap = (a, b) =>
  Math.min(a.right, b.right) - Math.max(a.left, b.left) > 0.5 &&
  Math.min(a.bottom, b.bottom) - Math.max(a.top, b.top) > 0.5

// Each word that shows, apart from a name that may be shortened. Its box leaves out the font's blank
// space above and below the letters.
function words() {
  const found = []
  const nodes = document.createTreeWalker(document.body, NodeFilter.SHOW_TEXT)
  for (let node; node = nodes.nextNode();) {
    const element = node.parentElement
    if (!element.checkVisibility() || element.closest(".sr-only, .who bdi, .yard .name")) continue
    for (const word of node.data.matchAll(/[^\s-]+/g)) {
      const range = new Range()
      range.setStart(node, word.index)
      range.setEnd(node, word.index + word[0].length)
      const { x, y, width, height } = range.getBoundingClientRect()
      const box = new DOMRect(x, y + height * 0.15, width, height * 0.7)
      found.push({ name: word[0], element, box, isBroken: range.getClientRects().length > 1 })
    }
  }
  return found
}

const shapes = () => all(".mark, .bar, .thing, .who svg, .bubble, .dig, .choice, .thing-card, .notebook").map(element =>
  ({ name: `.${element.classList[0]}`, element, box: element.getBoundingClientRect(), isShape: true }))

function isCutOff({ element, box }) {
  for (let frame = element; frame; frame = frame.parentElement) {
    const clips = frame == document.documentElement || getComputedStyle(frame).overflowX != "visible"
    if (clips && !spans(frame.getBoundingClientRect(), box)) return true
  }
  return false
}

// What's wrong with the words and shapes inside the matches, in a sentence each.
function outOfSight(selector) {
  scrollTo(0, 0)
  const faults = all(selector).length ? [] : ["it isn't there"]
  for (const frame of all("html, dialog, .data-table")) {
    if (frame.scrollWidth > frame.clientWidth) faults.push(`${frame.className || frame.localName} scrolls sideways`)
  }

  const top = all("dialog")[0] ?? document.body
  const pieces = [...words(), ...shapes()].filter(piece => top.contains(piece.element))
  const holds = (outer, inner) => outer.isShape && outer.element.contains(inner.element)
  for (const piece of pieces.filter(piece => piece.element.closest(selector))) {
    if (piece.isBroken) faults.push(`${piece.name} is broken in two`)
    if (isCutOff(piece)) faults.push(`${piece.name} is cut off`)
    for (const other of pieces) {
      if (overlap(piece.box, other.box) && other != piece && !holds(other, piece) && !holds(piece, other)) {
        faults.push(`${piece.name} overlaps ${other.name}`)
      }
    }
  }
  return faults
}

// The text of each cell that's drawn in this heading's column and stays in it, from the top down.
function cellsUnder(heading) {
  const column = all(`th[aria-label="${heading}"]`)[0]?.getBoundingClientRect()
  const isUnder = cell => {
    const box = cell.getBoundingClientRect()
    return spans(column, box) && spans(box, column) && cell.scrollWidth <= cell.clientWidth
  }
  return column ? all("td").filter(isUnder).map(cell => cell.innerText.trim().replace(/\s+/g, " ")) : null
}

const textSize = selector => parseFloat(getComputedStyle(all(selector)[0]).fontSize)

// The length of each of the chart's bars, and how far along them the dashed line is, whichever way
// they run. A price or a count is a stray unless it's in line with its own bar.
function readChart() {
  const boxes = selector => all(`.price-chart ${selector}`).map(element => element.getBoundingClientRect())
  const bars = boxes(".bar"), [line] = boxes(".joy-line")
  const isUpright = line.width > line.height
  const isInLine = (label, bar) => isUpright
    ? Math.abs(label.left + label.right - bar.left - bar.right) < 4
    : Math.abs(label.top + label.bottom - bar.top - bar.bottom) < 4
  const straysOf = selector => boxes(selector).filter((label, i) => !isInLine(label, bars[i])).length
  return {
    bars: bars.map(bar => isUpright ? bar.height : bar.width),
    line: isUpright ? bars[0].bottom - line.bottom : line.left - bars[0].left,
    strays: straysOf(".price") + straysOf(".survivors"),
  }
}

// How much of the screen is left below something that sticks to its top, at the foot of the page.
function roomBelow(selector) {
  scrollTo(0, document.body.offsetHeight)
  return innerHeight - all(selector)[0].getBoundingClientRect().bottom
}

// Holds all of the animations at a few points along their way, and leaves them at their end.
// Returns the most by which the page was too wide.
function widestSpill() {
  const page = document.documentElement
  const animations = document.getAnimations()
  let spill = 0
  for (const share of [0, 0.3, 0.6, 1]) {
    for (const animation of animations) {
      const { delay, duration } = animation.effect.getComputedTiming()
      animation.currentTime = delay + share * duration
    }
    spill = Math.max(spill, page.scrollWidth - page.clientWidth)
  }
  return spill
}
