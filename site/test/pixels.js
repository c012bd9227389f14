// Reads the page by its pixels. chromium.py adds this to each page, after boxes.js, whose `all` and
// `words` it uses. A `picture` comes from Tab.take_picture, and has to be of the page as it is now.

async function decodePicture(base64) {
  const image = await createImageBitmap(new Blob([Uint8Array.from(atob(base64), letter => letter.charCodeAt(0))]))
  const picture = new OffscreenCanvas(image.width, image.height).getContext("2d", { willReadFrequently: true })
  picture.drawImage(image, 0, 0)
  return picture
}

// The luminance of each pixel in a box, as WCAG defines it. So two things never differ by hue alone.
function shadesIn(picture, { x, y, width, height }) {
  const { data } = picture.getImageData(...[x, y, width, height].map(Math.round))
  const linear = i => data[i] <= 10 ? data[i] / 3295 : ((data[i] / 255 + 0.055) / 1.055) ** 2.4
  return Array.from({ length: data.length / 4 }, (_, pixel) =>
    0.2126 * linear(4 * pixel) + 0.7152 * linear(4 * pixel + 1) + 0.0722 * linear(4 * pixel + 2))
}

const shadesOf = (picture, element) => shadesIn(picture, element.getBoundingClientRect())
const contrast = (a, b) => (Math.max(a, b) + 0.05) / (Math.min(a, b) + 0.05)
const share = (items, test) => items.filter(test).length / items.length

// How much of each match stands out from the page, from 0 to 1.
function inkIn(picture, selector) {
  const [page] = shadesIn(picture, new DOMRect(1, 1, 1, 1))
  return all(selector).map(element => share(shadesOf(picture, element), shade => contrast(shade, page) >= 3))
}

// Reads each mark by the legend. One that looks like several of its entries gets all their names.
function readMarks(picture, selector) {
  const legend = all(".legend li").map(entry => [entry.innerText, shadesOf(picture, entry.firstElementChild)])
  return all(`${selector} .mark`).map(element => shadesOf(picture, element)).map(mark => legend
    .filter(([, sample]) => share(mark, (shade, i) => contrast(shade, sample[i]) >= 3) < 0.2)
    .map(([label]) => label)
    .join(" or "))
}

// The words inside the matches that don't stand out from what's behind them by 4.5 to 1.
function faintWords(picture, selector) {
  const isFaint = shades => contrast(Math.min(...shades), Math.max(...shades)) < 4.5
  return words()
    .filter(({ name, element }) => element.closest(selector) && /\w\w/.test(name))
    .filter(({ box }) => isFaint(shadesIn(picture, box)))
    .map(word => word.name)
}

// Whatever says something by its background alone, which is what forced colors take away.
// Call this in the page's own colors, and pass its answer to lostPatches once they're forced.
function findPatches() {
  return all("main :empty, header :empty")
    .filter(element => element instanceof HTMLElement && !element.closest(".scenery"))
    .map(element => ({ element, box: element.getBoundingClientRect(), color: getComputedStyle(element).backgroundColor }))
    .filter(({ box, color }) => box.width >= 2 && box.height >= 2 && color != "rgba(0, 0, 0, 0)")
}

// Each patch has to be drawn from top to bottom. Two in one part of the page that had different
// colors need different amounts of ink, unless one is too small to have an inside. The marks differ
// by their shapes, so they're left to readMarks.
function lostPatches(picture, patches) {
  const [page] = shadesIn(picture, new DOMRect(1, 1, 1, 1))
  const inkOf = box => share(shadesIn(picture, box), shade => contrast(shade, page) >= 3)
  const drawn = patches.map(({ element, color }) => {
    const box = element.getBoundingClientRect()
    const part = element.closest("aside, figure, header, .standings")
    const ends = [box.top, box.bottom - 2].map(y => inkOf(new DOMRect(box.x, y, box.width, 2)))
    const name = `${part?.classList[0]} ${element.className}`
    return { name, part, color, box, ink: inkOf(box), isWhole: !ends.includes(0) }
  })

  const large = drawn.filter(({ box, name }) => Math.min(box.width, box.height) >= 7 && !name.includes(" mark "))
  const isAlike = (a, b) => a.part == b.part && a.color < b.color && Math.abs(a.ink - b.ink) < 0.08
  return [...new Set([
    ...drawn.filter(patch => !patch.isWhole).map(patch => `${patch.name} has gone`),
    ...large.flatMap(a => large.filter(b => isAlike(a, b)).map(b => `${a.name} looks like ${b.name}`)),
  ])]
}
