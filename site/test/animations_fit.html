<!doctype html>
<body>
<script type="module">
const faults = []
let frame

async function find(selector) {
  for (let tries = 0; tries < 3000; tries++) {
    await new Promise(done => setTimeout(done, 10))
    const element = frame.contentDocument?.querySelector(selector)
    if (element) return element
  }
  throw new Error(`${selector} never appeared`)
}

async function open(width, seating) {
  frame?.remove()
  localStorage.setItem("worth-keeping", JSON.stringify({ diary: { deal: 7, seating } }))
  frame = Object.assign(document.createElement("iframe"), { src: "/", width, height: 700 })
  document.body.append(frame)
  await find("#card-0, .cover")
}

// Holds all of the animations at a few points along their way, and measures the page at each.
function measure(moment) {
  const page = frame.contentDocument.documentElement
  const animations = frame.contentDocument.getAnimations()
  let spill = 0
  for (const share of [0, 0.3, 0.6, 1]) {
    for (const animation of animations) {
      const { delay, duration } = animation.effect.getComputedTiming()
      animation.currentTime = delay + share * duration
    }
    spill = Math.max(spill, page.scrollWidth - page.clientWidth)
  }
  if (spill > 0) faults.push(`At ${frame.width} pixels, ${moment} makes the page ${spill} too wide.`)
}

async function pick(turn) {
  (await find("#card-0")).click();
  (await find(turn % 2 ? ".bury" : ".enjoy")).click()
  await find(".prompt, .year-end, .cover")
}

async function dig() {
  (await find(".seat-otis .dig")).click();
  (await find("dialog .primary")).click()
  await find(".finds")
  measure("the dig");
  (await find("dialog .primary")).click()
}

async function see_the_ending() {
  (await find(".year-end button")).click()
  await find(".time-lapse")
  measure("the time lapse");
  (await find(".museum .actions button")).click()
  await find(".record")
  measure("the museum")
}

// Stet's page tests can't send a double click's second half by itself, so that's tried here too.
async function lift_cover() {
  const button = await find(".cover button:enabled")
  measure("a cover")
  button.dispatchEvent(new MouseEvent("click", { bubbles: true, detail: 2 }))
  await new Promise(done => setTimeout(done, 50))
  if (!button.isConnected) faults.push("The second click of a double click lifts a cover.")
  button.click()
  await find("#card-0")
  measure("a lifted cover")
}

try {
  for (const width of [340, 390, 768, 1280]) {
    await open(width)
    measure("the first pack")
    for (let turn = 1; turn <= 20; turn++) {
      await pick(turn)
      measure(`pick ${turn}`)
      if (turn == 10) await dig()
    }
    await see_the_ending()
  }

  await open(340, { with_friends: ["WWWWWWWWWWWW", null, "Otis", null] })
  for (let choice = 1; choice <= 12; choice++) {
    if (frame.contentDocument.querySelector(".cover")) await lift_cover()
    await pick(choice)
    measure(`a friend's choice ${choice}`)
  }
} catch (error) {
  faults.push(`${error}`)
}

await fetch("/report", { method: "POST", body: faults.join("\n") || "ok" })
</script>
