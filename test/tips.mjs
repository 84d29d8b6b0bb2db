#!/usr/bin/env node
// Times the slowest tips on the built page, since a page test's clock stands still while one is
// worked out. To stand in for a phone, set SLOWDOWN=4, and SITE to what `stet build` makes.
import assert from "node:assert/strict"
import { withSite } from "./chromium.mjs"

const limitMs = 2000

// The best of a few tries leaves out whatever else the machine was doing.
const tries = 3

// Each has all of its puzzle's buoys, as [x, y, delay, volume, rests], and no slider solves it.
const stuck = [
  [7, [[177, 55, 40, 89, 0], [87, 148, 0, 100, 0], [87, 114, 0, 72, 0]]],
  [8, [[577, 250, 61, 78, 0], [637, 290, 53, 78, 0], [668, 266, 0, 78, 2], [609, 285, 54, 78, 2]]],
  [9, [[106, 206, 82, 0, 0], [178, 199, 62, 100, 0], [185, 210, 34, 100, 2], [214, 152, 0, 100, 2]]],
  [10, [[393, 136, 0, 86, 0], [330, 114, 131, 100, 0], [326, 161, 96, 100, 0], [313, 104, 61, 100, 0]]],
  [10, [[305, 125, 0, 86, 0], [285, 125, 131, 100, 0], [326, 161, 96, 100, 0], [335, 110, 61, 1, 0]]],
]

// This runs in the page. The time ends once the tip has been painted.
async function timeTip(number, buoys) {
  const frame = () => new Promise(requestAnimationFrame)
  async function press(label) {
    for (let frames = 0; frames < 100; frames++) {
      await frame()
      const button = [...document.querySelectorAll("button")]
        .find(element => (element.ariaLabel ?? element.textContent) === label)
      if (!button) continue
      const began = performance.now()
      button.click()
      await frame()
      await frame()
      return performance.now() - began
    }

    throw new Error(`the page has no "${label}"`)
  }

  await press(`Puzzle ${number}`)
  const saved = buoys.map(([x, y, delay, volume, rests]) => ({ at: { x, y }, delay, volume, rests }))
  localStorage.setItem("logbook", JSON.stringify({ buoys: [[number, saved]] }))
  await press("Hint")
  const ms = await press("Help me from here")
  return { ms, proposal: document.querySelector("#tip .proposal").textContent }
}

await withSite(process.env.SITE, "", async (load, send) => {
  await send("Emulation.setCPUThrottlingRate", { rate: Number(process.env.SLOWDOWN ?? 1) })
  for (const [number, buoys] of stuck) {
    let best = Infinity
    for (let done = 0; done < tries && best > limitMs; done++) {
      const evaluate = await load()
      const { ms, proposal } = await evaluate(`(${timeTip})(${number}, ${JSON.stringify(buoys)})`)
      assert.match(proposal, /^Move /)
      best = Math.min(best, Math.round(ms))
    }

    assert(best <= limitMs, `a tip in puzzle ${number} took ${best} ms`)
    console.log(`ok: a tip in puzzle ${number} took ${best} ms`)
  }
})
