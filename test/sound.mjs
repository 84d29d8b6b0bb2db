#!/usr/bin/env node
// Compares the sound that comes out of the built page with a plain model of puzzle 1. The page
// tests stop at a fake Speaker, so only this hears what speaker.stet does.
import assert from "node:assert/strict"
import { readFile } from "node:fs/promises"
import { withSite } from "./chromium.mjs"

// Times are in samples, and sound is in the page's units of loudness.
const second = 20_000
const beat = 12_000
const fullScale = 720

// A sound may take this long to start, to change or to stop.
const latency = second * 0.12

// A sound fades in, so that it starts with no click.
const fade = second * 0.008

const tolerance = 0.02

const luna = [600, 110]
const barnaby = [470, 285]

// One beat of the two buoys' 400 Hz note at a whale, with silence on either side.
function call([x, y], delayOfB) {
  return tick => {
    let total = 0
    for (const [buoyY, delay] of [[152, 0], [208, delayOfB]]) {
      const distance = Math.round(Math.hypot(x - 130, y - buoyY))
      const age = tick - delay - distance
      const swell = Math.max(0, 1 - (age / 4800 - 1) ** 2)
      const loudness = Math.floor(400_000 / (400 + distance)) / 10
      total += loudness * swell * Math.cos(2 * Math.PI * 400 * age / second)
    }

    return total
  }
}

const looped = sound => tick => sound(tick % beat)
const fadedIn = sound => tick => sound(tick) * (1 - Math.exp(-Math.max(0, tick) / fade))
const silence = () => 0
const peak = sound => sound.reduce((most, sample) => Math.max(most, Math.abs(sample)), 0)

// How far a recording strays from a model that begins `start` samples into it.
const strays = (sound, model, start) => peak(sound.map((sample, i) => sample - model(i - start)))

function expectSound(sound, model, start = 0) {
  assert(sound.length >= beat / 4, "too little was recorded")
  const error = strays(sound, model, start)
  assert(error <= tolerance, `it's off by ${error}, and peaks at ${peak(sound)}`)
}

// Expects the model to begin soon after `earliest`, and says when it did.
function expectStart(sound, model, earliest = 0) {
  const from = earliest + beat / 4
  const part = sound.slice(from, from + beat / 4)
  const errors =
    Array.from({ length: latency }, (_, late) => strays(part, model, earliest + late - from))
  const start = earliest + errors.indexOf(Math.min(...errors))
  expectSound(sound, fadedIn(model), start)
  return start
}

const tests = {
  async "listening repeats the sum of the arrivals, until it's stopped"(record) {
    const [playing, after] = await record(
      { slide: "Delay of B", to: 41 }, { click: "Listen as Luna" }, { wait: 1.5 },
      { click: "Listen as Luna" }, { wait: 0.8 },
    )
    expectStart(playing, looped(call(luna, 41)))
    expectSound(after.slice(latency), silence)
  },

  async "a hush has the same gain as a loud call, and a change keeps its place"(record) {
    const [loud, hushed, moved] = await record(
      { click: "Barnaby" }, { click: "Listen as Barnaby" }, { wait: 0.85 },
      { slide: "Delay of B", to: 41 }, { wait: 1.25 },
      { click: "Luna" }, { wait: 1 },
    )
    const start = expectStart(loud, looped(call(barnaby, 16))) - loud.length - latency
    expectSound(hushed.slice(latency), looped(call(barnaby, 41)), start)
    expectSound(moved.slice(latency), looped(call(luna, 41)), start - hushed.length)

    // These are the figures that the page shows for Barnaby.
    assert.deepEqual([loud, hushed.slice(latency)].map(sound => Math.ceil(peak(sound))), [106, 2])
  },

  async "a run of changes makes no pop"(record) {
    const nudges = [40, 41, 42, 41, 40].flatMap(to => [{ slide: "Delay of B", to }, { wait: 0.02 }])
    const sounds = await record(
      { slide: "Delay of B", to: 41 }, { click: "Listen as Luna" }, { wait: 0.2 },
      ...nudges, { wait: 0.3 },
    )

    // Luna's two arrivals are 45.8 and 45.4, so nothing that she hears is over their sum.
    assert.equal(Math.round(peak(sounds.flat())), 91)
  },

  async "a sleeper hears a hush, and then the answer, which ends"(record) {
    const [sung, answer, after] = await record(
      { slide: "Delay of B", to: 41 }, { click: "Barnaby" }, { click: "Sing the call" },
      { wait: 2.1 }, { wait: 3.5 }, { wait: 1 },
    )
    expectStart(sung, call(barnaby, 41), 1.5 * second)
    assert(peak(answer) > 100 && peak(answer) < 500, `the answer peaks at ${peak(answer)}`)
    expectSound(after, silence)
  },

  async "singing ends a loop, and the call follows the player to another whale"(record) {
    const [, before, after] = await record(
      { slide: "Delay of B", to: 30 }, { click: "Listen as Luna" }, { wait: 0.2 },
      { click: "Sing the call" }, { wait: 1.8 },
      { click: "Barnaby" }, { wait: 0.28 },
    )
    const start = expectStart(before.slice(latency), call(luna, 30), 1.5 * second - latency)
    expectSound(after.slice(latency), call(barnaby, 30), start - before.length)
  },

  async "an answer goes on unbroken when the player moves to another whale"(record) {
    const answerAs = async whale => (await record(
      { slide: "Delay of B", to: 41 }, { click: "Sing the call" }, { wait: 2.4 },
      { click: whale }, { wait: 1 },
    ))[1]
    const stayed = await answerAs("Luna")
    assert(peak(stayed) > 60, "there was no answer")
    expectSound(await answerAs("Barnaby"), tick => stayed[tick])
  },

  async "a call that nobody replies to is heard just once, even after a move"(record) {
    const [, sung, after] = await record(
      { slide: "Volume of A", to: 10 }, { slide: "Volume of B", to: 10 },
      { click: "Sing the call" }, { wait: 1.6 },
      { click: "Barnaby" }, { wait: 0.6 }, { wait: 1 },
    )
    assert.equal(Math.ceil(peak(sung)), 11)
    expectSound(after, silence)
  },

  async "a call that's stopped, or left for another puzzle, falls silent for good"(record) {
    for (const click of ["Stop", "Puzzle 7"]) {
      const [before, after] = await record(
        { slide: "Delay of B", to: 41 }, { click: "Sing the call" }, { wait: 1.7 },
        { click }, { wait: 1.5 },
      )
      expectStart(before, call(luna, 41), 1.5 * second)
      expectSound(after.slice(latency), silence)
    }
  },
}

const recorder = await readFile(new URL("recorder.js", import.meta.url), "utf8")
await withSite(process.env.SITE, recorder, async load => {
  async function record(...steps) {
    const evaluate = await load()
    const sounds = await evaluate(`record(${JSON.stringify(steps)})`)
    return sounds.map(sound => sound.map(level => level * fullScale))
  }

  for (const [title, test] of Object.entries(tests)) {
    try {
      await test(record)
      console.log(`ok: ${title}`)
    } catch (error) {
      console.error(`FAILED: ${title}\n${error.stack}`)
      process.exitCode = 1
    }
  }
})
